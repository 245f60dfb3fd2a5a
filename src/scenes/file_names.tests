// The names by which a helper is given the job's files.
import json
import server/scenarios { run_command, write_file }
import ../job { Insert, Job, Recording }
import ../main { with_tool }
import ../model { Sample }
import ./support { expect_plays, files_below, report_of }

const job_with_every_kind_of_name =
  `{"sample_rate":10,"recording":{"file":"take.wav","samples":50},`
    + `"inserts":[{"at":0,"file":"../intro.wav","samples":5},`
    + `{"at":50,"file":"/ads/a.wav","samples":5},{"at":50,"file":"store://ads/b.wav","samples":5}]}`

// Names are made of the parts that could be mistaken for a root, a URL or something to tidy.
table NamePart | text: Str {
  word         | "é a"
  slash        | "/"
  dot          | "."
  colon        | ":"
  scheme       | "://"
}

type Name = List<NamePart> where 1 <= it.size <= 4

fn spell(name: Name) -> Text { name.map(part => part.text).join("") }

test "a relative name starts from the job's folder" with scenarios {
  with_tool(() => {
    write_file("shows/ep2/job.json", job_with_every_kind_of_name)
    report = report_of(run_command("shows/ep2/job.json --helper good --out out --piece 10s"))
    episode = model.samples_of("shows/ep2/../intro.wav", 0, 5)
      + model.samples_of("shows/ep2/take.wav", 0, 50)
      + model.samples_of("/ads/a.wav", 0, 5)
      + model.samples_of("store://ads/b.wav", 0, 5)
    expect_plays(report, episode)
    expect files_below("out") == [report.pieces[0].file]
  })
}

test "wherever the job is, the helper gets the model's name for every file" (
  recording: Name,
  insert: Name,
) with scenarios {
  job_path = each("job.json", "./job.json", "ep2/job.json", "shows/../ep2//job.json")
  edits = Job {
    sample_rate: 1,
    recording: Recording { file: spell(recording), samples: 2 },
    inserts: [Insert { at: 1, file: spell(insert), samples: 1 }],
  }

  with_tool(() => {
    for path in ["job.json", "ep2/job.json", "shows/job.json"] {
      write_file(path, json.encode(edits))
    }

    report = report_of(run_command("{job_path} --helper good --out out --piece 1s"))
    episode = model.episode(edits)
      .map(sample => Sample { ..sample, file: model.name_for_helper(job_path, sample.file) })
    expect_plays(report, episode)
  })
}
