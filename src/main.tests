// These tests run the real main on a simulated machine. They try whole runs and the command line,
// and scenes/ has a file for each other subject.
import server/scenarios { run_command, write_file }
import ./activity { Activity, Counts }
import ./fake_helper
import ./model { Sketch }
import ./scenes/support {
  end_of, expect_levels_of, expect_plays, failure, master_with, report_of, sample_episode,
  sample_job, unedited_job, without_spaces,
}

with Activity = Counts {}

// A helper that's killed is never counted as ended.
fn run_helper(name: Str) -> u8 {
  Activity.begin()
  exit_code = fake_helper.run(name)
  Activity.end()
  exit_code
}

// Runs a scene on a machine that has the sample job in job.json, and every fake helper.
pub fn with_tool(scene: fn()) {
  scenarios.run(
    main,
    autostart: false,
    files: [("job.json", sample_job)],
    other_programs: name => run_helper(name),
    scene,
  )
}

fn expect_overlaps_within(stretches: [Span], overlap: Int, report: Report) {
  for piece in report.pieces {
    stretch = stretches.first_where(each => each.has(piece.at)) else panic("it's in the episode")
    expect piece.trim_start == min(overlap, piece.at - stretch.start)
    expect piece.trim_end == min(overlap, stretch.end - end_of(piece))
  }
}

test "a whole run, and all that it prints" with scenarios {
  with_tool(() => {
    result = master_with("--helper good --piece 40s")
    expect result.exit_code == 0
    expect result.stderr
      == "mastering: nothing is kept from chapter Bloopers on, so it was dropped\n"
    (run_folder, _) = report_of(result).pieces[0].file.cut_last('/')
    expect without_spaces(result.stdout).replace(run_folder, "RUN")
      == `{"sample_rate":1,"samples":85,"loudness":-20.00,"peak":-3.00,"gain_db":2.00,`
        + `"limited_by_peak":true,"leveled_inserts":[],"pieces":[`
        + `{"file":"RUN/0-43.wav","at":0,"samples":44,"trim_start":0,"trim_end":1,"gain_db":2.00},`
        + `{"file":"RUN/43-85.wav","at":43,"samples":43,"trim_start":1,"trim_end":0,"gain_db":2.00}`
        + `],"chapters":[{"at":15,"time":"00:00:15.000","title":"News"}],`
        + `"dropped_chapters":[{"at":95,"title":"Bloopers"}]}`
  })
}

test "marks in cuts that overlap land together, and one in the last cut is dropped" with scenarios {
  job = `{"sample_rate":3,"recording":{"file":"take.wav","samples":100},`
    + `"cuts":[{"start":30,"end":50},{"start":20,"end":40},{"start":90,"end":100}],`
    + `"inserts":[{"at":0,"file":"intro.wav","samples":5}],`
    + `"chapters":[{"at":95,"title":"Bloopers"},{"at":45,"title":"Late"},`
    + `{"at":20,"title":"Early"},{"at":0,"title":"Start"}]}`
  with_tool(() => {
    write_file("job.json", job)
    write_file("answers.json", `{"0":{"loudness":-26,"peak":-12}}`)
    result = master_with("--helper scripted --name ep")
    expect result.exit_code == 0 and result.stderr.contains("Bloopers")
    expect without_spaces(result.stdout)
      == `{"sample_rate":3,"samples":65,"loudness":-26.00,"peak":-12.00,"gain_db":10.00,`
        + `"limited_by_peak":false,"leveled_inserts":[],"pieces":[{"file":"out/ep/0-65.wav",`
        + `"at":0,"samples":65,"trim_start":0,"trim_end":0,"gain_db":10.00}],"chapters":[`
        + `{"at":5,"time":"00:00:01.666","title":"Start"},`
        + `{"at":25,"time":"00:00:08.333","title":"Early"},`
        + `{"at":25,"time":"00:00:08.333","title":"Late"}],`
        + `"dropped_chapters":[{"at":95,"title":"Bloopers"}]}`
  })
}

test "the joined pieces, the chapters and the levels are the model's" (
  sketch: Sketch,
  piece: model.Extent,
  overlap: model.Place,
  jobs: model.Extent,
  readings: model.Readings,
) with scenarios {
  edits = sketch.job()
  expected = model.episode(edits)
  with_tool(() => {
    write_file("job.json", json.encode(edits))
    write_file("readings.json", json.encode(readings))
    result = master_with(
      "--helper block_meter --piece {3 * piece}s --overlap {overlap}s --jobs {jobs} --timeout 20s"
    )
    expect result.exit_code == if expected.is_empty() { 2 } else { 0 }
    if expected.is_empty() { return }
    report = report_of(result)
    expect_plays(report, expected)
    expect report.chapters.map(chapter => chapter.at)
      == edits.chapters.filter_map(mark => model.chapter_position(edits, mark.at)).sorted()
    expect_overlaps_within(model.stretches(edits), overlap, report)
    rest = expected.filter(sample => model.apart_with(edits, sample) is none)
    expect_levels_of(rest, readings, report)
    expect report.leveled_inserts == model.leveled_inserts_of(edits, readings)
  })
}

test "as many helpers run at once as --jobs says, and no more" with scenarios {
  (option, jobs) = each(("--jobs 1", 1), ("--jobs 2", 2), ("", 4), ("--jobs 6", 6))
  with_tool(() => {
    report = report_of(master_with("--helper good --piece 10s {option}"))
    expect_plays(report, sample_episode())
    expect Activity.most() == jobs and Activity.now() == 0
  })
}

test "the options' times are counted in the job's samples" with scenarios {
  with_tool(() => {
    write_file("job.json", sample_job.replace(`"sample_rate":1`, `"sample_rate":10`))
    report = report_of(master_with("--helper good --piece 4s --overlap 250ms"))
    expect report.pieces.map(piece => (piece.at, piece.trim_start, piece.trim_end))
      == [(0, 0, 3), (43, 3, 0)]
    expect report.sample_rate == 10 and report.chapters[0].time == "00:00:01.500"
    expect master_with("--helper hanging --piece 4s --shortest 2.2s")
      == failure(1, "samples 21 to 43 of the episode timed out, and are too few to subdivide")
  })
}

test "a job that's missing or wrong is refused" with scenarios {
  with_tool(() => {
    expect run_command("x --out out --helper good") == failure(2, `"x": no such file or folder`)
    write_file("job.json", `{"sample_rate":0}`)
    expect master_with("--helper good")
      == failure(2, `job.json: "sample_rate": must be 1 to 4294967295`)
    write_file(
      "job.json",
      `{"sample_rate":1,"recording":{"file":"a","samples":9},"cuts":[{"start":0,"end":9}]}`,
    )
    expect master_with("--helper good")
      == failure(2, "job.json: the cuts leave nothing of the episode")
  })
}

test "a misspelled list is refused, and so are cuts that together leave nothing" with scenarios {
  (lists, reason) = each(
    (`"cut":[{"start":10,"end":20}]`, "cut isn't allowed here"),
    (`"cuts":[{"start":50,"end":120},{"start":0,"end":60}]`, "the cuts leave nothing"),
  )
  with_tool(() => {
    write_file("job.json", unedited_job.replace("}}", "},{lists}}"))
    result = master_with("--helper good --name ep")
    expect result.exit_code == 2 and result.stdout == "" and result.stderr.contains(reason)
  })
}

test "an option that's out of range is refused" with scenarios {
  option = each(
    "--jobs 0",
    "--piece 0s",
    "--timeout 0s",
    "--shortest 0s",
    "--overlap=-1s",
    "--peak-limit -1.005",
  )
  with_tool(() => { expect master_with("--helper good {option}").exit_code == 2 })
}
