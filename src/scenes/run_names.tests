// How a run gets a folder of its own, with or without --name.
import json
import server/scenarios {
  CommandResult, main_host, read_file, run_command, start_command, wait, write_file,
}
import ../activity { Activity, Counts }
import ../main { with_tool }
import ../model { Sketch }
import ./support {
  expect_only_pieces_below, expect_orders, expect_plays, failure, files_below, master_passages,
  master_with, names_in, passage, report_of, sample_episode, unedited_job, wait_for_result,
}

with Activity = Counts {}

const longest_name = "9" + "Ab_-.".repeat(12) + "xyz"

const name_is_taken = `"out/ep12": it already exists, and --name has to be new in --out`

test "two runs at once in one folder each get their own pieces" with scenarios {
  with_tool(() => {
    other = start_command("job.json --out out --helper good --piece 20s --loudness -30")
    report = report_of(master_with("--helper good --piece 20s"))
    other_report = report_of(wait_for_result(other))
    expect report.gain_db == 2
    expect_plays(report, sample_episode())
    expect other_report.gain_db == -10
    expect_plays(other_report, sample_episode())
  })
}

test "a named run's pieces are in the folder of that name" with scenarios {
  with_tool(() => {
    lists = `"cuts":[{"start":40,"end":60}],"chapters":[{"at":50,"title":"News"}]`
    report = master_passages(220, lists, [passage("take.wav", -26, -12)], "--name ep12")
    expect_only_pieces_below("out/ep12", report)
    expect report.pieces.map(piece => piece.file) == ["out/ep12/0-100.wav", "out/ep12/100-200.wav"]
    expect_orders(report, "0-100:0,10@10.00;100-200:10,0@10.00;")
    expect report.chapters.map(chapter => chapter.time) == ["00:00:04.000"]
    expect names_in("out") == ["ep12"]
  })
}

test "a name is used as it's typed, beside another episode's folder" with scenarios {
  job = `{"sample_rate":10,"recording":{"file":"take.wav","samples":120},`
    + `"inserts":[{"at":0,"file":"intro.wav","samples":30,"level":"keep"},`
    + `{"at":70,"file":"ad.wav","samples":40,"level":"own","target":-18}],`
    + `"chapters":[{"at":70,"title":"Part two"}]}`
  passages = [
    passage("ep13/take.wav", -24, -7),
    passage("ep13/intro.wav", -14, -1.5),
    passage("ep13/ad.wav", -12, -3),
  ]
  with_tool(() => {
    write_file("pieces/ep12/0-100.wav", "another episode")
    write_file("ep13/job.json", job)
    write_file("passages.json", json.encode(passages))
    name = "2027-01-07_Ep13.v2"
    report = report_of(run_command("ep13/job.json --helper by_file --out pieces/ --name {name}"))
    expect_only_pieces_below("pieces/{name}", report)
    expect report.pieces.map(piece => piece.file)
      == ["0-30", "30-100", "100-140", "140-190"].map(kept => "pieces/{name}/{kept}.wav")
    expect_orders(report, "0-30:0,0@0.00;30-100:0,0@6.00;100-140:0,0@-6.00;140-190:0,0@6.00;")
    expect report.chapters.map(chapter => chapter.at) == [140]
    expect read_file("pieces/ep12/0-100.wav") == "another episode"
  })
}

test "a name may have 1 to 64 characters, and holds the halves of a piece too" with scenarios {
  name = each("7", longest_name)
  with_tool(() => {
    write_file("job.json", unedited_job)
    result = run_command("job.json --helper good --out show/pieces --name {name} --timeout 200s")
    folder = "show/pieces/{name}"
    report = report_of(result)
    expect_only_pieces_below(folder, report)
    expect report.pieces.map(piece => piece.file) == ["{folder}/0-60.wav", "{folder}/60-120.wav"]
  })
}

test "any other name is refused before a helper is run or a folder is made" with scenarios {
  name =
    each("", ".", "..", "season2/ep12", "ep12/", "/a", ".a", "-a", "_a", "é", longest_name + "z")
  with_tool(() => {
    result = master_with("--helper good --name={name}")
    expect result.exit_code == 2 and result.stdout == "" and result.stderr.contains("--name")
    expect Activity.most() == 0 and not main_host().edit_disk(disk => disk.is_folder("out"))
  })
}

test "a name changes nothing but where the pieces are" (
  sketch: Sketch,
  piece: model.Extent,
  readings: model.Readings,
) with scenarios {
  edits = sketch.job()
  if model.episode(edits).is_empty() { return }
  options = "--helper block_meter --piece {3 * piece}s --timeout 20s"
  with_tool(() => {
    write_file("job.json", json.encode(edits))
    write_file("readings.json", json.encode(readings))
    unnamed = master_with(options)
    named = master_with("{options} --name ep12")
    (random_folder, _) = report_of(unnamed).pieces[0].file.cut_last('/')
    expect random_folder.starts_with("out/run-")
    expect named
      == CommandResult { ..unnamed, stdout: unnamed.stdout.replace(random_folder, "out/ep12") }
    expect_only_pieces_below("out/ep12", report_of(named))
    for file in files_below("out/ep12") {
      expect read_file(file) == read_file(file.replace("out/ep12", random_folder))
    }
  })
}

test "a name that's taken is refused, and the earlier run's pieces are kept" with scenarios {
  // One would overwrite the pieces, and the other would remove them as it failed.
  second_helper = each("good", "broken")
  with_tool(() => {
    earlier = report_of(master_with("--helper good --name ep12"))
    expect master_with("--helper {second_helper} --name ep12 --loudness -30")
      == failure(2, name_is_taken)
    expect_plays(earlier, sample_episode())
  })
}

test "a name is taken by a folder that has a file of the piece's own name" with scenarios {
  with_tool(() => {
    write_file("job.json", unedited_job)
    write_file("out/ep12/0-120.wav", "an earlier run's piece")
    expect master_with("--helper good --name ep12") == failure(2, name_is_taken)
    expect read_file("out/ep12/0-120.wav") == "an earlier run's piece"
  })
}

test "of several runs at once with one name, only the first gets it" with scenarios {
  // The first is measuring at 10 s, when its folder is still empty, and is processing at 50 s.
  delay = each(0s, 10s, 50s)
  with_tool(() => {
    command = "job.json --out out --helper good --name ep12 --piece 10s"
    first = start_command(command)
    wait(delay)
    runs = [first, start_command("{command} --loudness -30"), start_command("{command} -j 1")]
    expect runs.map(each => each.wait_for_exit(1h)) == [0, 2, 2]
    report = report_of(wait_for_result(runs[0]))
    expect report.gain_db == 2
    expect_plays(report, sample_episode())
  })
}

test "whatever fails, two runs with one name never both have it" with scenarios {
  with_tool(() => simulate(() => {
    command = "job.json --out out --helper good --name ep12"
    runs = [start_command(command), start_command("{command} --loudness -30")]
    exit_codes = runs.map(each => each.wait_for_exit(1h))
    expect exit_codes != [0, 0]
    if exit_codes.find(0) is some(winner) {
      expect_plays(report_of(wait_for_result(runs[winner])), sample_episode())
    }
  }))
}

test "a named run that fails or is stopped frees its name, and no other" with scenarios {
  with_tool(() => {
    earlier = report_of(master_with("--helper good --name ep1"))
    expect master_with("--helper short --name ep12").exit_code == 1
    expect names_in("out") == ["ep1"]

    process = start_command("job.json --out out --helper good --name ep12 --piece 10s")
    wait(50s)
    process.signal(:int)
    expect process.wait_for_exit(5s) == 130 and names_in("out") == ["ep1"]

    expect_plays(report_of(master_with("--helper good --name ep12")), sample_episode())
    expect_plays(earlier, sample_episode())
  })
}
