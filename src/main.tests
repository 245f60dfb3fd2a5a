// These tests run the real main on a simulated machine.
import file_details
import server/scenarios {
  CommandResult, main_host, read_file, run_command, start_command, wait, write_file,
}
import sim
import unix { SignalKind }
import ./activity { Activity, Counts }
import ./fake_helper
import ./job { Insert, Recording }
import ./loudness { Decibels }
import ./model { Sample, Sketch }
import ./scenes/support {
  as_user, contents_of, end_of, expect_levels_of, expect_only_pieces_below, expect_orders,
  expect_plays, failure, files_below, master_passages, master_with, names_in, passage, report_of,
  sample_episode, sample_job, slow_ep12, wait_for_result,
}

with Activity = Counts {}

// A helper that's killed is never counted as ended.
fn run_helper(name: Str) -> u8 {
  Activity.begin()
  exit_code = fake_helper.run(name)
  Activity.end()
  exit_code
}

fn with_tool(scene: fn()) {
  scenarios.run(
    main,
    autostart: false,
    files: [("job.json", sample_job)],
    other_programs: name => run_helper(name),
    scene,
  )
}

test "a whole run, and all that it prints" with scenarios {
  with_tool(() => {
    result = master_with("--helper good --piece 40s")
    expect result.exit_code == 0
    expect result.stderr
      == "mastering: nothing is kept from chapter Bloopers on, so it was dropped\n"
    (run_folder, _) = report_of(result).pieces[0].file.cut_last('/')
    expect result.stdout.words().list().join("").replace(run_folder, "RUN")
      == `{"sample_rate":1,"samples":85,"loudness":-20.00,"peak":-3.00,"gain_db":2.00,`
        + `"limited_by_peak":true,"leveled_inserts":[],"pieces":[`
        + `{"file":"RUN/0-43.wav","at":0,"samples":44,"trim_start":0,"trim_end":1,"gain_db":2.00},`
        + `{"file":"RUN/43-85.wav","at":43,"samples":43,"trim_start":1,"trim_end":0,"gain_db":2.00}`
        + `],"chapters":[{"at":15,"time":"00:00:15.000","title":"News"}],`
        + `"dropped_chapters":[{"at":95,"title":"Bloopers"}]}`
  })
}

test "the options choose the target and the limit" with scenarios {
  with_tool(() => {
    expect report_of(master_with("--helper good --loudness -23.5")).gain_db == -3.5
    expect report_of(master_with("--helper good --peak-limit -2.25")).gain_db == 0.75
  })
}

test "the overall loudness doesn't depend on how the episode is divided" with scenarios {
  division = each("--piece 1h", "--piece 40s", "--piece 7s", "--timeout 25s")
  with_tool(() => {
    // 10 log10((5 * 0.1 + 80 * 0.001) / 85)
    report = report_of(master_with("--helper averaging --loudness -20 {division}"))
    expect report.loudness == -21.66 and report.peak == -3
    expect report.gain_db == 1.66 and not report.limited_by_peak
  })
}

// Masters a recording in pieces of 100 samples, whose measurements are given.
fn master_measured_as(samples: Int, answers: [Str]) -> CommandResult {
  recording = Recording { file: "take.wav", samples }
  write_file("job.json", json.encode(Job { sample_rate: 10, recording }))
  members = List.filled_by(answers.size, i => "\"{100 * i}\":{answers[i]}")
  write_file("answers.json", "\{{members.join(",")}}")
  master_with("--helper scripted --piece 10s")
}

fn expect_leveled(result: CommandResult, level: Level?, gain: Decibels) {
  report = report_of(result)
  expect report.loudness == level and report.gain_db == gain
  expect_plays(report, model.samples_of("take.wav", 0, report.samples))
}

test "room tone doesn't make the talk too loud" with scenarios {
  talk = `{"loudness":-20,"peak":-10}`
  room_tone = `{"loudness":-58,"peak":-45}`
  with_tool(() => expect_leveled(master_measured_as(200, [talk, room_tone]), -20, 4))
}

test "a loud moment in a long pause only counts for its own length" with scenarios {
  talk = `{"loudness":-28,"peak":-15,"blocks":[-28,-28,-28,-28]}`
  pause = `{"loudness":-18,"peak":-10,"blocks":[-18,-58,-58,null]}`
  with_tool(() => expect_leveled(master_measured_as(200, [talk, pause]), -23.53, 7.53))
}

test "a null block has its share of a piece, and a piece with no blocks is one" with scenarios {
  whole = `{"loudness":-20,"peak":-10,"blocks":[]}`
  half_silent = `{"loudness":-26,"peak":-12,"blocks":[-26,null]}`
  with_tool(() => expect_leveled(master_measured_as(240, [whole, half_silent]), -21.6, 5.6))
}

test "a block that's just 10 dB below the rounded average is left out" with scenarios {
  answer = `{"loudness":-30,"peak":-16,"blocks":[-40,-40,-40,-40,-40,-40,-40,-40,-40,-40,-20]}`
  with_tool(() => expect_leveled(master_measured_as(110, [answer]), -20, 4))
}

test "an episode with nothing above -70 has no loudness" with scenarios {
  whole = `{"loudness":-70,"peak":-55}`
  in_blocks = `{"loudness":-65,"peak":-50,"blocks":[-70.004,-90]}`
  with_tool(() => expect_leveled(master_measured_as(200, [whole, in_blocks]), none, 0))
}

test "a block that has a level needs a peak" with scenarios {
  with_tool(() => {
    answer = `{"loudness":null,"peak":null,"blocks":[null,-20]}`
    expect master_measured_as(100, [answer]) == failure(
      1,
      "couldn't measure samples 0 to 100 of the episode: "
        + "the answer has a block with a level, but its peak is null",
    )
  })
}

test "pieces that time out in either stage are subdivided, and leave no file" with scenarios {
  with_tool(() => {
    report = report_of(master_with("--helper good --timeout 25s --overlap 4s"))
    expect report.gain_db == 2
    expect_plays(report, sample_episode())
    expect report.pieces.size > 10
    expect_only_pieces_below("out", report)
  })
}

test "halves from measuring stay apart for processing" with scenarios {
  with_tool(() => {
    report = report_of(master_with("--helper quick --timeout 50s"))
    expect report.pieces.map(piece => piece.at) == [0, 43]
    expect_plays(report, sample_episode())
  })
}

test "the joined pieces, the chapters and the levels are the model's" (
  sketch: Sketch,
  piece: model.Extent,
  overlap: model.Place,
  jobs: model.Extent,
  readings: model.Readings,
) with scenarios {
  edits = sketch.job()
  expected = model.episode(edits)
  with_tool(() => {
    write_file("job.json", json.encode(edits))
    write_file("readings.json", json.encode(readings))
    result = master_with(
      "--helper block_meter --piece {3 * piece}s --overlap {overlap}s --jobs {jobs} --timeout 20s"
    )
    expect result.exit_code == if expected.is_empty() { 2 } else { 0 }
    if expected.is_empty() { return }
    report = report_of(result)
    expect_plays(report, expected)
    expect report.chapters.map(chapter => chapter.at)
      == edits.chapters.filter_map(mark => model.chapter_position(edits, mark.at)).sorted()
    expect_overlaps_within(model.stretches(edits), overlap, report)
    rest = expected.filter(sample => model.apart_with(edits, sample) is none)
    expect_levels_of(rest, readings, report)
    expect report.leveled_inserts == model.leveled_inserts_of(edits, readings)
  })
}

fn expect_overlaps_within(stretches: [Span], overlap: Int, report: Report) {
  for piece in report.pieces {
    stretch = stretches.first_where(each => each.has(piece.at)) else panic("it's in the episode")
    expect piece.trim_start == min(overlap, piece.at - stretch.start)
    expect piece.trim_end == min(overlap, stretch.end - end_of(piece))
  }
}

test "the same blocks give the model's gain, however they're divided and whatever times out" (
  readings: model.Readings,
) with scenarios {
  with_tool(() => {
    write_file("readings.json", json.encode(readings))
    for division in ["--piece 1h", "--piece 7s --overlap 3s", "--timeout 40s"] {
      report = report_of(master_with("--helper block_meter {division}"))
      expect_levels_of(sample_episode(), readings, report)
    }
  })
}

test "an intro that's kept doesn't hold the talk back" with scenarios {
  lists = `"inserts":[{"at":0,"file":"intro.wav","samples":30,"level":"keep"}]`
  passages = [passage("take.wav", -26, -12), passage("intro.wav", -14, -1.5)]
  with_tool(() => {
    expect_orders(
      master_passages(200, lists, passages),
      "0-30:0,0@0.00;30-130:0,10@10.00;130-230:10,0@10.00;",
    )
  })
}

test "an ad in a cut gets its own gain, and the talk on both sides gets one" with scenarios {
  lists = `"cuts":[{"start":60,"end":80}],`
    + `"inserts":[{"at":70,"file":"ad.wav","samples":40,"level":"own"}]`
  passages = [
    passage("take.wav", -20, -10),
    passage("take.wav", -26, -15, from: 80),
    passage("ad.wav", -12, -3),
  ]
  with_tool(() => {
    expect_orders(
      master_passages(140, lists, passages),
      "0-60:0,0@6.04;60-100:0,0@-4.00;100-160:0,0@6.04;",
    )
  })
}

test "inserts of every level can play one after another" with scenarios {
  lists = `"inserts":[{"at":50,"file":"outro.wav","samples":20,"level":"own","target":-20.5},`
    + `{"at":0,"file":"ad.wav","samples":20,"level":"own"},`
    + `{"at":0,"file":"intro.wav","samples":20,"level":"keep"},`
    + `{"at":0,"file":"sting.wav","samples":10,"level":"episode"}]`
  passages = [
    passage("take.wav", -24, -12),
    passage("ad.wav", -30, -8),
    passage("intro.wav", -10, 0.5),
    passage("sting.wav", -20, -6),
    passage("outro.wav", -14, -2),
  ]
  with_tool(() => {
    expect_orders(
      master_passages(50, lists, passages),
      "0-20:0,0@7.00;20-40:0,0@-1.50;40-100:0,0@5.00;100-120:0,0@-6.50;",
    )
  })
}

test "a long insert is divided and gated by itself, and so is the talk after it" with scenarios {
  lists = `"silences":[{"start":110,"end":120}],`
    + `"inserts":[{"at":0,"file":"promo.wav","samples":260,"level":"own"}]`
  passages = [
    passage("take.wav", -22, -11),
    passage("promo.wav", -18, -9),
    passage("promo.wav", -50, -40, from: 100),
    passage("promo.wav", -18, -7, from: 200),
  ]
  with_tool(() => {
    expect_orders(
      master_passages(200, lists, passages, "--overlap 8s"),
      "0-100:0,80@2.00;100-200:80,60@2.00;200-260:80,0@2.00;260-375:0,80@6.00;375-460:80,0@6.00;",
    )
  })
}

test "an episode may have no rest, and one file may be leveled in two ways" with scenarios {
  lists = `"cuts":[{"start":0,"end":50}],`
    + `"inserts":[{"at":10,"file":"ad.wav","samples":20,"level":"own"},`
    + `{"at":20,"file":"ad.wav","samples":20,"level":"keep"},`
    + `{"at":30,"file":"hush.wav","samples":5,"level":"own"}]`
  passages = [passage("ad.wav", -25, -12), passage("hush.wav", -80, -65)]
  with_tool(() => {
    report = master_passages(50, lists, passages, "--loudness=-19")
    expect_orders(report, "0-20:0,0@6.00;20-40:0,0@0.00;40-45:0,0@0.00;")
    expect report.loudness is none and report.peak is none and report.samples == 45
    expect report.gain_db == 0 and not report.limited_by_peak
  })
}

test "the halves of an insert that times out, in either stage, get its gain" with scenarios {
  lists = `"inserts":[{"at":40,"file":"ad.wav","samples":100,"level":"own"}]`
  passages = [passage("take.wav", -23, -10), passage("ad.wav", -13, -2)]
  with_tool(() => {
    // The helper takes 100 s to measure the ad, and 300 s to process it.
    expect_orders(
      master_passages(80, lists, passages, "--timeout 200s"),
      "0-40:0,0@7.00;40-90:0,10@-3.00;90-140:10,0@-3.00;140-180:0,0@7.00;",
    )
    expect_orders(
      master_passages(80, lists, passages, "--timeout 90s --shortest 1s"),
      "0-20:0,10@7.00;20-40:10,0@7.00;"
        + "40-65:0,10@-3.00;65-90:10,10@-3.00;90-115:10,10@-3.00;115-140:10,0@-3.00;"
        + "140-160:0,10@7.00;160-180:10,0@7.00;",
    )
  })
}

test "a silence that a cut splits counts as one, until an insert parts it" with scenarios {
  split = `"cuts":[{"start":105,"end":135}],"silences":[{"start":104,"end":150}]`
  parted = `"cuts":[{"start":98,"end":118}],"silences":[{"start":96,"end":150}],`
    + `"inserts":[{"at":128,"file":"ad.wav","samples":4}]`
  passages = [passage("take.wav", -26, -12), passage("ad.wav", -26, -12)]
  with_tool(() => {
    expect_orders(master_passages(230, split, passages), "0-112:0,10@10.00;112-200:10,0@10.00;")
    expect_orders(master_passages(220, parted, passages), "0-102:0,10@10.00;102-204:10,0@10.00;")
  })
}

test "silences that a cut brings together count as one for a piece that times out" with scenarios {
  lists =
    `"cuts":[{"start":62,"end":92}],` + `"silences":[{"start":56,"end":62},{"start":92,"end":109}]`
  with_tool(() => {
    report = master_passages(150, lists, [passage("take.wav", -26, -12)], "--timeout 300s")
    expect_orders(report, "0-67:0,10@10.00;67-120:10,0@10.00;")
  })
}

test "an insert that's apart is listed by its helper's name for it, and moves no chapter"
    with scenarios {
  with_tool(() => {
    write_file("ep2/job.json", sample_job.replace(`"samples":5`, `"samples":5,"level":"keep"`))
    write_file("answers.json", `{"0":{"loudness":null,"peak":null}}`)
    result = run_command("ep2/job.json --out out --helper scripted")
    expect result.stdout.words()
      .list()
      .join("")
      .contains(
        `"leveled_inserts":[{"file":"ep2/intro.wav","at":0,"samples":5,"level":"keep",`
          + `"loudness":null,"peak":null,"gain_db":0.00,"limited_by_peak":false}],`
      )
    expect report_of(result).chapters.map(chapter => chapter.at) == [15]
  })
}

test "as many helpers run at once as --jobs says, and no more" with scenarios {
  (option, jobs) = each(("--jobs 1", 1), ("--jobs 2", 2), ("", 4), ("--jobs 6", 6))
  with_tool(() => {
    report = report_of(master_with("--helper good --piece 10s {option}"))
    expect_plays(report, sample_episode())
    expect Activity.most() == jobs and Activity.now() == 0
  })
}

test "the options' times are counted in the job's samples" with scenarios {
  with_tool(() => {
    write_file("job.json", sample_job.replace(`"sample_rate":1`, `"sample_rate":10`))
    report = report_of(master_with("--helper good --piece 4s --overlap 250ms"))
    expect report.pieces.map(piece => (piece.at, piece.trim_start, piece.trim_end))
      == [(0, 0, 3), (43, 3, 0)]
    expect report.sample_rate == 10 and report.chapters[0].time == "00:00:01.500"
    expect master_with("--helper hanging --piece 4s --shortest 2.2s")
      == failure(1, "samples 21 to 43 of the episode timed out, and are too few to subdivide")
  })
}

const job_with_every_kind_of_name =
  `{"sample_rate":10,"recording":{"file":"take.wav","samples":50},`
    + `"inserts":[{"at":0,"file":"../intro.wav","samples":5},`
    + `{"at":50,"file":"/ads/a.wav","samples":5},{"at":50,"file":"store://ads/b.wav","samples":5}]}`

test "a relative name starts from the job's folder" with scenarios {
  with_tool(() => {
    write_file("shows/ep2/job.json", job_with_every_kind_of_name)
    report = report_of(run_command("shows/ep2/job.json --helper good --out out --piece 10s"))
    episode = model.samples_of("shows/ep2/../intro.wav", 0, 5)
      + model.samples_of("shows/ep2/take.wav", 0, 50)
      + model.samples_of("/ads/a.wav", 0, 5)
      + model.samples_of("store://ads/b.wav", 0, 5)
    expect_plays(report, episode)
    expect files_below("out") == [report.pieces[0].file]
  })
}

// Names are made of the parts that could be mistaken for a root, a URL or something to tidy.
table NamePart | text: Str {
  word         | "é a"
  slash        | "/"
  dot          | "."
  colon        | ":"
  scheme       | "://"
}

type Name = List<NamePart> where 1 <= it.size <= 4

fn spell(name: Name) -> Text { name.map(part => part.text).join("") }

test "wherever the job is, the helper gets the model's name for every file" (
  recording: Name,
  insert: Name,
) with scenarios {
  job_path = each("job.json", "./job.json", "ep2/job.json", "shows/../ep2//job.json")
  edits = Job {
    sample_rate: 1,
    recording: Recording { file: spell(recording), samples: 2 },
    inserts: [Insert { at: 1, file: spell(insert), samples: 1 }],
  }

  with_tool(() => {
    for path in ["job.json", "ep2/job.json", "shows/job.json"] {
      write_file(path, json.encode(edits))
    }

    report = report_of(run_command("{job_path} --helper good --out out --piece 1s"))
    episode = model.episode(edits)
      .map(sample => Sample { ..sample, file: model.name_for_helper(job_path, sample.file) })
    expect_plays(report, episode)
  })
}

test "two runs at once in one folder each get their own pieces" with scenarios {
  with_tool(() => {
    other = start_command("job.json --out out --helper good --piece 20s --loudness -30")
    report = report_of(master_with("--helper good --piece 20s"))
    other_report = report_of(wait_for_result(other))
    expect report.gain_db == 2
    expect_plays(report, sample_episode())
    expect other_report.gain_db == -10
    expect_plays(other_report, sample_episode())
  })
}

test "a named run's pieces are in the folder of that name" with scenarios {
  with_tool(() => {
    lists = `"cuts":[{"start":40,"end":60}],"chapters":[{"at":50,"title":"News"}]`
    report = master_passages(220, lists, [passage("take.wav", -26, -12)], "--name ep12")
    expect_only_pieces_below("out/ep12", report)
    expect report.pieces.map(piece => piece.file) == ["out/ep12/0-100.wav", "out/ep12/100-200.wav"]
    expect_orders(report, "0-100:0,10@10.00;100-200:10,0@10.00;")
    expect report.chapters.map(chapter => chapter.time) == ["00:00:04.000"]
    expect names_in("out") == ["ep12"]
  })
}

test "a name is used as it's typed, beside another episode's folder" with scenarios {
  job = `{"sample_rate":10,"recording":{"file":"take.wav","samples":120},`
    + `"inserts":[{"at":0,"file":"intro.wav","samples":30,"level":"keep"},`
    + `{"at":70,"file":"ad.wav","samples":40,"level":"own","target":-18}],`
    + `"chapters":[{"at":70,"title":"Part two"}]}`
  passages = [
    passage("ep13/take.wav", -24, -7),
    passage("ep13/intro.wav", -14, -1.5),
    passage("ep13/ad.wav", -12, -3),
  ]
  with_tool(() => {
    write_file("pieces/ep12/0-100.wav", "another episode")
    write_file("ep13/job.json", job)
    write_file("passages.json", json.encode(passages))
    name = "2027-01-07_Ep13.v2"
    report = report_of(run_command("ep13/job.json --helper by_file --out pieces/ --name {name}"))
    expect_only_pieces_below("pieces/{name}", report)
    expect report.pieces.map(piece => piece.file)
      == ["0-30", "30-100", "100-140", "140-190"].map(kept => "pieces/{name}/{kept}.wav")
    expect_orders(report, "0-30:0,0@0.00;30-100:0,0@6.00;100-140:0,0@-6.00;140-190:0,0@6.00;")
    expect report.chapters.map(chapter => chapter.at) == [140]
    expect read_file("pieces/ep12/0-100.wav") == "another episode"
  })
}

const longest_name = "9" + "Ab_-.".repeat(12) + "xyz"

test "a name may have 1 to 64 characters, and holds the halves of a piece too" with scenarios {
  name = each("7", longest_name)
  with_tool(() => {
    write_file("job.json", `{"sample_rate":10,"recording":{"file":"take.wav","samples":120}}`)
    result = run_command("job.json --helper good --out show/pieces --name {name} --timeout 200s")
    folder = "show/pieces/{name}"
    report = report_of(result)
    expect_only_pieces_below(folder, report)
    expect report.pieces.map(piece => piece.file) == ["{folder}/0-60.wav", "{folder}/60-120.wav"]
  })
}

test "any other name is refused before a helper is run or a folder is made" with scenarios {
  name =
    each("", ".", "..", "season2/ep12", "ep12/", "/a", ".a", "-a", "_a", "é", longest_name + "z")
  with_tool(() => {
    result = master_with("--helper good --name={name}")
    expect result.exit_code == 2 and result.stdout == "" and result.stderr.contains("--name")
    expect Activity.most() == 0 and not main_host().edit_disk(disk => disk.is_folder("out"))
  })
}

test "a name changes nothing but where the pieces are" (
  sketch: Sketch,
  piece: model.Extent,
  readings: model.Readings,
) with scenarios {
  edits = sketch.job()
  if model.episode(edits).is_empty() { return }
  options = "--helper block_meter --piece {3 * piece}s --timeout 20s"
  with_tool(() => {
    write_file("job.json", json.encode(edits))
    write_file("readings.json", json.encode(readings))
    unnamed = master_with(options)
    named = master_with("{options} --name ep12")
    (random_folder, _) = report_of(unnamed).pieces[0].file.cut_last('/')
    expect random_folder.starts_with("out/run-")
    expect named
      == CommandResult { ..unnamed, stdout: unnamed.stdout.replace(random_folder, "out/ep12") }
    expect_only_pieces_below("out/ep12", report_of(named))
    for file in files_below("out/ep12") {
      expect read_file(file) == read_file(file.replace("out/ep12", random_folder))
    }
  })
}

const name_is_taken = `"out/ep12": it already exists, and --name has to be new in --out`

test "a name that's taken is refused, and the earlier run's pieces are kept" with scenarios {
  // One would overwrite the pieces, and the other would remove them as it failed.
  second_helper = each("good", "broken")
  with_tool(() => {
    earlier = report_of(master_with("--helper good --name ep12"))
    expect master_with("--helper {second_helper} --name ep12 --loudness -30")
      == failure(2, name_is_taken)
    expect_plays(earlier, sample_episode())
  })
}

test "of several runs at once with one name, only the first gets it" with scenarios {
  // The first is measuring at 10 s, when its folder is still empty, and is processing at 50 s.
  delay = each(0s, 10s, 50s)
  with_tool(() => {
    command = "job.json --out out --helper good --name ep12 --piece 10s"
    first = start_command(command)
    wait(delay)
    runs = [first, start_command("{command} --loudness -30"), start_command("{command} -j 1")]
    expect runs.map(each => each.wait_for_exit(1h)) == [0, 2, 2]
    report = report_of(wait_for_result(runs[0]))
    expect report.gain_db == 2
    expect_plays(report, sample_episode())
  })
}

test "whatever fails, two runs with one name never both have it" with scenarios {
  with_tool(() => simulate(() => {
    command = "job.json --out out --helper good --name ep12"
    runs = [start_command(command), start_command("{command} --loudness -30")]
    exit_codes = runs.map(each => each.wait_for_exit(1h))
    expect exit_codes != [0, 0]
    if exit_codes.find(0) is some(winner) {
      expect_plays(report_of(wait_for_result(runs[winner])), sample_episode())
    }
  }))
}

test "a named run that fails or is stopped frees its name, and no other" with scenarios {
  with_tool(() => {
    earlier = report_of(master_with("--helper good --name ep1"))
    expect master_with("--helper short --name ep12").exit_code == 1
    expect names_in("out") == ["ep1"]

    process = start_command("job.json --out out --helper good --name ep12 --piece 10s")
    wait(50s)
    process.signal(:int)
    expect process.wait_for_exit(5s) == 130 and names_in("out") == ["ep1"]

    expect_plays(report_of(master_with("--helper good --name ep12")), sample_episode())
    expect_plays(earlier, sample_episode())
  })
}

// It has the same file names and another gain, and is done in about 12 s.
const quick_ep12 = "job.json --out out --name ep12 --piece 10s --helper quick --jobs 12"

test "a run whose name is used again neither overwrites nor removes the new pieces" with scenarios {
  is_stopped = each(false, true)
  with_tool(() => {
    first = start_command(slow_ep12)
    wait(1s)
    as_user(() => io.remove_tree("out/ep12"))
    second = report_of(run_command(quick_ep12))
    if is_stopped { first.signal(:term) }
    exit_code = first.wait_for_exit(1h)
    expect_plays(second, sample_episode())
    expect exit_code == (if is_stopped { 143 } else { 1 }) and first.stdout() == ""
    expect names_in("out") == ["ep12"]
  })
}

// The ways in which out/ep12 can stop being the folder that a run made.
type Loss = removed | moved | linked | copied | out_removed | out_moved

fn lose_folder(loss: Loss) {
  as_user(() => match loss {
    :removed => io.remove_tree("out/ep12")
    :moved | :linked | :copied => io.rename("out/ep12", "out/moved")
    :out_removed => io.remove_tree("out")
    :out_moved => io.rename("out", "moved")
  })

  if loss is :linked {
    as_user(() => file_details.make_symlink("moved", "out/ep12"))
  }

  if loss is :copied {
    as_user(() => io.make_folders("out/ep12"))
    for name, bytes in contents_of("out/moved") { write_file(name.replace("moved", "ep12"), bytes) }
  }
}

type Second = Int where 1 <= it <= 70

test "however and whenever a run loses its folder, it fails, and changes nothing under that name" (
  loss: Loss,
  at: Second,
  is_reused: Bool,
  stopped_after: Second?,
) with scenarios {
  with_tool(() => {
    first = start_command(slow_ep12)
    wait(1s * at)
    lose_folder(loss)
    left = contents_of("out/ep12")
    second = if is_reused and loss is not :linked | :copied {
      some(start_command(quick_ep12))
    } else {
      none
    }

    is_stopped = stopped_after is some(seconds) and first.wait_for_exit(1s * seconds) is none
    if is_stopped { first.signal(:term) }
    expect first.wait_for_exit(1h) == (if is_stopped { 143 } else { 1 }) and first.stdout() == ""
    expect contents_of("moved").is_empty() and contents_of("out/moved").is_empty()
    if second is some(process) {
      report = report_of(wait_for_result(process))
      expect_plays(report, sample_episode())
      expect_only_pieces_below("out", report)
      expect names_in("out").filter(name => name != "moved") == ["ep12"]
    } else {
      expect contents_of("out") == left
    }
  })
}

test "a name may be used again between any two of a run's file operations" with scenarios {
  helper_name = each("good", "short")
  operation = each(1..=80)
  with_tool(() => {
    (result, removed) = sim.pause_at_file_operation(
      operation,
      1m,
      () => master_with("--helper {helper_name} --name ep12"),
      _ => {
        had = contents_of("out/ep12")
        as_user(() => io.remove_tree("out/ep12"))
        write_file("out/ep12/0-85.wav", "new")
        had
      },
    )

    // So no operation was left out.
    if operation == 80 { expect removed is none }
    pieces = removed else return
    expect files_below("out") == ["out/ep12/0-85.wav"] and read_file("out/ep12/0-85.wav") == "new"
    expect names_in("out") == ["ep12"]

    // It can only succeed if it was done before its folder was removed.
    expect result.stdout == "" or pieces.has("out/ep12/0-85.wav")
  })
}

test "a run that's stopped leaves a finished run that's inside its folder" with scenarios {
  with_tool(() => {
    outer = start_command(slow_ep12)
    wait(1s)
    promo =
      report_of(run_command("job.json --out out/ep12 --name promo --helper quick --piece 10s"))
    outer.signal(:term)
    expect outer.wait_for_exit(1h) == 143
    expect_plays(promo, sample_episode())
    expect outer.stderr()
      == "mastering: interrupted\nmastering: out/ep12 stays, since it has other folders in it\n"
  })
}

// The inner run's --out is in one of the folders that the outer run made.
table Nesting  | is_in_work_folder: Bool | below: Str {
  direct       | false                   | ""
  deeper       | false                   | "/.ads/2027"
  in_work      | true                    | ""
  deep_in_work | true                    | "/ads"
}

type Ending = succeeds | helper_fails | stopped | output_lost

test "wherever a run is put inside another, and however that ends, it keeps its pieces" (
  nesting: Nesting,
  ending: Ending,
  at: Second,
) with scenarios {
  with_tool(() => {
    outer = start_command(
      slow_ep12.replace("good", if ending is :helper_fails { "short" } else { "good" })
    )
    if ending is :output_lost { outer.close_output() }
    wait(500ms * at)
    [work, "ep12"] = names_in("out") else panic("the outer run has two folders")
    out = "out/{if nesting.is_in_work_folder { work } else { "ep12" }}{nesting.below}"
    inner = start_command("job.json --out {out} --name promo --helper quick --piece 10s")
    if ending is :stopped {
      wait(500ms * at)
      outer.signal(:term)
    }

    expect outer.wait_for_exit(1h) == match ending {
      :succeeds => 0
      :helper_fails => 1
      :stopped => 143
      :output_lost => 3
    }

    // A work folder never outlasts its run, so it can't take another.
    expect inner.wait_for_exit(1h) == if nesting.is_in_work_folder { 2 } else { 0 }
    var listed = List<Text>()
    for process in [outer, inner] {
      if process.exit_code() != 0 { continue }
      report = report_of(wait_for_result(process))
      expect_plays(report, sample_episode())
      listed.append(report.pieces.map(piece => piece.file))
    }

    expect files_below("out") == listed.sorted()
    expect names_in("out") == if listed.is_empty() { [] } else { ["ep12"] }
    expect outer.stderr().contains("out/ep12 stays")
      == (ending is not :succeeds and not nesting.is_in_work_folder)
  })
}

test "a run that has the name of another's piece is left alone, and fails that one" with scenarios {
  with_tool(() => {
    outer = start_command(slow_ep12)
    wait(1s)
    inner =
      report_of(run_command("job.json --out out/ep12 --name 0-10.wav --helper quick --piece 10s"))
    expect outer.wait_for_exit(1h) == 1
    expect_plays(inner, sample_episode())
    expect outer.stderr().starts_with(`mastering: "out/ep12/0-10.wav": it's a folder`)
  })
}

test "a failed run removes the files in its folder, and leaves even an empty folder"
    with scenarios {
  with_tool(() => {
    process = start_command(slow_ep12)
    wait(60s)
    write_file("out/ep12/0-10.wav.log", "a helper's")
    as_user(() => {
      io.make_folders("out/ep12/empty")
      file_details.make_symlink("empty", "out/ep12/link")
    })

    process.signal(:int)
    expect process.wait_for_exit(1h) == 130 and names_in("out") == ["ep12"]
    expect names_in("out/ep12") == ["empty"]
  })
}

test "a piece that the helper synced survives a power cut, and nothing else is left"
    with scenarios {
  with_tool(() => {
    report = report_of(master_with("--helper good --name ep12 --piece 30s --timeout 70s"))
    losses = each(0..10)
    main_host().edit_disk(disk => disk.restart(losses))
    expect_plays(report, sample_episode())
    expect names_in("out") == ["ep12"]
    expect_only_pieces_below("out", report)
  })
}

test "there's no joining list if a piece is short or missing" with scenarios {
  with_tool(() => {
    prefix = "couldn't process samples 0 to 85 of the episode: the helper wrote"
    expect master_with("--helper short") == failure(1, "{prefix} 84 samples, and not 85")
    expect master_with("--helper forgetful") == failure(1, "{prefix} no file")
    expect names_in("out").is_empty()
  })
}

test "there's no joining list if a finished piece is deleted during the run" with scenarios {
  with_tool(() => {
    process = start_command(slow_ep12)
    wait(60s)
    expect read_file("out/ep12/0-10.wav") is not none
    as_user(() => io.remove("out/ep12/0-10.wav"))
    expect process.wait_for_exit(1h) == 1 and process.stdout() == ""
    expect process.stderr() == "mastering: out/ep12/0-10.wav is no longer a file\n"
    expect names_in("out").is_empty()
  })
}

type Mishap = deleted | moved | made_a_folder | made_a_link | emptied

fn damage(file: Str, mishap: Mishap) {
  path = system.any_path(file)
  as_user(() => {
    if mishap is :moved { io.rename(path, "{path}.old") } else { io.remove(path) }
    match mishap {
      :deleted | :moved => {}
      :made_a_folder => io.make_folders(path)
      :made_a_link => file_details.make_symlink("nothing.wav", path)
      :emptied => io.save(path, "")
    }
  })
}

test "whatever becomes of the finished pieces, there's a list just if they're all still files" (
  mishaps: [Mishap?; 8],
  at: Second,
) with scenarios {
  with_tool(() => {
    process = start_command(slow_ep12)
    wait(55s + 400ms * at)
    var gone = List<Text>()
    for i, file in files_below("out/ep12") {
      mishap = mishaps[i] else continue
      damage(file, mishap)
      if mishap is not :emptied { gone.push(file) }
    }

    expect process.wait_for_exit(1h) == if gone.is_empty() { 0 } else { 1 }
    if gone.is_empty() {
      report = report_of(wait_for_result(process))
      expect report.pieces.all(piece => read_file(piece.file) is not none)
    } else {
      named = process.stderr().words().filter(word => word.ends_with(".wav"))
      expect named.sorted().join(" ") == gone.join(" ")
      expect process.stdout() == "" and files_below("out").is_empty()
    }
  })
}

test "a folder, or a link to nothing, doesn't pass for a finished piece" with scenarios {
  name = each("makes_folder", "makes_link")
  with_tool(() => {
    expect master_with("--helper {name}")
      == failure(1, "couldn't process samples 0 to 85 of the episode: the helper wrote no file")
    expect names_in("out").is_empty()
  })
}

test "a helper that fails or always hangs fails the run" with scenarios {
  with_tool(() => {
    expect master_with("--helper broken --piece 40s") == failure(
      1,
      "couldn't measure samples 0 to 43 of the episode: the helper exited with code 3",
    )
    expect master_with("--helper hanging --piece 40s")
      == failure(1, "samples 32 to 37 of the episode timed out, and are too few to subdivide")
    expect names_in("out").is_empty()
  })
}

test "a helper has ten minutes, unless --timeout says otherwise" with scenarios {
  (option, limit) = each(("", 10m), ("--timeout 3m", 3m))
  with_tool(() => {
    started = Clock.monotonic()
    expect master_with("--helper hanging --shortest 1h {option}")
      == failure(1, "samples 0 to 85 of the episode timed out, and are too few to subdivide")
    expect (Clock.monotonic() - started).seconds() == limit.seconds()
  })
}

test "a signal stops the run, and removes its pieces but not an earlier run's" with scenarios {
  // Measuring takes about 20 s, and processing 60 s more.
  (delay, has_files) = each((10s, false), (50s, true))
  (signal, exit_code) = each((SignalKind.int, 130), (SignalKind.term, 143), (SignalKind.hup, 129))
  with_tool(() => {
    earlier = report_of(master_with("--helper good"))
    process = start_command("job.json --out out --helper good --piece 10s")
    wait(delay)
    expect (files_below("out").size > 1) == has_files
    process.signal(signal)
    expect process.wait_for_exit(5s) == exit_code
    expect process.stdout() == "" and process.stderr() == "mastering: interrupted\n"

    // A helper that was left running would write its piece in this time.
    wait(5m)
    expect files_below("out") == [earlier.pieces[0].file]
    expect_plays(earlier, sample_episode())
    expect names_in("out").size == 1
  })
}

test "if the joining list can't be printed, the run fails and removes its pieces" with scenarios {
  with_tool(() => {
    process = start_command("job.json --out out --helper good")
    process.close_output()
    expect process.wait_for_exit(1h) == 3
    expect names_in("out").is_empty()
  })
}

test "if the disk fails as a run makes its folder, none is left behind" with scenarios {
  with_tool(() => {
    write_file("out/notes.txt", "mine")
    syncs = each(0, 1)
    main_host().edit_disk(disk => { disk.syncs_before_failure = syncs })
    expect master_with("--helper good").exit_code == 2
    expect names_in("out") == ["notes.txt"]
  })
}

test "whatever fails, a joining list that's printed is right" with scenarios {
  with_tool(() => simulate(() => {
    result = master_with("--helper good --piece 30s --timeout 70s")
    if result.exit_code == 0 {
      report = report_of(result)
      expect report.gain_db == 2
      expect_plays(report, sample_episode())
    }
  }))
}

test "a job that's missing or wrong is refused" with scenarios {
  with_tool(() => {
    expect run_command("x --out out --helper good") == failure(2, `"x": no such file or folder`)
    write_file("job.json", `{"sample_rate":0}`)
    expect master_with("--helper good")
      == failure(2, `job.json: "sample_rate": must be 1 to 4294967295`)
    write_file(
      "job.json",
      `{"sample_rate":1,"recording":{"file":"a","samples":9},"cuts":[{"start":0,"end":9}]}`,
    )
    expect master_with("--helper good")
      == failure(2, "job.json: the cuts leave nothing of the episode")
  })
}

test "an insert that's kept can't have a target" with scenarios {
  with_tool(() => {
    write_file(
      "job.json",
      sample_job.replace(`"samples":5`, `"samples":5,"level":"keep","target":-18`),
    )
    expect master_with("--helper good")
      == failure(2, `job.json: "inserts[0]": can only have a target if its level is "own"`)
  })
}

test "an option that's out of range is refused" with scenarios {
  option = each(
    "--jobs 0",
    "--piece 0s",
    "--timeout 0s",
    "--shortest 0s",
    "--overlap=-1s",
    "--peak-limit -1.005",
  )
  with_tool(() => { expect master_with("--helper good {option}").exit_code == 2 })
}
