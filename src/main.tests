// These tests run the real main on a simulated machine. They try whole runs and the command line,
// and scenes/ has a file for each other subject.
import file_details
import sim
import system
import unix { SignalKind }
import server/scenarios { main_host, read_file, run_command, start_command, wait, write_file }
import ./activity { Activity, Counts }
import ./fake_helper
import ./model { Sketch }
import ./scenes/support {
  as_user, contents_of, end_of, expect_levels_of, expect_only_pieces_below, expect_plays, failure,
  files_below, master_with, names_in, report_of, sample_episode, sample_job, slow_ep12,
  wait_for_result,
}

with Activity = Counts {}

// A helper that's killed is never counted as ended.
fn run_helper(name: Str) -> u8 {
  Activity.begin()
  exit_code = fake_helper.run(name)
  Activity.end()
  exit_code
}

// Runs a scene on a machine that has the sample job in job.json, and every fake helper.
pub fn with_tool(scene: fn()) {
  scenarios.run(
    main,
    autostart: false,
    files: [("job.json", sample_job)],
    other_programs: name => run_helper(name),
    scene,
  )
}

test "a whole run, and all that it prints" with scenarios {
  with_tool(() => {
    result = master_with("--helper good --piece 40s")
    expect result.exit_code == 0
    expect result.stderr
      == "mastering: nothing is kept from chapter Bloopers on, so it was dropped\n"
    (run_folder, _) = report_of(result).pieces[0].file.cut_last('/')
    expect result.stdout.words().list().join("").replace(run_folder, "RUN")
      == `{"sample_rate":1,"samples":85,"loudness":-20.00,"peak":-3.00,"gain_db":2.00,`
        + `"limited_by_peak":true,"leveled_inserts":[],"pieces":[`
        + `{"file":"RUN/0-43.wav","at":0,"samples":44,"trim_start":0,"trim_end":1,"gain_db":2.00},`
        + `{"file":"RUN/43-85.wav","at":43,"samples":43,"trim_start":1,"trim_end":0,"gain_db":2.00}`
        + `],"chapters":[{"at":15,"time":"00:00:15.000","title":"News"}],`
        + `"dropped_chapters":[{"at":95,"title":"Bloopers"}]}`
  })
}

test "the joined pieces, the chapters and the levels are the model's" (
  sketch: Sketch,
  piece: model.Extent,
  overlap: model.Place,
  jobs: model.Extent,
  readings: model.Readings,
) with scenarios {
  edits = sketch.job()
  expected = model.episode(edits)
  with_tool(() => {
    write_file("job.json", json.encode(edits))
    write_file("readings.json", json.encode(readings))
    result = master_with(
      "--helper block_meter --piece {3 * piece}s --overlap {overlap}s --jobs {jobs} --timeout 20s"
    )
    expect result.exit_code == if expected.is_empty() { 2 } else { 0 }
    if expected.is_empty() { return }
    report = report_of(result)
    expect_plays(report, expected)
    expect report.chapters.map(chapter => chapter.at)
      == edits.chapters.filter_map(mark => model.chapter_position(edits, mark.at)).sorted()
    expect_overlaps_within(model.stretches(edits), overlap, report)
    rest = expected.filter(sample => model.apart_with(edits, sample) is none)
    expect_levels_of(rest, readings, report)
    expect report.leveled_inserts == model.leveled_inserts_of(edits, readings)
  })
}

fn expect_overlaps_within(stretches: [Span], overlap: Int, report: Report) {
  for piece in report.pieces {
    stretch = stretches.first_where(each => each.has(piece.at)) else panic("it's in the episode")
    expect piece.trim_start == min(overlap, piece.at - stretch.start)
    expect piece.trim_end == min(overlap, stretch.end - end_of(piece))
  }
}

test "as many helpers run at once as --jobs says, and no more" with scenarios {
  (option, jobs) = each(("--jobs 1", 1), ("--jobs 2", 2), ("", 4), ("--jobs 6", 6))
  with_tool(() => {
    report = report_of(master_with("--helper good --piece 10s {option}"))
    expect_plays(report, sample_episode())
    expect Activity.most() == jobs and Activity.now() == 0
  })
}

test "the options' times are counted in the job's samples" with scenarios {
  with_tool(() => {
    write_file("job.json", sample_job.replace(`"sample_rate":1`, `"sample_rate":10`))
    report = report_of(master_with("--helper good --piece 4s --overlap 250ms"))
    expect report.pieces.map(piece => (piece.at, piece.trim_start, piece.trim_end))
      == [(0, 0, 3), (43, 3, 0)]
    expect report.sample_rate == 10 and report.chapters[0].time == "00:00:01.500"
    expect master_with("--helper hanging --piece 4s --shortest 2.2s")
      == failure(1, "samples 21 to 43 of the episode timed out, and are too few to subdivide")
  })
}

// It has the same file names and another gain, and is done in about 12 s.
const quick_ep12 = "job.json --out out --name ep12 --piece 10s --helper quick --jobs 12"

test "a run whose name is used again neither overwrites nor removes the new pieces" with scenarios {
  is_stopped = each(false, true)
  with_tool(() => {
    first = start_command(slow_ep12)
    wait(1s)
    as_user(() => io.remove_tree("out/ep12"))
    second = report_of(run_command(quick_ep12))
    if is_stopped { first.signal(:term) }
    exit_code = first.wait_for_exit(1h)
    expect_plays(second, sample_episode())
    expect exit_code == (if is_stopped { 143 } else { 1 }) and first.stdout() == ""
    expect names_in("out") == ["ep12"]
  })
}

// The ways in which out/ep12 can stop being the folder that a run made.
type Loss = removed | moved | linked | copied | out_removed | out_moved

fn lose_folder(loss: Loss) {
  as_user(() => match loss {
    :removed => io.remove_tree("out/ep12")
    :moved | :linked | :copied => io.rename("out/ep12", "out/moved")
    :out_removed => io.remove_tree("out")
    :out_moved => io.rename("out", "moved")
  })

  if loss is :linked {
    as_user(() => file_details.make_symlink("moved", "out/ep12"))
  }

  if loss is :copied {
    as_user(() => io.make_folders("out/ep12"))
    for name, bytes in contents_of("out/moved") { write_file(name.replace("moved", "ep12"), bytes) }
  }
}

type Second = Int where 1 <= it <= 70

test "however and whenever a run loses its folder, it fails, and changes nothing under that name" (
  loss: Loss,
  at: Second,
  is_reused: Bool,
  stopped_after: Second?,
) with scenarios {
  with_tool(() => {
    first = start_command(slow_ep12)
    wait(1s * at)
    lose_folder(loss)
    left = contents_of("out/ep12")
    second = if is_reused and loss is not :linked | :copied {
      some(start_command(quick_ep12))
    } else {
      none
    }

    is_stopped = stopped_after is some(seconds) and first.wait_for_exit(1s * seconds) is none
    if is_stopped { first.signal(:term) }
    expect first.wait_for_exit(1h) == (if is_stopped { 143 } else { 1 }) and first.stdout() == ""
    expect contents_of("moved").is_empty() and contents_of("out/moved").is_empty()
    if second is some(process) {
      report = report_of(wait_for_result(process))
      expect_plays(report, sample_episode())
      expect_only_pieces_below("out", report)
      expect names_in("out").filter(name => name != "moved") == ["ep12"]
    } else {
      expect contents_of("out") == left
    }
  })
}

test "a name may be used again between any two of a run's file operations" with scenarios {
  helper_name = each("good", "short")
  operation = each(1..=80)
  with_tool(() => {
    (result, removed) = sim.pause_at_file_operation(
      operation,
      1m,
      () => master_with("--helper {helper_name} --name ep12"),
      _ => {
        had = contents_of("out/ep12")
        as_user(() => io.remove_tree("out/ep12"))
        write_file("out/ep12/0-85.wav", "new")
        had
      },
    )

    // So no operation was left out.
    if operation == 80 { expect removed is none }
    pieces = removed else return
    expect files_below("out") == ["out/ep12/0-85.wav"] and read_file("out/ep12/0-85.wav") == "new"
    expect names_in("out") == ["ep12"]

    // It can only succeed if it was done before its folder was removed.
    expect result.stdout == "" or pieces.has("out/ep12/0-85.wav")
  })
}

test "a run that's stopped leaves a finished run that's inside its folder" with scenarios {
  with_tool(() => {
    outer = start_command(slow_ep12)
    wait(1s)
    promo =
      report_of(run_command("job.json --out out/ep12 --name promo --helper quick --piece 10s"))
    outer.signal(:term)
    expect outer.wait_for_exit(1h) == 143
    expect_plays(promo, sample_episode())
    expect outer.stderr()
      == "mastering: interrupted\nmastering: out/ep12 stays, since it has other folders in it\n"
  })
}

// The inner run's --out is in one of the folders that the outer run made.
table Nesting  | is_in_work_folder: Bool | below: Str {
  direct       | false                   | ""
  deeper       | false                   | "/.ads/2027"
  in_work      | true                    | ""
  deep_in_work | true                    | "/ads"
}

type Ending = succeeds | helper_fails | stopped | output_lost

test "wherever a run is put inside another, and however that ends, it keeps its pieces" (
  nesting: Nesting,
  ending: Ending,
  at: Second,
) with scenarios {
  with_tool(() => {
    outer = start_command(
      slow_ep12.replace("good", if ending is :helper_fails { "short" } else { "good" })
    )
    if ending is :output_lost { outer.close_output() }
    wait(500ms * at)
    [work, "ep12"] = names_in("out") else panic("the outer run has two folders")
    out = "out/{if nesting.is_in_work_folder { work } else { "ep12" }}{nesting.below}"
    inner = start_command("job.json --out {out} --name promo --helper quick --piece 10s")
    if ending is :stopped {
      wait(500ms * at)
      outer.signal(:term)
    }

    expect outer.wait_for_exit(1h) == match ending {
      :succeeds => 0
      :helper_fails => 1
      :stopped => 143
      :output_lost => 3
    }

    // A work folder never outlasts its run, so it can't take another.
    expect inner.wait_for_exit(1h) == if nesting.is_in_work_folder { 2 } else { 0 }
    var listed = List<Text>()
    for process in [outer, inner] {
      if process.exit_code() != 0 { continue }
      report = report_of(wait_for_result(process))
      expect_plays(report, sample_episode())
      listed.append(report.pieces.map(piece => piece.file))
    }

    expect files_below("out") == listed.sorted()
    expect names_in("out") == if listed.is_empty() { [] } else { ["ep12"] }
    expect outer.stderr().contains("out/ep12 stays")
      == (ending is not :succeeds and not nesting.is_in_work_folder)
  })
}

test "a run that has the name of another's piece is left alone, and fails that one" with scenarios {
  with_tool(() => {
    outer = start_command(slow_ep12)
    wait(1s)
    inner =
      report_of(run_command("job.json --out out/ep12 --name 0-10.wav --helper quick --piece 10s"))
    expect outer.wait_for_exit(1h) == 1
    expect_plays(inner, sample_episode())
    expect outer.stderr().starts_with(`mastering: "out/ep12/0-10.wav": it's a folder`)
  })
}

test "a failed run removes the files in its folder, and leaves even an empty folder"
    with scenarios {
  with_tool(() => {
    process = start_command(slow_ep12)
    wait(60s)
    write_file("out/ep12/0-10.wav.log", "a helper's")
    as_user(() => {
      io.make_folders("out/ep12/empty")
      file_details.make_symlink("empty", "out/ep12/link")
    })

    process.signal(:int)
    expect process.wait_for_exit(1h) == 130 and names_in("out") == ["ep12"]
    expect names_in("out/ep12") == ["empty"]
  })
}

test "a piece that the helper synced survives a power cut, and nothing else is left"
    with scenarios {
  with_tool(() => {
    report = report_of(master_with("--helper good --name ep12 --piece 30s --timeout 70s"))
    losses = each(0..10)
    main_host().edit_disk(disk => disk.restart(losses))
    expect_plays(report, sample_episode())
    expect names_in("out") == ["ep12"]
    expect_only_pieces_below("out", report)
  })
}

test "there's no joining list if a piece is short or missing" with scenarios {
  with_tool(() => {
    prefix = "couldn't process samples 0 to 85 of the episode: the helper wrote"
    expect master_with("--helper short") == failure(1, "{prefix} 84 samples, and not 85")
    expect master_with("--helper forgetful") == failure(1, "{prefix} no file")
    expect names_in("out").is_empty()
  })
}

test "there's no joining list if a finished piece is deleted during the run" with scenarios {
  with_tool(() => {
    process = start_command(slow_ep12)
    wait(60s)
    expect read_file("out/ep12/0-10.wav") is not none
    as_user(() => io.remove("out/ep12/0-10.wav"))
    expect process.wait_for_exit(1h) == 1 and process.stdout() == ""
    expect process.stderr() == "mastering: out/ep12/0-10.wav is no longer a file\n"
    expect names_in("out").is_empty()
  })
}

type Mishap = deleted | moved | made_a_folder | made_a_link | emptied

fn damage(file: Str, mishap: Mishap) {
  path = system.any_path(file)
  as_user(() => {
    if mishap is :moved { io.rename(path, "{path}.old") } else { io.remove(path) }
    match mishap {
      :deleted | :moved => {}
      :made_a_folder => io.make_folders(path)
      :made_a_link => file_details.make_symlink("nothing.wav", path)
      :emptied => io.save(path, "")
    }
  })
}

test "whatever becomes of the finished pieces, there's a list just if they're all still files" (
  mishaps: [Mishap?; 8],
  at: Second,
) with scenarios {
  with_tool(() => {
    process = start_command(slow_ep12)
    wait(55s + 400ms * at)
    var gone = List<Text>()
    for i, file in files_below("out/ep12") {
      mishap = mishaps[i] else continue
      damage(file, mishap)
      if mishap is not :emptied { gone.push(file) }
    }

    expect process.wait_for_exit(1h) == if gone.is_empty() { 0 } else { 1 }
    if gone.is_empty() {
      report = report_of(wait_for_result(process))
      expect report.pieces.all(piece => read_file(piece.file) is not none)
    } else {
      named = process.stderr().words().filter(word => word.ends_with(".wav"))
      expect named.sorted().join(" ") == gone.join(" ")
      expect process.stdout() == "" and files_below("out").is_empty()
    }
  })
}

test "a folder, or a link to nothing, doesn't pass for a finished piece" with scenarios {
  name = each("makes_folder", "makes_link")
  with_tool(() => {
    expect master_with("--helper {name}")
      == failure(1, "couldn't process samples 0 to 85 of the episode: the helper wrote no file")
    expect names_in("out").is_empty()
  })
}

test "a helper that fails or always hangs fails the run" with scenarios {
  with_tool(() => {
    expect master_with("--helper broken --piece 40s") == failure(
      1,
      "couldn't measure samples 0 to 43 of the episode: the helper exited with code 3",
    )
    expect master_with("--helper hanging --piece 40s")
      == failure(1, "samples 32 to 37 of the episode timed out, and are too few to subdivide")
    expect names_in("out").is_empty()
  })
}

test "a helper has ten minutes, unless --timeout says otherwise" with scenarios {
  (option, limit) = each(("", 10m), ("--timeout 3m", 3m))
  with_tool(() => {
    started = Clock.monotonic()
    expect master_with("--helper hanging --shortest 1h {option}")
      == failure(1, "samples 0 to 85 of the episode timed out, and are too few to subdivide")
    expect (Clock.monotonic() - started).seconds() == limit.seconds()
  })
}

test "a signal stops the run, and removes its pieces but not an earlier run's" with scenarios {
  // Measuring takes about 20 s, and processing 60 s more.
  (delay, has_files) = each((10s, false), (50s, true))
  (signal, exit_code) = each((SignalKind.int, 130), (SignalKind.term, 143), (SignalKind.hup, 129))
  with_tool(() => {
    earlier = report_of(master_with("--helper good"))
    process = start_command("job.json --out out --helper good --piece 10s")
    wait(delay)
    expect (files_below("out").size > 1) == has_files
    process.signal(signal)
    expect process.wait_for_exit(5s) == exit_code
    expect process.stdout() == "" and process.stderr() == "mastering: interrupted\n"

    // A helper that was left running would write its piece in this time.
    wait(5m)
    expect files_below("out") == [earlier.pieces[0].file]
    expect_plays(earlier, sample_episode())
    expect names_in("out").size == 1
  })
}

test "if the joining list can't be printed, the run fails and removes its pieces" with scenarios {
  with_tool(() => {
    process = start_command("job.json --out out --helper good")
    process.close_output()
    expect process.wait_for_exit(1h) == 3
    expect names_in("out").is_empty()
  })
}

test "if the disk fails as a run makes its folder, none is left behind" with scenarios {
  with_tool(() => {
    write_file("out/notes.txt", "mine")
    syncs = each(0, 1)
    main_host().edit_disk(disk => { disk.syncs_before_failure = syncs })
    expect master_with("--helper good").exit_code == 2
    expect names_in("out") == ["notes.txt"]
  })
}

test "whatever fails, a joining list that's printed is right" with scenarios {
  with_tool(() => simulate(() => {
    result = master_with("--helper good --piece 30s --timeout 70s")
    if result.exit_code == 0 {
      report = report_of(result)
      expect report.gain_db == 2
      expect_plays(report, sample_episode())
    }
  }))
}

test "a job that's missing or wrong is refused" with scenarios {
  with_tool(() => {
    expect run_command("x --out out --helper good") == failure(2, `"x": no such file or folder`)
    write_file("job.json", `{"sample_rate":0}`)
    expect master_with("--helper good")
      == failure(2, `job.json: "sample_rate": must be 1 to 4294967295`)
    write_file(
      "job.json",
      `{"sample_rate":1,"recording":{"file":"a","samples":9},"cuts":[{"start":0,"end":9}]}`,
    )
    expect master_with("--helper good")
      == failure(2, "job.json: the cuts leave nothing of the episode")
  })
}

test "an option that's out of range is refused" with scenarios {
  option = each(
    "--jobs 0",
    "--piece 0s",
    "--timeout 0s",
    "--shortest 0s",
    "--overlap=-1s",
    "--peak-limit -1.005",
  )
  with_tool(() => { expect master_with("--helper good {option}").exit_code == 2 })
}
