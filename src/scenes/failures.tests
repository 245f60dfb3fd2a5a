// Runs that fail or are stopped, and what they leave behind.
import unix { SignalKind }
import server/scenarios { main_host, start_command, wait, write_file }
import ../activity { Activity, Counts }
import ../main { with_tool }
import ./support {
  expect_plays, failure, files_below, master_with, names_in, report_of, sample_episode,
  unedited_job,
}

// No test here reads the counts, but counting the helpers gives a simulation more faults to try.
with Activity = Counts {}

test "a helper that fails or always hangs fails the run" with scenarios {
  with_tool(() => {
    expect master_with("--helper broken --piece 40s") == failure(
      1,
      "couldn't measure samples 0 to 43 of the episode: the helper exited with code 3",
    )
    expect master_with("--helper hanging --piece 40s")
      == failure(1, "samples 32 to 37 of the episode timed out, and are too few to subdivide")
    expect names_in("out").is_empty()
  })
}

test "a piece that's just as long as --shortest isn't subdivided" with scenarios {
  with_tool(() => {
    write_file("job.json", unedited_job)
    expect master_with("--helper hanging --name ep --timeout 1s --shortest 12s")
      == failure(1, "samples 0 to 120 of the episode timed out, and are too few to subdivide")
  })
}

test "a helper has ten minutes, unless --timeout says otherwise" with scenarios {
  (option, limit) = each(("", 10m), ("--timeout 3m", 3m))
  with_tool(() => {
    started = Clock.monotonic()
    expect master_with("--helper hanging --shortest 1h {option}")
      == failure(1, "samples 0 to 85 of the episode timed out, and are too few to subdivide")
    expect (Clock.monotonic() - started).seconds() == limit.seconds()
  })
}

test "a signal stops the run, and removes its pieces but not an earlier run's" with scenarios {
  // Measuring takes about 20 s, and processing 60 s more.
  (delay, has_files) = each((10s, false), (50s, true))
  (signal, exit_code) = each((SignalKind.int, 130), (SignalKind.term, 143), (SignalKind.hup, 129))
  with_tool(() => {
    earlier = report_of(master_with("--helper good"))
    process = start_command("job.json --out out --helper good --piece 10s")
    wait(delay)
    expect (files_below("out").size > 1) == has_files
    process.signal(signal)
    expect process.wait_for_exit(5s) == exit_code
    expect process.stdout() == "" and process.stderr() == "mastering: interrupted\n"

    // A helper that was left running would write its piece in this time.
    wait(5m)
    expect files_below("out") == [earlier.pieces[0].file]
    expect_plays(earlier, sample_episode())
    expect names_in("out").size == 1
  })
}

test "if the joining list can't be printed, the run fails and removes its pieces" with scenarios {
  with_tool(() => {
    process = start_command("job.json --out out --helper good")
    process.close_output()
    expect process.wait_for_exit(1h) == 3
    expect names_in("out").is_empty()
  })
}

test "if the disk fails as a run makes its folder, none is left behind" with scenarios {
  with_tool(() => {
    write_file("out/notes.txt", "mine")
    syncs = each(0, 1)
    main_host().edit_disk(disk => { disk.syncs_before_failure = syncs })
    expect master_with("--helper good").exit_code == 2
    expect names_in("out") == ["notes.txt"]
  })
}

test "whatever fails, a joining list that's printed is right" with scenarios {
  with_tool(() => simulate(() => {
    result = master_with("--helper good --piece 30s --timeout 70s")
    if result.exit_code == 0 {
      report = report_of(result)
      expect report.gain_db == 2
      expect_plays(report, sample_episode())
    }
  }))
}
