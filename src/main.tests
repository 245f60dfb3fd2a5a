// These tests run the real main on a simulated machine.
import server/scenarios { CommandResult, run_command, start_command, write_file }
import ./fake_helper

// The episode has 85 samples: 5 of intro, and then 0 to 10, 20 to 90 of the recording.
const sample_job = `{"sample_rate":1,"recording":{"file":"take.wav","samples":100},`
  + `"cuts":[{"start":10,"end":20},{"start":90,"end":100}],`
  + `"inserts":[{"at":0,"file":"intro.wav","samples":5}],`
  + `"chapters":[{"at":15,"title":"News"},{"at":95,"title":"Bloopers"}],`
  + `"silences":[{"start":47,"end":50}]}`

fn with_tool(scene: fn()) {
  scenarios.run(
    main,
    autostart: false,
    files: [("job.json", sample_job)],
    other_programs: name => fake_helper.run(name),
    scene,
  )
}

fn master_with(options: Str) -> CommandResult { run_command("job.json {options}") }

fn report_of(result: CommandResult) -> Report {
  expect result.exit_code == 0
  json.decode<Report>(result.stdout) catch e { panic("the report can't be read: {e}") }
}

fn failure(exit_code: Int, message: Str) -> CommandResult {
  CommandResult { exit_code, stderr: "mastering: {message}\n" }
}

test "a whole run, and all that it prints" with scenarios {
  with_tool(() => {
    result = master_with("--helper good --piece 40s")
    expect result.exit_code == 0
    expect result.stderr
      == "mastering: nothing is kept from chapter Bloopers on, so it was dropped\n"
    expect result.stdout.words().list().join("")
      == `{"sample_rate":1,"samples":85,"loudness":-20.00,"peak":-3.00,"gain_db":2.00,`
        + `"limited_by_peak":true,"chapters":[{"at":15,"time":"00:00:15.000","title":"News"}],`
        + `"dropped_chapters":[{"at":95,"title":"Bloopers"}]}`
  })
}

test "the options choose the target and the limit" with scenarios {
  with_tool(() => {
    expect report_of(master_with("--helper good --loudness -23.5")).gain_db == -3.5
    expect report_of(master_with("--helper good --peak-limit -2.25")).gain_db == 0.75
  })
}

test "the highest peak is found in a piece that was subdivided" with scenarios {
  with_tool(() => {
    expect report_of(master_with("--helper good --timeout 8s")).gain_db == 2
  })
}

test "a helper that fails or always hangs fails the run" with scenarios {
  with_tool(() => {
    expect master_with("--helper broken --piece 40s") == failure(
      1,
      "couldn't measure samples 0 to 43 of the episode: the helper exited with code 3",
    )
    expect master_with("--helper hanging --piece 40s")
      == failure(1, "samples 32 to 37 of the episode timed out, and are too few to subdivide")
  })
}

test "a job that's missing or wrong is refused" with scenarios {
  with_tool(() => {
    expect run_command("x --helper good") == failure(2, `"x": no such file or folder`)
    write_file("job.json", `{"sample_rate":0}`)
    expect master_with("--helper good")
      == failure(2, `job.json: "sample_rate": must be 1 to 4294967295`)
    write_file(
      "job.json",
      `{"sample_rate":1,"recording":{"file":"a","samples":9},"cuts":[{"start":0,"end":9}]}`,
    )
    expect master_with("--helper good")
      == failure(2, "job.json: the cuts leave nothing of the episode")
  })
}

test "an option that's out of range is refused" with scenarios {
  option = each(
    "--jobs 0",
    "--piece 0s",
    "--timeout 0s",
    "--shortest 0s",
    "--overlap=-1s",
    "--peak-limit -1.005",
  )
  with_tool(() => { expect master_with("--helper good {option}").exit_code == 2 })
}
