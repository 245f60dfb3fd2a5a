// These tests run the real main on a simulated machine.
import server/scenarios { CommandResult, run_command, write_file }

const plain_job = `{"sample_rate":10,"recording":{"file":"take.wav","samples":100}}`

fn with_tool(scene: fn()) {
  scenarios.run(main, autostart: false, files: [("job.json", plain_job)], scene)
}

test "a job that's missing or wrong is refused" with scenarios {
  with_tool(() => {
    expect run_command("job.json") == CommandResult {}
    expect run_command("x")
      == CommandResult { exit_code: 2, stderr: "mastering: \"x\": no such file or folder\n" }
    write_file("job.json", `{"sample_rate":0}`)
    expect run_command("job.json") == CommandResult {
      exit_code: 2,
      stderr: "mastering: job.json: \"sample_rate\": must be 1 to 4294967295\n",
    }
  })
}
