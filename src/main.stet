// mastering JOB
import cli
import io
import ./job

// Checks a job file.
data Options { job_file: cli.File }

Options is cli.Cli { job_file as "JOB" }

fn main() -> u8 {
  options = cli.read<Options>("mastering") catch e { return cli.report(e) }
  source = io.read(options.job_file.path()) catch e { return io.report(2, "mastering: {e}") }
  _ = job.parse(source) catch e { return io.report(2, "mastering: {options.job_file}: {e}") }
  0
}
