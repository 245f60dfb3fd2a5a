// mastering JOB --helper PROGRAM --out FOLDER [--name NAME]
import cli
import io
import json
import sockets
import system
import tasks
import ./helper
import ./job { Job }
import ./loudness { Goal, Level }
import ./mastering { Report, Settings }
import ./pool
import ./run_folders { RunFolders, RunName }
import ./span { Span }
import ./timeline

// A joining list is only printed once `master` has returned it.
claim before print(printed) {
  any mastering.master(_, _, _) returned report { identical(printed, report) }
}

// Rule 6 in NOTES.md: no run harms another's pieces.
//
// A run only removes things by way of the folders that it made.
claim before RunFolders.remove(removed) {
  any RunFolders.create_in(_, _) returned made { identical(made, removed) }
}

claim before RunFolders.discard(from, _) {
  any RunFolders.create_in(_, _) returned made { identical(made, from) }
}

claim before RunFolders.finish(finished, _) {
  any RunFolders.create_in(_, _) returned made { identical(made, finished) }
}

// It changes files in no other way.
claim never uses files except [
  files.read,
  RunFolders.create_in,
  RunFolders.collect,
  RunFolders.discard,
  RunFolders.finish,
  RunFolders.remove,
  helper.Helper.ask,
]

// Only the work folder is removed with all that's below it. Any other may have a run inside.
claim never uses io.remove_tree except [RunFolders.create_in, run_folders.RunFolders.remove_work]
claim never uses io.Folder.remove_tree except [run_folders.RunFolders.remove_work]

// It runs nothing but helpers.
claim never uses programs except [helper.Helper.measure, helper.Helper.process]

// How long it may take to stop the helpers and remove their pieces.
const time_to_stop = 30s

// Has an edited episode measured and leveled in pieces, and prints how to join them.
data Options {
  job_file: cli.File,
  helper: cli.Setting,        // the program, outside --out, that measures and processes a piece
  out: cli.File,              // where to make a folder for this run's pieces
  name: RunName?,             // what to call that folder, which has to be new (random by default)
  jobs: Jobs = 4,             // how many helpers to run at once
  timeout: Positive = 10m,    // how long a helper may take before its piece is subdivided
  piece: Positive = 5m,       // about how much audio to put in a piece
  shortest: Positive = 5s,    // give up if a piece this short times out
  overlap: NotNegative = 1s,  // how far a piece reaches into each of its neighbors
  loudness: Level = -16,      // the loudness to aim for, in LUFS
  peak_limit: Level = -1,     // the highest peak to allow, in dBFS
}

Options is cli.Cli {
  job_file as "JOB"
  helper as "--helper PROGRAM"
  out as "-o --out FOLDER"
  name as "--name NAME"
  jobs as "-j --jobs"
  loudness as "--loudness DB"
  peak_limit as "--peak-limit DB"
}

type Jobs = Int where 1 <= it <= 1024
type Positive = Duration where it > 0s, "has to be more than 0s"
type NotNegative = Duration where it >= 0s, "can't be negative"

fn Options.settings(self) -> Settings {
  Settings {
    helper: @helper.setting(),
    workers: @jobs,
    time_limit: @timeout,
    piece: @piece,
    shortest: @shortest,
    overlap: @overlap,
    goal: Goal { loudness: @loudness, peak_limit: @peak_limit },
  }
}

// Prints the message on standard error, with any control characters escaped, and returns the code.
fn complain(exit_code: u8, message: Str) -> u8 {
  io.report(exit_code, "mastering: {system.unquoted_line(message)}")
}

fn describe(piece: Span) -> Text { "samples {piece.start} to {piece.end} of the episode" }

fn print(report: Report) {
  claim if succeeds { io.write_stdout returned _ }

  io.write_stdout(json.pretty(json.encode(report)) + "\n")
  for mark in report.dropped_chapters {
    Log.line("mastering: nothing is kept from chapter {mark.title} on, so it was dropped")
  }
}

fn master_and_print(edits: Job, options: Options, folders: RunFolders) -> u8 {
  report = mastering.master(edits, options.settings(), folders) catch failure {
    // After a signal, whatever was under way fails, and isn't to blame.
    if tasks.is_canceled() { return complain(1, "interrupted") }
    return match failure {
      timeline.EditError(e) => complain(2, "{options.job_file.text()}: {e.message}")
      helper.Failed(e) => complain(1, "couldn't {e.task.name} {describe(e.span)}: {e.reason}")
      pool.TooSlow(e) => complain(1, "{describe(e.span)} timed out, and are too few to subdivide")
      run_folders.Lost(e) => complain(1, "{e.path} was removed, moved or replaced during the run")
      run_folders.Missing(e) => {
        for file in e.files { _ = complain(1, "{file} is no longer a file") }
        1
      }
      io.Error(e) => complain(1, "{e}")
      pool.Interrupted(_) => complain(1, "interrupted")
    }
  }

  print(report) catch e { return complain(3, "the output was lost: {e}") }
  0
}

fn run(options: Options) -> u8 {
  // A run either prints its joining list and keeps its pieces, or fails and tries to remove them.
  claim if result == 0 { print returned _ and RunFolders.remove never called }
  claim after RunFolders.create_in(_, _) returned made {
    result == 0 or RunFolders.remove(made) called
  }

  // Rule 7: what's mastered is the job that was read, with its names located from where it was
  // read, and with the target and the limit that were given.
  claim before mastering.master(edits, settings, _) {
    (any job.parse(_) returned parsed { edits == parsed.located_at(options.job_file.text()) })
      and settings.goal.peak_limit == options.peak_limit
      and settings.goal.loudness == options.loudness
  }

  // Rule 10: every file in a named run's joining list is in the folder of that name, directly inside
  // --out.
  claim before print(report) {
    if options.name is some(name) {
      out = options.out.setting().trim_suffix("/")
      every join in report.pieces {
        any kept: Span { join.file == "{out}/{name}/{kept.start}-{kept.end}.wav" }
      }
    }
  }

  source = io.read(options.job_file.path()) catch e { return complain(2, "{e}") }
  job_path = options.job_file.text()
  written = job.parse(source) catch e { return complain(2, "{job_path}: {e}") }
  edits = written.located_at(job_path) catch job.FolderNotUtf8(_) {
    return complain(2, "{job_path}: its folder's name isn't UTF-8, so a helper can't be given it")
  }

  folders = RunFolders.create_in(options.out.setting(), options.name) catch failure {
    return complain(2, match failure {
      io.Error(e) if e.reason is :exists => "{e}, and --name has to be new in --out"
      io.Error(e) => "{e}"
      run_folders.InWorkFolder(_) => "--out can't be inside another run's work folder"
    })
  }

  exit_code = master_and_print(edits, options, folders)

  // Pieces are of no use without their joining list.
  if exit_code != 0 {
    tasks.uncanceled(time_to_stop, () => folders.remove()) catch e {
      Log.line("mastering: couldn't remove the unfinished pieces: {e}")
    }
  }

  exit_code
}

fn main() -> u8 {
  options = cli.read<Options>("mastering") catch e { return cli.report(e) }
  (exit_code, received) =
    sockets.until_signal([:int, :term, :hup], time_to_stop, () => run(options))
  if received is some(signal) { Signals.exit_with_signal(signal) }
  exit_code
}
