// What the scenes share. A scene is a test that runs the real main on a simulated machine, which
// `with_tool` in main.tests sets up.
import io
import json
import server/scenarios {
  CommandResult, HostProcess, main_host, read_file, run_command, write_file,
}
import ../fake_helper { Passage, Written }
import ../joining { Join }
import ../loudness { Decibels }
import ../mastering { Report }
import ../model { Sample }

// Jobs, and ways to run them

// The episode has 85 samples: 5 of intro, and then 0 to 10, 20 to 90 of the recording.
pub const sample_job = `{"sample_rate":1,"recording":{"file":"take.wav","samples":100},`
  + `"cuts":[{"start":10,"end":20},{"start":90,"end":100}],`
  + `"inserts":[{"at":0,"file":"intro.wav","samples":5}],`
  + `"chapters":[{"at":15,"title":"News"},{"at":95,"title":"Bloopers"}],`
  + `"silences":[{"start":47,"end":50}]}`

pub fn sample_episode() -> List<Sample> {
  model.samples_of("intro.wav", 0, 5)
    + model.samples_of("take.wav", 0, 10)
    + model.samples_of("take.wav", 20, 90)
}

pub const unedited_job = `{"sample_rate":10,"recording":{"file":"take.wav","samples":120}}`

// This run of the sample job measures for about 20 s, and processes for 60 s more.
pub const slow_ep12 = "job.json --out out --name ep12 --piece 10s --helper good --loudness -30"

// A time at which `slow_ep12` is still running.
pub type Second = Int where 1 <= it <= 70

pub fn master_with(options: Str) -> CommandResult { run_command("job.json --out out {options}") }

// Masters a recording in pieces of 100 samples. `lists` is the rest of the job.
pub fn master_passages(samples: Int, lists: Str, passages: [Passage], options: Str = "") -> Report {
  start = `{"sample_rate":10,"recording":{"file":"take.wav","samples":`
  write_file("job.json", start + "{samples}},{lists}}")
  write_file("passages.json", json.encode(passages))
  report_of(master_with("--helper by_file --piece 10s {options}"))
}

pub fn passage(file: Str, loudness: Int, peak: Decibels, from: Int = 0) -> Passage {
  Passage { file, from, loudness, peak }
}

// How a run ended

pub fn wait_for_result(process: HostProcess) -> CommandResult {
  exit_code = process.wait_for_exit(1h) else panic("a run ends within an hour")
  CommandResult { exit_code, stdout: process.stdout(), stderr: process.stderr() }
}

// Only a run that succeeded has a report, so this fails the test for any other.
pub fn report_of(result: CommandResult) -> Report {
  expect result.exit_code == 0
  json.decode<Report>(result.stdout) catch e { panic("the report can't be read: {e}") }
}

pub fn failure(exit_code: Int, message: Str) -> CommandResult {
  CommandResult { exit_code, stderr: "mastering: {message}\n" }
}

pub fn without_spaces(printed: Str) -> Text { printed.words().list().join("") }

// Where in the episode a piece ends, once it's trimmed.
pub fn end_of(piece: Join) -> Int { piece.at + piece.samples - piece.trim_start - piece.trim_end }

// The machine's disk

// Every file below a folder, with its contents.
pub fn contents_of(folder: Str) -> Map<Text, List<u8>> {
  var files = main_host().edit_disk(disk => copy disk.files)
  files.retain((path, _) => path.starts_with("{folder}/"))
  files
}

pub fn files_below(folder: Str) -> List<Text> { contents_of(folder).keys().sorted() }

// What's directly in a folder. Unlike `files_below`, this sees a folder that's empty.
pub fn names_in(folder: Path) -> List<Text> {
  main_host().run_function(() => io.list_names(folder) catch e { panic("it can't be listed: {e}") })
}

// Does what the user might do to the disk while a run is going.
pub fn as_user<E>(change: fn() fails E) {
  main_host().run_function(() => change() catch _ { panic("the user's change failed") })
}

// Checks of a report

// Joins the pieces as the report says.
pub fn expect_plays(report: Report, episode: [Sample]) {
  expect_written_as_listed(report)
  var joined = List<Sample>()
  for piece in report.pieces {
    joined.extend(read_piece(piece).samples[piece.trim_start..piece.samples - piece.trim_end])
  }

  expect joined == episode
}

// `orders` has "start-end:trim_start,trim_end@gain;" for each piece.
pub fn expect_orders(report: Report, orders: Str) {
  expect_written_as_listed(report)
  listed = report.pieces.map(
    piece => "{piece.at}-{end_of(piece)}:{piece.trim_start},{piece.trim_end}@{piece.gain_db};"
  )
  expect listed.join("") == orders
}

// The pieces follow each other, and each file has the length and the gain that are listed for it.
// That gain is its insert's, or else that of the rest.
fn expect_written_as_listed(report: Report) {
  var reached = 0
  for piece in report.pieces {
    written = read_piece(piece)
    apart = report.leveled_inserts.first_where(each => each.at <= piece.at < each.at + each.samples)
    expect piece.gain_db == (apart?.gain_db else report.gain_db)
    expect written.gain == piece.gain_db and written.samples.size == piece.samples
    expect piece.at == reached
    reached = end_of(piece)
  }

  expect reached == report.samples
}

fn read_piece(piece: Join) -> Written {
  contents = read_file(piece.file) else panic("each listed piece has a file")
  json.try_decode<Written>(contents) else panic("each listed piece is finished")
}

pub fn expect_only_pieces_below(folder: Str, report: Report) {
  expect files_below(folder) == report.pieces.map(piece => piece.file).sorted()
}

pub fn expect_levels_of(rest: [Sample], readings: model.Readings, report: Report) {
  expect model.leveled_for(model.default_target, rest, readings) == model.Leveled {
    loudness: report.loudness,
    peak: report.peak,
    gain: report.gain_db,
    is_limited: report.limited_by_peak,
  }
}
