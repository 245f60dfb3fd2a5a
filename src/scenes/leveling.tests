// How a run gets its loudness and its gain from the measurements.
import json
import server/scenarios { CommandResult, write_file }
import ../job { Job, Recording }
import ../loudness { Decibels, Level }
import ../main { with_tool }
import ../model
import ./support {
  expect_levels_of, expect_orders, expect_plays, failure, master_with, report_of, sample_episode,
}

// Masters a recording in pieces of 100 samples, whose measurements are given.
fn master_measured_as(samples: Int, answers: [Str], options: Str = "") -> CommandResult {
  recording = Recording { file: "take.wav", samples }
  write_file("job.json", json.encode(Job { sample_rate: 10, recording }))
  members = List.filled_by(answers.size, i => "\"{100 * i}\":{answers[i]}")
  write_file("answers.json", "\{{members.join(",")}}")
  master_with("--helper scripted --piece 10s {options}")
}

fn expect_leveled(result: CommandResult, level: Level?, gain: Decibels) {
  report = report_of(result)
  expect report.loudness == level and report.gain_db == gain
  expect_plays(report, model.samples_of("take.wav", 0, report.samples))
}

test "the options choose the target and the limit" with scenarios {
  with_tool(() => {
    expect report_of(master_with("--helper good --loudness -23.5")).gain_db == -3.5
    expect report_of(master_with("--helper good --peak-limit -2.25")).gain_db == 0.75
  })
}

test "the overall loudness doesn't depend on how the episode is divided" with scenarios {
  division = each("--piece 1h", "--piece 40s", "--piece 7s", "--timeout 25s")
  with_tool(() => {
    // 10 log10((5 * 0.1 + 80 * 0.001) / 85)
    report = report_of(master_with("--helper averaging --loudness -20 {division}"))
    expect report.loudness == -21.66 and report.peak == -3
    expect report.gain_db == 1.66 and not report.limited_by_peak
  })
}

test "room tone doesn't make the talk too loud" with scenarios {
  talk = `{"loudness":-20,"peak":-10}`
  room_tone = `{"loudness":-58,"peak":-45}`
  with_tool(() => expect_leveled(master_measured_as(200, [talk, room_tone]), -20, 4))
}

test "a loud moment in a long pause only counts for its own length" with scenarios {
  talk = `{"loudness":-28,"peak":-15,"blocks":[-28,-28,-28,-28]}`
  pause = `{"loudness":-18,"peak":-10,"blocks":[-18,-58,-58,null]}`
  with_tool(() => expect_leveled(master_measured_as(200, [talk, pause]), -23.53, 7.53))
}

test "a null block has its share of a piece, and a piece with no blocks is one" with scenarios {
  whole = `{"loudness":-20,"peak":-10,"blocks":[]}`
  half_silent = `{"loudness":-26,"peak":-12,"blocks":[-26,null]}`
  with_tool(() => expect_leveled(master_measured_as(240, [whole, half_silent]), -21.6, 5.6))
}

test "a block that's just 10 dB below the rounded average is left out" with scenarios {
  answer = `{"loudness":-30,"peak":-16,"blocks":[-40,-40,-40,-40,-40,-40,-40,-40,-40,-40,-20]}`
  with_tool(() => expect_leveled(master_measured_as(110, [answer]), -20, 4))
}

test "an episode with nothing above -70 has no loudness" with scenarios {
  whole = `{"loudness":-70,"peak":-55}`
  in_blocks = `{"loudness":-65,"peak":-50,"blocks":[-70.004,-90]}`
  with_tool(() => expect_leveled(master_measured_as(200, [whole, in_blocks]), none, 0))
}

test "a peak in a pause is rounded up, and holds the gain back" with scenarios {
  talk = `{"loudness":-20,"peak":-10}`
  pause = `{"loudness":-75,"peak":-6.309}`
  options = "--overlap 250ms --loudness=-14 --peak-limit=-2"
  with_tool(() => {
    report = report_of(master_measured_as(200, [talk, pause], options))
    expect report.loudness == -20 and report.peak == -6.3 and report.limited_by_peak
    expect_orders(report, "0-100:0,3@4.30;100-200:3,0@4.30;")
  })
}

test "a block that has a level needs a peak" with scenarios {
  with_tool(() => {
    answer = `{"loudness":null,"peak":null,"blocks":[null,-20]}`
    expect master_measured_as(100, [answer]) == failure(
      1,
      "couldn't measure samples 0 to 100 of the episode: "
        + "the answer has a block with a level, but its peak is null",
    )
  })
}

test "the same blocks give the model's gain, however they're divided and whatever times out" (
  readings: model.Readings,
) with scenarios {
  with_tool(() => {
    write_file("readings.json", json.encode(readings))
    for division in ["--piece 1h", "--piece 7s --overlap 3s", "--timeout 40s"] {
      report = report_of(master_with("--helper block_meter {division}"))
      expect_levels_of(sample_episode(), readings, report)
    }
  })
}
