import exec { FakeExec, FakeStreams, Script, Scripts }
import ./job { Insert }
import ./timeline { Clip }

with Exec, Scripts = FakeExec.new(), Net = FakeStreams.new()

fn leveler() -> Helper {
  Helper { program: "leveler", time_limit: 1m, sample_rate: 8000 }
}

fn piece() -> Piece {
  Piece {
    kept: Span { start: 10, end: 20 },
    clips: [
      Clip { source: :recording("take.wav"), span: Span { start: 58, end: 70 } },
      Clip {
        source: :insert(Insert { at: 70, file: "ad.wav", samples: 9 }),
        span: Span { start: 0, end: 1 },
      },
    ],
    samples: 13,
    trim_start: 2,
    trim_end: 1,
  }
}

const piece_as_json = `{"sample_rate":8000,"clips":[{"file":"take.wav","start":58,"end":70},`
  + `{"file":"ad.wav","start":0,"end":1}],"samples":13,"trim_start":2,"trim_end":1`

fn answer_with(answer: Str) {
  Exec.register("leveler", Script { steps: [:read_to_end, :stdout(answer)] })
}

fn why_measuring_fails() -> Text {
  _ = leveler().measure(piece()) catch e { return e.reason }
  "it doesn't"
}

test "a piece is measured, and its peak is rounded up" {
  answer_with(`{"loudness":-19.236,"peak":-3.309,"range":4}`)
  expect leveler().measure(piece()) == :done(Measurement { blocks: [-19.24], peak: -3.3 })
  expect Exec.calls == [["leveler", "measure"]] and Exec.stdin_of(0) == piece_as_json + "}\n"
}

test "null means silence" {
  answer_with(`{"loudness":null,"peak":null}`)
  expect leveler().measure(piece()) == :done(Measurement { blocks: [none], peak: none })
  answer_with(`{"loudness":null,"peak":-80}`)
  expect leveler().measure(piece()) == :done(Measurement { blocks: [none], peak: -80 })
}

test "blocks are rounded as a loudness is, and are used in its place" {
  average = each("-5", "null")
  answer_with(
    `{"peak":-3,"blocks":[-19.236,null,-20.125,-1000.004,1000],"loudness":` + "{average}}"
  )
  expect leveler().measure(piece())
    == :done(Measurement { blocks: [-19.24, none, -20.12, -1000, 1000], peak: -3 })
}

test "blocks that are all null are silence, whatever the loudness, and need no peak" {
  answer_with(`{"loudness":-20,"peak":-3,"blocks":[null]}`)
  expect leveler().measure(piece()) == :done(Measurement { blocks: [none], peak: -3 })
  answer_with(`{"loudness":null,"peak":null,"blocks":[null,null]}`)
  expect leveler().measure(piece()) == :done(Measurement { blocks: [none, none], peak: none })
}

test "a piece without blocks is one block, at its loudness" {
  blocks = each("", `,"blocks":null`, `,"blocks":[]`)
  answer_with(`{"loudness":-20,"peak":-3` + "{blocks}}")
  expect leveler().measure(piece()) == :done(Measurement { blocks: [-20], peak: -3 })
}

test "a measurement that can't be trusted is refused" {
  (answer, reason) = each(
    ("", "can't be read"),
    (`{"loudness":-20,"peak":-1,"peak":-9}`, "can't be read"),
    (`{"loudness":-20,"peak":"-1"}`, "can't be read"),
    (`{}`, "needs both"),
    (`{"loudness":-20}`, "needs both"),
    (`{"loudness":-20,"peak":null}`, "its peak is null"),
    (`{"loudness":-20,"peak":1e30}`, "isn't from -1000 to 1000"),
    (`{"loudness":-1001,"peak":0}`, "isn't from -1000 to 1000"),
    (`{"peak":0,"blocks":[-20]}`, "needs both"),
    (`{"loudness":-20,"blocks":[-20]}`, "needs both"),
    (`{"loudness":-20,"peak":null,"blocks":[null]}`, "its peak is null"),
    (`{"loudness":null,"peak":null,"blocks":[-90]}`, "its peak is null"),
    (`{"loudness":-1001,"peak":0,"blocks":[-20]}`, "isn't from -1000 to 1000"),
    (`{"loudness":-20,"peak":0,"blocks":[-20,-1000.01]}`, "isn't from -1000 to 1000"),
    (`{"loudness":-20,"peak":0,"blocks":[1e30]}`, "isn't from -1000 to 1000"),
    (`{"loudness":-20,"peak":0,"blocks":-20}`, "can't be read"),
    (`{"loudness":-20,"peak":0,"blocks":["-20"]}`, "can't be read"),
    (`{"loudness":-20,"peak":0,"blocks":[[-20]]}`, "can't be read"),
    (`{"loudness":-20,"peak":0,"blocks":[-20],"blocks":[]}`, "can't be read"),
  )
  answer_with(answer)
  expect why_measuring_fails().contains(reason)
}

test "a helper that fails isn't believed" {
  steps: List<exec.ScriptStep> = [:read_to_end, :stdout(`{"loudness":-20,"peak":-3}`)]
  Exec.register("leveler", Script { steps, code: 3 })
  expect why_measuring_fails() == "the helper exited with code 3"
  Exec.register("leveler", Script { runnable: false })
  expect why_measuring_fails() == `"leveler": it can't be run`
}

test "a piece is processed, and has to have the length that was ordered" {
  answer_with(`{"samples":13}`)
  expect leveler().process(piece(), -2.5, "out/a.wav") == :done(13)
  expect Exec.calls == [["leveler", "process"]]
  expect Exec.stdin_of(0) == piece_as_json + `,"gain_db":-2.50,"output":"out/a.wav"}` + "\n"

  answer_with(`{"samples":12}`)
  expect leveler().process(piece(), 0, "out/a.wav") fails Failed {
    reason: "the helper wrote 12 samples, and not 13",
    ..,
  }
}

test "an answer may have 1 MiB, and no more" {
  answer = `{"loudness":-20,"peak":-3}`
  answer_with(answer.pad_end(1_048_576))
  expect leveler().measure(piece()) == :done(Measurement { blocks: [-20], peak: -3 })
  answer_with(answer.pad_end(1_048_577))
  expect why_measuring_fails() == "the helper printed more than 1 MiB"
}

test "a helper that takes too long is told to stop, and killed a second later" {
  Exec.register("leveler", Script { steps: [:read_to_end, :sleep(1h)], ignores_signals: true })
  started = Clock.monotonic()
  expect leveler().measure(piece()) == :timed_out
  expect (Clock.monotonic() - started).seconds() == 61 and Exec.signals[0] == :term
  expect leveler().process(piece(), 0, "out/a.wav") == :timed_out
  expect Exec.signals.has(:kill)
}
