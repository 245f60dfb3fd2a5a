import ./job { Job, Recording, Target }
import ./loudness { Overall }

const goal = Goal { loudness: -16, peak_limit: -1 }
const ad = Insert { at: 10, file: "ad.wav", samples: 10, level: :own }

// The recording has 20 samples, and the episode was measured in pieces of 10.
fn gains_for(inserts: [Insert], levels: [(Level?, Level?)]) -> Gains {
  recording = Recording { file: "take.wav", samples: 20 }
  measurements = List.filled_by(levels.size, i => Finished<Measurement> {
    span: Span { start: 10 * i, end: 10 * i + 10 },
    outcome: Measurement { blocks: [levels[i].0], peak: levels[i].1 },
  })

  choose(Timeline.of(Job { sample_rate: 1, recording, inserts }), measurements, goal)
}

test "the rest gets one gain from both sides of an insert, and the insert gets its own" {
  gains = gains_for([ad], [(-20, -10), (-12, -3), (-26, -15)])
  expect gains.rest == Adjustment {
    overall: Overall { loudness: -22.04, peak: -10 },
    gain: 6.04,
    is_limited_by_peak: false,
  }

  expect [0, 9, 10, 19, 20, 29].map(position => gains.at(position))
    == [6.04, 6.04, -4, -4, 6.04, 6.04]
}

test "an insert aims for its target, within the peak limit" {
  (target, gain): (Level, Decibels) = each((-20.5, -8.5), (-5, 2))
  insert = Insert { ..ad, target: Target { loudness: target } }
  gains = gains_for([insert], [(-20, -10), (-12, -3), (-20, -10)])
  expect gains.at(10) == gain and gains.inserts[0].limited_by_peak == (gain == 2)
  expect gains.rest.gain == 4
}

test "two inserts that are alike in every way are still leveled apart" {
  gains = gains_for([ad, ad], [(-20, -10), (-12, -3), (-30, -20), (-20, -10)])
  expect gains.inserts.map(insert => insert.gain_db) == [-4, 14]
}

test "an insert that's kept is measured, and is only turned down to the limit" {
  (peak, gain): (Level, Decibels) = each((-1.06, 0), (0.5, -1.5))
  gains = gains_for([Insert { ..ad, level: :keep }], [(-25.96, -12), (-10, peak), (-25.96, -12)])
  expect gains.rest.gain == 9.96
  expect gains.inserts == [
    LeveledInsert {
      file: "ad.wav",
      at: 10,
      samples: 10,
      level: :keep,
      loudness: -10,
      peak,
      gain_db: gain,
      limited_by_peak: gain != 0,
    },
  ]
}

test "whatever the others measure, a gain stays the same" (other: (Level?, Level?)) {
  expect gains_for([ad], [(-20, -10), other, (-20, -10)]).rest.gain == 4
  expect gains_for([ad, ad], [other, (-12, -3), other, other]).at(10) == -4
}
