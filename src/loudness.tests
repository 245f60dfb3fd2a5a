const goal = Goal { loudness: -16, peak_limit: -1 }

fn piece(samples: Length, loudness: Level?, peak: Level?) -> Measured {
  Measured { samples, levels: Measurement { loudness, peak } }
}

test "the gain brings the episode to the target, from below or above" {
  expect choose([piece(10, -23, -9)], goal) == Adjustment {
    overall: Measurement { loudness: -23, peak: -9 },
    gain: 7,
    is_limited_by_peak: false,
  }

  expect choose([piece(10, -10.5, 0)], goal).gain == -5.5
}

test "one short loud peak holds the whole episode back" {
  adjustment = choose([piece(1000, -23, -12), piece(1, -23, -3.25), piece(5, -23, -20)], goal)
  expect adjustment.gain == 2.25 and adjustment.is_limited_by_peak
}

test "a peak that's already past the limit is turned down, even in a piece with no loudness" {
  expect choose([piece(10, -30, -20), piece(1, none, 2)], goal).gain == -3
  expect choose([piece(1, none, 2)], goal).gain == -3
}

test "silence isn't turned up, and doesn't count toward the loudness" {
  expect choose([piece(10, none, none), piece(10, none, -80)], goal).gain == 0
  expect choose([piece(1000, none, none), piece(10, -20, -10)], goal).gain == 4
}

test "loudness is averaged by power and by length" {
  // 10 log10((0.01 + 0.001) / 2), and 10 log10((0.01 + 9 * 0.001) / 10)
  expect overall_loudness([piece(5, -20, 0), piece(5, -30, 0)]) == -22.6
  expect overall_loudness([piece(1, -20, 0), piece(9, -30, 0)]) == -27.21
}

test "the overall loudness is between the quietest piece's and the loudest's" (
  pieces: List<Measured>,
) {
  levels = pieces.filter_map(each => each.levels.loudness)
  overall = overall_loudness(pieces)
  expect (overall is none) == levels.is_empty()
  if overall is some(level) {
    expect levels.any(each => each <= level) and levels.any(each => each >= level)
  }
}

test "the ends of the range can be averaged" {
  level: Level = each(-1000, 1000)
  expect overall_loudness([piece(1 << 56, level, level), piece(1, level, level)]) == level
}
