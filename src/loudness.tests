import ./model

const goal = Goal { loudness: -16, peak_limit: -1 }

fn piece(samples: Length, loudness: Level?, peak: Level?) -> Measured {
  Measured { samples, levels: Measurement { blocks: [loudness], peak } }
}

fn piece_of(samples: Length, blocks: [Level?]) -> Measured {
  Measured { samples, levels: Measurement { blocks, peak: 0 } }
}

test "the gain brings the episode to the target, from below or above" {
  expect choose([piece(10, -23, -9)], goal) == Adjustment {
    overall: Overall { loudness: -23, peak: -9 },
    gain: 7,
    is_limited_by_peak: false,
  }

  expect choose([piece(10, -10.5, 0)], goal).gain == -5.5
}

test "one short loud peak holds the whole episode back" {
  adjustment = choose([piece(1000, -23, -12), piece(1, -23, -3.25), piece(5, -23, -20)], goal)
  expect adjustment.gain == 2.25 and adjustment.is_limited_by_peak
}

test "a peak that's already past the limit is turned down, even in a piece with no loudness" {
  expect choose([piece(10, -30, -20), piece(1, none, 2)], goal).gain == -3
  expect choose([piece(1, none, 2)], goal).gain == -3
}

test "silence isn't turned up, and doesn't count toward the loudness" {
  expect choose([piece(10, none, none), piece(10, none, -80)], goal).gain == 0
  expect choose([piece(1000, none, none), piece(10, -20, -10)], goal).gain == 4
}

test "with no loudness to aim for, only a peak past the limit changes the gain" {
  (peak, gain, is_limited_by_peak): (Level, Decibels, Bool) =
    each((-1.01, 0, false), (-1, 0, false), (-0.99, -0.01, true))
  expect choose([piece(10, -30, peak)], Goal { ..goal, loudness: none })
    == Adjustment { overall: Overall { loudness: -30, peak }, gain, is_limited_by_peak }
}

test "loudness is averaged by power and by length" {
  // 10 log10((0.01 + 0.001) / 2), and 10 log10((0.01 + 9 * 0.001) / 10)
  expect overall_loudness([piece(5, -20, 0), piece(5, -30, 0)]) == -22.6
  expect overall_loudness([piece(1, -20, 0), piece(9, -30, 0)]) == -27.21
}

test "a peak holds the gain back, even in a piece that either gate leaves out" {
  pause: Level = each(-58, -75)
  adjustment = choose([piece(10, -20, -10), piece(10, pause, -2)], goal)
  expect adjustment.overall.loudness == -20 and adjustment.gain == 1
}

test "each gate leaves out a block that's at it, and keeps one that's just above" {
  expect overall_loudness([piece_of(2, [-65, -70])]) == -65
  expect overall_loudness([piece_of(2, [-65, -69.99])]) == -66.81

  // The first average is -30.00 both times.
  expect overall_loudness([piece(1, -20, 0), piece(10, -40, 0)]) == -20
  expect overall_loudness([piece(1, -20, 0), piece(10, -39.99, 0)]) == -30
}

test "the overall loudness is between the quietest audible block's and the loudest's" (
  pieces: List<Measured>,
) {
  levels = pieces
    .flat_map(each => each.levels.blocks.filter_map(block => block))
    .filter(level => level > -70)
  overall = overall_loudness(pieces)
  expect (overall is none) == levels.is_empty()
  if overall is some(level) {
    expect levels.any(each => each <= level) and levels.any(each => each >= level)
  }
}

test "the ends of the range can be averaged" {
  level: Level = each(-69.99, 1000)
  expect overall_loudness([piece(1 << 56, level, level), piece(1, level, level)]) == level
  expect overall_loudness([piece(1 << 56, -1000, -1000), piece(1, level, level)]) == level
}

type Block = Level where -80 <= it <= -5
type Blocks = List<Block?> where 1 <= it.size <= 4

test "blocks of any length are weighted as the model's meter weights them" (
  drawn: List<(model.Extent, Blocks)>,
) {
  // Each block is a whole number of twelfths of a sample.
  var pieces = List<Measured>(), twelfths = List<Int?>()
  for (samples, blocks) in drawn {
    pieces.push(piece_of(samples, blocks.map(block => block.map(level => Level(level)))))
    for block in blocks {
      twelfths.grow_by(12 * samples / blocks.size, block.map(level => level.units))
    }
  }

  expect overall_loudness(pieces).map(level => level.units) == model.meter(twelfths)
}

test "equally long blocks give the same gain, wherever the seams are" (
  drawn: List<(Block?, Block?, Block?, Bool)>,
  samples: model.Extent,
) {
  // Every three blocks have `samples`, so a block needn't be a whole number of them.
  var blocks = List<Level?>(), pieces = List<Measured>(), start = 0
  for i, (first, second, third, is_seam) in drawn {
    for block in [first, second, third] { blocks.push(block.map(level => Level(level))) }
    if is_seam or i == drawn.size - 1 {
      pieces.push(piece_of((blocks.size - start) / 3 * samples, blocks[start..]))
      start = blocks.size
    }
  }

  if drawn.is_empty() { return }
  expect choose(pieces, goal) == choose([piece_of(drawn.size * samples, blocks)], goal)
}
