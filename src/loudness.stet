// Chooses one volume adjustment from the measurements of the pieces that are to share it.
import ./job { Length }

pub type Decibels = Decimal(2)

// A loudness or a peak, relative to full scale. The range holds any audio of 32-bit floats.
pub type Level = Decibels where -1000 <= it <= 1000

// The blocks share a piece's length equally. Each is a loudness, or none for silence. A piece has
// no peak if every sample is zero.
pub data Measurement { blocks: List<Level?>, peak: Level? } where not blocks.is_empty()

pub data Measured { samples: Length, levels: Measurement }

// With no loudness to aim for, the audio is only changed to bring a peak down to the limit.
pub data Goal { loudness: Level?, peak_limit: Level }

// The levels of all the pieces together, before the adjustment.
pub data Overall { loudness: Level?, peak: Level? }

pub data Adjustment { overall: Overall, gain: Decibels, is_limited_by_peak: Bool }

// A meter leaves out the blocks that are at or below the first of these, in LUFS, and then those
// that are at least the second below the average of the rest, in dB.
const absolute_gate: Decibels = -70
const relative_gate: Decibels = 10

pub spec fn keeps_peaks_within(gain: Decibels, pieces: [Measured], peak_limit: Level) -> Bool {
  every piece in pieces {
    if piece.levels.peak is some(peak) { peak + gain <= peak_limit }
  }
}

spec fn has_block_above(pieces: [Measured], gate: Decibels) -> Bool {
  any piece in pieces {
    any block in piece.levels.blocks { block is some(level) and level > gate }
  }
}

pub fn choose(pieces: [Measured], goal: Goal) -> Adjustment {
  // No measured peak ends up past the limit.
  claim keeps_peaks_within(result.gain, pieces, goal.peak_limit)

  // The audio is never made louder than was asked, and is only quieter if a peak is at the limit.
  claim if result.overall.loudness is some(loudness) and goal.loudness is some(target) {
    loudness + result.gain == target
      or (loudness + result.gain < target
        and pieces.any(
          piece => piece.levels.peak is some(peak) and peak + result.gain == goal.peak_limit
        ))
  }

  // It has a loudness if, and only if, some block is above -70 LUFS.
  claim (result.overall.loudness is not none) == has_block_above(pieces, -70)

  // What's kept, or is too quiet to measure, is never turned up, and is only turned down for a
  // peak.
  claim if result.overall.loudness is none or goal.loudness is none {
    if result.is_limited_by_peak { result.gain < 0 } else { result.gain == 0 }
  }

  // The peak that's reported is the highest one, and if it limited the gain, it's now at the limit.
  claim every piece in pieces {
    if piece.levels.peak is some(peak) { result.overall.peak is some(highest) and peak <= highest }
  }

  claim result.overall.peak is none or pieces.any(piece => piece.levels.peak == result.overall.peak)
  claim if result.is_limited_by_peak {
    result.overall.peak is some(peak) and peak + result.gain == goal.peak_limit
  }

  // The user is told if, and only if, it falls short of the target.
  claim if result.overall.loudness is some(loudness) and goal.loudness is some(target) {
    result.is_limited_by_peak == (loudness + result.gain != target)
  }

  overall = Overall { loudness: overall_loudness(pieces), peak: highest_peak(pieces) }
  wanted: Decibels = match (goal.loudness, overall.loudness) {
    (some(target), some(loudness)) => target - loudness
    else => 0
  }

  if overall.peak is some(peak) and peak + wanted > goal.peak_limit {
    return Adjustment { overall, gain: goal.peak_limit - peak, is_limited_by_peak: true }
  }

  Adjustment { overall, gain: wanted, is_limited_by_peak: false }
}

fn highest_peak(pieces: [Measured]) -> Level? {
  pieces.filter_map(piece => piece.levels.peak).max()
}

fn overall_loudness(pieces: [Measured]) -> Level? {
  audible = try average_above(pieces, absolute_gate)
  average_above(pieces, max(absolute_gate, audible - relative_gate))
    else panic("the loudest block isn't below the average")
}

// Averages the power, and not the decibels, of the blocks above `gate`, weighting each by its
// length. They're added one at a time, with no subtotal for a piece, so that the division into
// pieces can't change how the sums are rounded.
fn average_above(pieces: [Measured], gate: Decibels) -> Level? {
  claim (result is not none) == has_block_above(pieces, gate)

  var energy = 0.0, samples = 0.0, has_any = false
  for piece in pieces {
    length = F64(piece.samples) / F64(piece.levels.blocks.size)
    for block in piece.levels.blocks {
      if block is some(level) and level > gate {
        energy += length * F64(10).pow(F64(level) / 10.0)
        samples += length
        has_any = true
      }
    }
  }

  if not has_any { return none }
  to_level(10.0 * (energy / samples).log10(), :half_even)
    else panic("an average of levels is a level")
}

// Returns none if the number is out of range.
pub fn to_level(decibels: F64, rounding: Round) -> Level? {
  Level.of(try Decibels.from_float(decibels, rounding))
}
