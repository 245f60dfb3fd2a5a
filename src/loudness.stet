// Chooses the one volume adjustment from the pieces' measurements.
import ./job { Length }

pub type Decibels = Decimal(2)

// A loudness or a peak, relative to full scale. The range holds any audio of 32-bit floats.
pub type Level = Decibels where -1000 <= it <= 1000

// A piece has no loudness if it's too quiet to measure, and no peak if every sample is zero.
pub data Measurement { loudness: Level?, peak: Level? }

pub data Measured { samples: Length, levels: Measurement }

pub data Goal { loudness: Level, peak_limit: Level }

// `overall` describes the episode before the adjustment.
pub data Adjustment { overall: Measurement, gain: Decibels, is_limited_by_peak: Bool }

pub spec fn is_safe(gain: Decibels, pieces: [Measured], peak_limit: Level) -> Bool {
  every piece in pieces {
    if piece.levels.peak is some(peak) { peak + gain <= peak_limit }
  }
}

pub fn choose(pieces: [Measured], goal: Goal) -> Adjustment {
  // No measured peak ends up past the limit.
  claim is_safe(result.gain, pieces, goal.peak_limit)

  // The episode is never made louder than was asked, and is only quieter if a peak is at the limit.
  claim if result.overall.loudness is some(loudness) {
    loudness + result.gain == goal.loudness
      or (loudness + result.gain < goal.loudness
        and pieces.any(
          piece => piece.levels.peak is some(peak) and peak + result.gain == goal.peak_limit
        ))
  }

  // An episode that's too quiet to measure is never turned up, and is only turned down for a peak.
  claim if result.overall.loudness is none {
    result.gain == 0 or (result.gain < 0 and result.is_limited_by_peak)
  }

  // The peak that's reported is the highest one, and if it limited the gain, it's now at the limit.
  claim every piece in pieces {
    if piece.levels.peak is some(peak) { result.overall.peak is some(highest) and peak <= highest }
  }

  claim result.overall.peak is none or pieces.any(piece => piece.levels.peak == result.overall.peak)
  claim if result.is_limited_by_peak {
    result.overall.peak is some(peak) and peak + result.gain == goal.peak_limit
  }

  // The user is told if, and only if, the episode falls short of the target.
  claim if result.overall.loudness is some(loudness) {
    result.is_limited_by_peak == (loudness + result.gain != goal.loudness)
  }

  overall = Measurement { loudness: overall_loudness(pieces), peak: highest_peak(pieces) }
  wanted: Decibels = if overall.loudness is some(loudness) { goal.loudness - loudness } else { 0 }
  if overall.peak is some(peak) and peak + wanted > goal.peak_limit {
    return Adjustment { overall, gain: goal.peak_limit - peak, is_limited_by_peak: true }
  }

  Adjustment { overall, gain: wanted, is_limited_by_peak: false }
}

fn highest_peak(pieces: [Measured]) -> Level? {
  pieces.filter_map(piece => piece.levels.peak).max()
}

// Averages the pieces' power, and not their decibels, weighting each by its length. Those with no
// loudness are left out, as a loudness meter leaves out silence.
fn overall_loudness(pieces: [Measured]) -> Level? {
  var energy = 0.0, samples = 0.0
  for piece in pieces {
    loudness = piece.levels.loudness else continue
    energy += F64(piece.samples) * F64(10).pow(F64(loudness) / 10.0)
    samples += F64(piece.samples)
  }

  if samples == 0.0 { return none }
  to_level(10.0 * (energy / samples).log10(), :half_even)
    else panic("an average of levels is a level")
}

// Returns none if the number is out of range.
pub fn to_level(decibels: F64, rounding: Round) -> Level? {
  Level.of(try Decibels.from_float(decibels, rounding))
}
