// Chooses a gain for each insert that's apart, and one for all of the rest.
import json { Json }
import ./job { Insert, Leveling }
import ./loudness { Adjustment, Decibels, Goal, Level, Measured, Measurement }
import ./pool { Finished }
import ./span { Span }
import ./timeline { Apart, Timeline }

// What the report says of an insert that's apart. `at` counts samples of the episode.
pub data LeveledInsert {
  file: Text,
  at: Size,
  samples: Size,
  level: Leveling,
  loudness: Level?,
  peak: Level?,
  gain_db: Decibels,
  limited_by_peak: Bool,
}

pub LeveledInsert is Json { writes_null = true }

pub fn LeveledInsert.end(self) -> Int { @at + @samples }

pub type Gains { pub readonly rest: Adjustment, pub readonly inserts: List<LeveledInsert> }
  claim every j in 0..@inserts.size {
    every i in 0..j { @inserts[i].end() <= @inserts[j].at }
  }

// Whether `gain` is that of the insert that's apart at `position`, or else that of the rest.
pub spec fn Gains.gives(self, position: Int, gain: Decibels) -> Bool {
  (every insert in @inserts {
    if insert.at <= position < insert.end() { gain == insert.gain_db }
  }) and (gain == @rest.gain or any insert in @inserts { insert.at <= position < insert.end() })
}

pub fn Gains.at(self, position: Size) -> Decibels {
  claim @gives(position, result)

  next = @inserts.partition_point(insert => insert.end() <= position)
  if @inserts.get(next) is some(insert) and insert.at <= position {
    insert.gain_db
  } else {
    @rest.gain
  }
}

// Each piece's blocks share its own length.
spec fn levels_of(measurements: [Finished<Measurement>]) -> [Measured] {
  measurements.map(each => Measured {
    samples: each.span.end - each.span.start,
    levels: each.outcome,
  })
}

spec fn levels_in(measurements: [Finished<Measurement>], apart: Apart) -> [Measured] {
  levels_of(measurements.filter(each => apart.span.has(each.span.start)))
}

spec fn levels_of_rest(measurements: [Finished<Measurement>], episode: Timeline) -> [Measured] {
  levels_of(
    measurements.filter(each => not episode.apart.any(apart => apart.span.has(each.span.start)))
  )
}

spec fn goal_of(insert: Insert, goal: Goal) -> Goal {
  if insert.level is :keep { return Goal { ..goal, loudness: none } }
  if insert.target is some(target) { Goal { ..goal, loudness: target.loudness } } else { goal }
}

spec fn LeveledInsert.describes(self, apart: Apart, adjustment: Adjustment) -> Bool {
  @file == apart.insert.file
    and @at == apart.span.start
    and @end() == apart.span.end
    and @level == apart.insert.level
    and @loudness == adjustment.overall.loudness
    and @peak == adjustment.overall.peak
    and @gain_db == adjustment.gain
    and @limited_by_peak == adjustment.is_limited_by_peak
}

// Whether `gain` keeps the limit for every peak of all that's leveled with `position`.
pub spec fn is_safe_at(
  gain: Decibels,
  position: Int,
  episode: Timeline,
  measurements: [Finished<Measurement>],
  peak_limit: Level,
) -> Bool {
  every each in measurements {
    if episode.levels_together(each.span.start, position) and each.outcome.peak is some(peak) {
      peak + gain <= peak_limit
    }
  }
}

pub fn choose(episode: Timeline, measurements: [Finished<Measurement>], goal: Goal) -> Gains {
  // The rest is leveled from all of its own pieces, and from no others.
  claim result.rest == loudness.choose(levels_of_rest(measurements, episode), goal)

  // So is each insert that's apart.
  claim result.inserts.size == episode.apart.size and every i, apart in episode.apart {
    pieces = levels_in(measurements, apart)
    result.inserts[i].describes(apart, loudness.choose(pieces, goal_of(apart.insert, goal)))
  }

  claim every position: Size {
    every gain: Decibels {
      if result.gives(position, gain) {
        is_safe_at(gain, position, episode, measurements, goal.peak_limit)
      }
    }
  }

  (rest, by_insert) = group(episode, measurements)
  chosen = Gains {
    rest: loudness.choose(rest, goal),
    inserts: List.filled_by(by_insert.size, i => level_apart(episode.apart[i], by_insert[i], goal)),
  }

  // Each piece is in one of the groups, and each group's gain is safe for its own peaks.
  prove every each in measurements {
    if each.outcome.peak is some(peak) {
      (every i, apart in episode.apart {
        if apart.span.has(each.span.start) { peak + chosen.inserts[i].gain_db <= goal.peak_limit }
      })
        and (episode.apart.any(apart => apart.span.has(each.span.start))
          or peak + chosen.rest.gain <= goal.peak_limit)
    }
  }

  chosen
}

// Returns the pieces of the rest, and those of each insert that's apart.
fn group(
  episode: Timeline,
  measurements: [Finished<Measurement>],
) -> (List<Measured>, List<List<Measured>>) {
  claim result.0 == levels_of_rest(measurements, episode)
  claim result.1.size == episode.apart.size
    and every i, apart in episode.apart { result.1[i] == levels_in(measurements, apart) }

  var rest = List<Measured>(), by_insert = List.filled(episode.apart.size, List<Measured>())
  for at, each in measurements {
    invariant rest == levels_of_rest(measurements[..at], episode)
    invariant by_insert.size == episode.apart.size
      and every i, apart in episode.apart { by_insert[i] == levels_in(measurements[..at], apart) }

    piece = Measured { samples: each.span.size(), levels: each.outcome }
    if episode.find_apart(each.span.start) is some(i) {
      by_insert[i].push(piece)
    } else {
      rest.push(piece)
    }
  }

  (rest, by_insert)
}

fn level_apart(apart: Apart, pieces: [Measured], goal: Goal) -> LeveledInsert {
  insert = apart.insert
  target = if insert.level is :keep { none } else { insert.target?.loudness else goal.loudness }
  adjustment = loudness.choose(pieces, Goal { ..goal, loudness: target })
  LeveledInsert {
    file: insert.file,
    at: apart.span.start,
    samples: apart.span.size(),
    level: insert.level,
    loudness: adjustment.overall.loudness,
    peak: adjustment.overall.peak,
    gain_db: adjustment.gain,
    limited_by_peak: adjustment.is_limited_by_peak,
  }
}
