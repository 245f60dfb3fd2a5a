// Takes one job from its edits to its report.
import json { Json }
import ./chapters { Chapter }
import ./division
import ./helper { Helper }
import ./job { Job, Length, Mark, SampleRate }
import ./loudness { Decibels, Goal, Level, Measured, Measurement }
import ./pieces { Piece }
import ./pool { Policy }
import ./span { Span }
import ./timeline { Timeline }

pub data Settings {
  helper: Setting,
  workers: Length,
  time_limit: Duration,
  piece: Duration,
  shortest: Duration,
  overlap: Duration,
  goal: Goal,
}

// `loudness` and `peak` are as they were measured, before the gain.
pub data Report {
  sample_rate: SampleRate,
  samples: Size,
  loudness: Level?,
  peak: Level?,
  gain_db: Decibels,
  limited_by_peak: Bool,
  chapters: List<Chapter>,
  dropped_chapters: List<Mark>,
}

pub Report is Json { writes_null = true }

// What measuring and processing have in common.
data Plan { episode: Timeline, helper: Helper, policy: Policy, overlap: Size }

pub fn master(edits: Job, settings: Settings) -> Report {
  rate = edits.sample_rate
  episode = Timeline.of(edits)
  plan = Plan {
    episode,
    helper: Helper { program: settings.helper, time_limit: settings.time_limit, sample_rate: rate },
    policy: Policy {
      workers: settings.workers,
      shortest: to_samples(settings.shortest, rate),
      silences: division.silences_in(episode, edits),
    },
    overlap: to_samples(settings.overlap, rate),
  }

  spans = division.divide(episode.size, to_samples(settings.piece, rate), plan.policy.silences)
  measured = plan.measure_all(spans)
  adjustment = loudness.choose(measured, settings.goal)
  corrected = chapters.correct(edits.chapters, episode, rate)
  Report {
    sample_rate: rate,
    samples: episode.size,
    loudness: adjustment.overall.loudness,
    peak: adjustment.overall.peak,
    gain_db: adjustment.gain,
    limited_by_peak: adjustment.is_limited_by_peak,
    chapters: corrected.chapters,
    dropped_chapters: corrected.dropped,
  }
}

fn Plan.measure_all(self, spans: [Span]) -> List<Measured> {
  proved require span.make_up(spans, @episode.size)

  pool
    .complete(
      spans,
      @episode.size,
      @policy,
      kept => @helper.measure(Piece.of(@episode, kept, @overlap)),
    )
    .map(each => Measured { samples: each.span.size(), levels: each.outcome })
}

// Rounds up, so that only no time at all is no samples. No episode is longer than the largest Size,
// so that stands for any longer time.
fn to_samples(time: Duration, rate: SampleRate) -> Size {
  require time >= 0s

  Size(min((i128(time.micros()) * rate + 999_999) / 1_000_000, 1 << 56))
}
