// Takes one job from its edits to its report.
import json { Json }
import ./chapters { Chapter }
import ./division
import ./gains { Gains, LeveledInsert }
import ./helper { Helper }
import ./job { Job, Length, Mark, SampleRate }
import ./joining { Join }
import ./loudness { Decibels, Goal, Level, Measurement }
import ./pieces { Piece }
import ./pool { Attempt, Finished, Policy }
import ./run_folders { RunFolders }
import ./span { Span }
import ./timeline { Timeline }

pub data Settings {
  helper: Setting,
  workers: Length,
  time_limit: Duration,
  piece: Duration,
  shortest: Duration,
  overlap: Duration,
  goal: Goal,
}

// The levels and the gain are those of the rest, without the inserts that are apart. `loudness` and
// `peak` are as they were measured, before the gain.
pub data Report {
  sample_rate: SampleRate,
  samples: Size,
  loudness: Level?,
  peak: Level?,
  gain_db: Decibels,
  limited_by_peak: Bool,
  leveled_inserts: List<LeveledInsert>,
  pieces: List<Join>,
  chapters: List<Chapter>,
  dropped_chapters: List<Mark>,
}

pub Report is Json { writes_null = true }

spec fn Report.shows(self, chosen: Gains) -> Bool {
  @gain_db == chosen.rest.gain
    and @limited_by_peak == chosen.rest.is_limited_by_peak
    and @loudness == chosen.rest.overall.loudness
    and @peak == chosen.rest.overall.peak
    and @leveled_inserts == chosen.inserts
}

// What measuring and processing have in common.
data Plan { episode: Timeline, helper: Helper, policy: Policy, overlap: Size }

// Leaves the processed pieces in the run's own folder.
//
// Its claims are in the order of the numbered rules in NOTES.md. Those for rules 6 and 7 are in
// main.stet, and rules 8 and 11 have none. The one for rule 12 is on `division.silences_in`.
pub fn master(edits: Job, settings: Settings, folders: RunFolders) -> Report {
  spec edited = Timeline.of(edits)

  // Rule 1: every kept sample plays once, in order. `Timeline.of` claims that of `edited`.
  //
  // The joining list describes pieces that the helper finished with the listed gains. Once they're
  // trimmed, they play `edited` sample for sample, each from the position that's listed.
  claim if succeeds {
    any Plan.process_all(_, _, _, _) returned processed {
      pieces.join_up(processed, edited)
        and joining.describes(result.pieces, processed, folders)
        and joining.is_seamless(result.pieces, edited.size)
        and every i, piece in processed { was_finished(piece, result.pieces[i].gain_db, folders) }
    }
  }

  // The report has the episode's length, and the job's sample rate.
  claim if succeeds {
    result.samples == edited.size and result.sample_rate == edits.sample_rate
  }

  // Rule 2: no measured peak is pushed past the limit.
  //
  // That holds for every peak that a helper reported, in every file that has any of that audio.
  claim if succeeds {
    every Helper.measure(_, piece) returned answer {
      if answer is :done(levels) and levels.peak is some(peak) {
        every join in result.pieces {
          if join.reaches(piece.kept) { peak + join.gain_db <= settings.goal.peak_limit }
        }
      }
    }
  }

  // Rule 3: a chapter mark moves to the next kept sample. `chapters.correct` claims that of
  // `moved`.
  claim if succeeds {
    moved = chapters.correct(edits.chapters, edited, edits.sample_rate)
    result.chapters == moved.chapters and result.dropped_chapters == moved.dropped
  }

  // Rule 4: the whole episode is measured first, and all of the rest gets one gain.
  //
  // Even in a run that fails, a piece is only processed once the measuring is over, and with a gain
  // that keeps rule 2 for all that it's leveled with.
  claim before Helper.process(_, piece, gain, _) {
    any Plan.measure_all(_, _) returned measurements {
      gains.is_safe_at(gain, piece.kept.start, edited, measurements, settings.goal.peak_limit)
    }
  }

  // The gains are chosen from all of the helpers' measurements, which cover the whole episode. Each
  // piece has the gain of the insert that's apart which it's in, or else that of the rest.
  claim if succeeds {
    any Plan.measure_all(_, _) returned measurements {
      chosen = gains.choose(edited, measurements, settings.goal)
      span.make_up(measurements.map(each => each.span), edited.size)
        and (every each in measurements { was_measured(each, edited) })
        and has_every_answer(measurements)
        and result.shows(chosen)
        and every join in result.pieces { chosen.gives(join.at, join.gain_db) }
    }
  }

  // The gains can't change partway through, since one call of `process_all` does all the
  // processing.
  claim never uses Helper.process except [Plan.process_all]
  claim Plan.process_all.calls.size <= 1

  // Rule 5: there's only a joining list if all of its pieces are finished, and in the run's folder.
  // That they're finished is the last part of rule 1's first claim.
  //
  // A helper is only ever told to write in the work folder, which rule 6 relies on too.
  claim before Helper.process(_, piece, _, file) { file == folders.work_path(piece.kept) }

  // A piece's file is only collected once the helper says that it's written.
  claim before RunFolders.collect(_, kept) {
    any Helper.process(_, piece, _, _) returned :done(_) { piece.kept == kept }
  }

  // A piece's file is only discarded if the helper timed out on it.
  claim before RunFolders.discard(_, kept) {
    any Helper.process(_, piece, _, _) returned :timed_out { piece.kept == kept }
  }

  // After the last piece was collected, the run's folder was still at its path, and every piece was
  // still a file there.
  claim before RunFolders.collect(_, _) { RunFolders.finish never called }
  claim if succeeds {
    RunFolders.finish(folders) returned _
      and any Plan.process_all(_, _, _, _) returned processed {
        every piece in processed { folders.still_had(piece.kept) }
      }
  }

  // Rule 9: an insert that's apart shares no piece, even one that then times out. `gains.choose`
  // claims that it shares no measurements.
  claim before Helper.measure(_, piece) { piece.is_unmixed(edited) }
  claim before Helper.process(_, piece, _, _) { piece.is_unmixed(edited) }

  // Rule 10: every listed file is in the run's folder. `run`, in main.stet, claims that this is the
  // folder that the user named.
  claim if succeeds {
    every join in result.pieces { folders.is_parent_of(join.file) }
  }

  rate = edits.sample_rate
  episode = Timeline.of(edits)
  plan = Plan {
    episode,
    helper: Helper { program: settings.helper, time_limit: settings.time_limit, sample_rate: rate },
    policy: Policy {
      workers: settings.workers,
      shortest: to_samples(settings.shortest, rate),
      silences: division.silences_in(episode, edits),
    },
    overlap: to_samples(settings.overlap, rate),
  }

  spans = division.divide(episode, to_samples(settings.piece, rate), plan.policy.silences)
  measurements = plan.measure_all(spans)
  chosen = gains.choose(episode, measurements, settings.goal)

  // A span that had to be subdivided for measuring would likely time out again, so it stays apart.
  processed = plan.process_all(measurements.map(each => each.span), chosen, folders)
  folders.finish(processed.map(piece => piece.kept))
  joins = joining.list(processed, chosen, folders)
  proof keeps_the_limit(episode, measurements, processed, joins, folders, settings.goal.peak_limit)
  corrected = chapters.correct(edits.chapters, episode, rate)
  Report {
    sample_rate: rate,
    samples: episode.size,
    loudness: chosen.rest.overall.loudness,
    peak: chosen.rest.overall.peak,
    gain_db: chosen.rest.gain,
    limited_by_peak: chosen.rest.is_limited_by_peak,
    leveled_inserts: chosen.inserts,
    pieces: joins,
    chapters: corrected.chapters,
    dropped_chapters: corrected.dropped,
  }
}

// A file only has audio that it's leveled with, so its gain is safe for all of that.
proof fn keeps_the_limit(
  episode: Timeline,
  measurements: [Finished<Measurement>],
  processed: [Piece],
  joins: [Join],
  folders: RunFolders,
  peak_limit: Level,
) {
  require every each in measurements { episode.is_unmixed(each.span) }
  require pieces.join_up(processed, episode), joining.describes(joins, processed, folders)
  require every join in joins {
    gains.is_safe_at(join.gain_db, join.at, episode, measurements, peak_limit)
  }

  claim every each in measurements {
    every join in joins {
      if join.reaches(each.span) and each.outcome.peak is some(peak) {
        peak + join.gain_db <= peak_limit
      }
    }
  }
}

fn Plan.measure_all(self, spans: [Span]) -> List<Finished<Measurement>> {
  proved require span.make_up(spans, @episode.size)
  claim if succeeds { span.make_up(result.map(each => each.span), @episode.size) }

  // A meter gets the same overlap to warm up on as the piece will be processed with.
  claim before Helper.measure(_, piece) { piece == @piece(piece.kept) }
  claim before Helper.measure(_, piece) { piece.is_unmixed(@episode) }

  // Each span has the levels that the helper gave for its audio, and no answer is left out.
  claim if succeeds {
    every each in result {
      was_measured(each, @episode) and @episode.is_unmixed(each.span)
    }
  }

  claim if succeeds { has_every_answer(result) }

  measurements = pool.complete(spans, @episode.size, @policy, kept => @helper.measure(@piece(kept)))
  prove every pool.try_span<Measurement>(kept, _) returned got {
    if got is :done(levels) {
      was_measured(Finished<Measurement> { span: kept, outcome: levels }, @episode)
        and @episode.is_unmixed(kept)
    }
  }

  prove every Helper.measure(_, piece) returned answer {
    if answer is :done(levels) {
      any pool.try_span<Measurement>(kept, _) returned :done(got) {
        kept == piece.kept and got == levels
      }
    }
  }

  measurements
}

spec fn was_measured(measurements: Finished<Measurement>, episode: Timeline) -> Bool {
  any Helper.measure(_, piece) returned :done(levels) {
    piece.plays(episode, measurements.span) and levels == measurements.outcome
  }
}

spec fn has_every_answer(measurements: [Finished<Measurement>]) -> Bool {
  every Helper.measure(_, piece) returned answer {
    if answer is :done(levels) {
      any each in measurements { each.span == piece.kept and each.outcome == levels }
    }
  }
}

fn Plan.process_all(self, spans: [Span], chosen: Gains, folders: RunFolders) -> List<Piece> {
  proved require span.make_up(spans, @episode.size)
  claim before Helper.process(_, piece, gain, _) {
    chosen.gives(piece.kept.start, gain) and piece.is_unmixed(@episode)
  }

  // Whichever spans time out, the very pieces that the helper finished play the episode, sample for
  // sample. The two halves are one claim, since the first alone names no calls, and then the prover
  // doesn't use what it knows of them.
  claim if succeeds {
    pieces.join_up(result, @episode)
      and every piece in result { was_finished(piece, chosen.at(piece.kept.start), folders) }
  }

  finished = pool.complete(
    spans,
    @episode.size,
    @policy,
    kept => @process(kept, chosen.at(kept.start), folders),
  )
  prove every pool.try_span<Piece>(kept, _) returned got {
    if got is :done(piece) {
      piece.plays(@episode, kept) and was_finished(piece, chosen.at(kept.start), folders)
    }
  }

  prove every each in finished {
    each.outcome.plays(@episode, each.span)
      and was_finished(each.outcome, chosen.at(each.span.start), folders)
  }

  prove pieces.play_their_spans(finished, @episode)
  pieces.to_join(@episode, finished)
}

// Whether the helper said that it wrote all of this piece with this gain, and its file was kept.
spec fn was_finished(piece: Piece, gain: Decibels, folders: RunFolders) -> Bool {
  was_written = any Helper.process(_, ordered, ordered_gain, file) returned :done(samples) {
    ordered == piece
      and ordered_gain == gain
      and file == folders.work_path(piece.kept)
      and samples == piece.samples
  }

  was_written and RunFolders.collect(folders, piece.kept) returned true
}

fn Plan.process(self, kept: Span, gain: Decibels, folders: RunFolders) -> Attempt<Piece> {
  claim if succeeds and result is :done(piece) {
    piece.plays(@episode, kept) and was_finished(piece, gain, folders)
  }

  piece = @piece(kept)
  if @helper.process(piece, gain, folders.work_path(kept)) is :timed_out {
    folders.discard(kept)
    return :timed_out
  }

  if not folders.collect(kept) {
    fail helper.Failed { task: :process, span: kept, reason: "the helper wrote no file" }
  }

  :done(piece)
}

fn Plan.piece(self, kept: Span) -> Piece { Piece.of(@episode, kept, @overlap) }

// Rounds up, so that only no time at all is no samples. No episode is longer than the largest Size,
// so that stands for any longer time.
fn to_samples(time: Duration, rate: SampleRate) -> Size {
  require time >= 0s

  Size(min((i128(time.micros()) * rate + 999_999) / 1_000_000, 1 << 56))
}
