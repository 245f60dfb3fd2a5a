// Gives each span of the episode an overlap with its neighbors, and accounts for trimming it off.
import ./pool { Finished }
import ./span { Span }
import ./timeline { Clip, Sample, Timeline }

// What a helper works on. The clips play all `samples` of it: first `trim_start` samples of
// overlap, then the span of the episode that's `kept`, and then `trim_end` more samples of overlap.
pub data Piece { kept: Span, clips: List<Clip>, samples: Size, trim_start: Size, trim_end: Size }

pub spec fn Piece.trimmed(self) -> [Sample] {
  all = timeline.samples_of(@clips)
  if @trim_start + @trim_end <= all.size { all[@trim_start..all.size - @trim_end] } else { [] }
}

// Whether it has any of that part of the episode, even in an overlap.
pub spec fn Piece.reaches(self, part: Span) -> Bool {
  @kept.start - @trim_start < part.end and part.start < @kept.end + @trim_end
}

// Whether any insert that's apart, and that it has some of, is all that it has.
pub spec fn Piece.is_unmixed(self, episode: Timeline) -> Bool {
  every each in episode.apart {
    if @reaches(each.span) {
      each.span.start <= @kept.start - @trim_start and @kept.end + @trim_end <= each.span.end
    }
  }
}

// Whether it's as long as it says, and has just that part of the episode between its trims, and in
// its overlaps what's next to that in the same stretch.
pub spec fn Piece.plays(self, episode: Timeline, part: Span) -> Bool {
  opaque
  @kept == part
    and @is_unmixed(episode)
    and @samples == timeline.samples_of(@clips).size
    and @samples == @trim_start + (part.end - part.start) + @trim_end
    and @trim_start <= part.start
    and part.end + @trim_end <= episode.samples().size == episode.size
    and timeline.samples_of(@clips)
      == episode.samples()[part.start - @trim_start..part.end + @trim_end]
    and @trimmed() == episode.samples()[part.start..part.end]
}

pub fn Piece.of(episode: Timeline, kept: Span, overlap: Size) -> Piece {
  require kept.end <= episode.size and kept.end <= episode.stretch_at(kept.start).end
  claim result.kept == kept and result.plays(episode, kept)

  // There's a full overlap on each side, unless the stretch ends sooner.
  claim result.trim_start == overlap
    or (result.trim_start < overlap and episode.is_border(kept.start - result.trim_start))
  claim result.trim_end == overlap
    or (result.trim_end < overlap and episode.is_border(kept.end + result.trim_end))

  stretch = episode.stretch_at(kept.start)
  trim_start = min(overlap, kept.start - stretch.start)
  trim_end = min(overlap, stretch.end - kept.end)
  whole = Span { start: kept.start - trim_start, end: kept.end + trim_end }
  Piece { kept, clips: episode.excerpt(whole), samples: whole.size(), trim_start, trim_end }
}

pub spec fn play_their_spans(finished: [Finished<Piece>], episode: Timeline) -> Bool {
  opaque
  every each in finished { each.outcome.plays(episode, each.span) }
}

// Whether the pieces play the episode, sample for sample, once their overlaps are trimmed.
pub spec fn join_up(pieces: [Piece], episode: Timeline) -> Bool {
  opaque
  pieces.flat_map(piece => piece.trimmed()) == episode.samples()
    and span.make_up(pieces.map(piece => piece.kept), episode.size)
    and every piece in pieces { piece.plays(episode, piece.kept) }
}

// Returns the pieces to join, which are the ones that were finished.
pub fn to_join(episode: Timeline, finished: [Finished<Piece>]) -> List<Piece> {
  proved require span.make_up(finished.map(each => each.span), episode.size)
  claim identical(result, finished.map(each => each.outcome))
  claim if play_their_spans(finished, episode) { join_up(result, episode) }

  proof prefix_joins_up(episode, finished, finished.size)
  finished.map(each => each.outcome)
}

// Once they're trimmed, the first `count` pieces play the episode as far as the last of them ends.
proof fn prefix_joins_up(episode: Timeline, finished: [Finished<Piece>], count: Int) {
  require span.make_up(finished.map(each => each.span), episode.size), 1 <= count <= finished.size

  spec end = finished[count - 1].span.end
  claim if play_their_spans(finished, episode) {
    end <= episode.samples().size == episode.size
      and finished[..count].map(each => each.outcome).flat_map(piece => piece.trimmed())
        == episode.samples()[..end]
  }

  if count > 1 { prefix_joins_up(episode, finished, count - 1) }
}
