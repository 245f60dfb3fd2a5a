// The joining list, which tells the user how to put the pieces back together.
import ./gains { Gains }
import ./loudness { Decibels }
import ./pieces { Piece }
import ./run_folders { RunFolders }
import ./span { Span }
import ./timeline { Timeline }

// One line of the joining list. The file has `samples`, and what's left after both trims plays from
// the position `at` of the episode.
pub data Join {
  file: Text,
  at: Size,
  samples: Size,
  trim_start: Size,
  trim_end: Size,
  gain_db: Decibels,
}

spec fn Join.end(self) -> Int { @at + @samples - @trim_start - @trim_end }

// Whether its file has any of that part of the episode, even in an overlap.
pub spec fn Join.reaches(self, part: Span) -> Bool {
  @at - @trim_start < part.end and part.start < @end() + @trim_end
}

pub spec fn describes(joins: [Join], processed: [Piece], folders: RunFolders) -> Bool {
  joins.size == processed.size and every i, piece in processed {
    joins[i].file == folders.listed_path(piece.kept)
      and joins[i].at == piece.kept.start
      and joins[i].samples == piece.samples
      and joins[i].trim_start == piece.trim_start
      and joins[i].trim_end == piece.trim_end
  }
}

// Whether each line starts just where the one before it ends, and together they have `size`
// samples.
pub spec fn is_seamless(joins: [Join], size: Int) -> Bool {
  not joins.is_empty()
    and joins[0].at == 0
    and joins[joins.size - 1].end() == size
    and every i in 1..joins.size { joins[i].at == joins[i - 1].end() }
}

pub fn list(processed: [Piece], chosen: Gains, folders: RunFolders) -> List<Join> {
  claim describes(result, processed, folders)
  claim every join in result { folders.is_parent_of(join.file) }
  claim every join in result { join.gain_db == chosen.at(join.at) }
  claim every episode: Timeline {
    if pieces.join_up(processed, episode) { is_seamless(result, episode.size) }
  }

  processed.map(piece => Join {
    file: folders.listed_path(piece.kept),
    at: piece.kept.start,
    samples: piece.samples,
    trim_start: piece.trim_start,
    trim_end: piece.trim_end,
    gain_db: chosen.at(piece.kept.start),
  })
}
