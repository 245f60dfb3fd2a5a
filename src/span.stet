// Runs of consecutive samples.
import json { Json }

// The samples from `start` up to `end`, which isn't included.
pub data Span { start: Size, end: Size } where start < end, "has to end after it starts"

pub Span is Json

pub fn Span.size(self) -> Size { @end - @start }
