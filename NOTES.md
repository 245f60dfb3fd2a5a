# Notes

## Open questions
- **What becomes of a chapter mark that has no kept sample after it?** It can't move to one, so it's
  left out of the chapters, and reported.
- **Does a chapter begin before or after an insert at the same place?** After it. A mark stays with
  its sample of the recording, so a chapter at 0 begins after an intro that's inserted at 0.

## Rules that must always hold
1. After the overlaps are trimmed, every sample that I kept is in my episode exactly once and in
   order, and nothing that I cut is, however the pieces were subdivided.
2. The volume adjustment never pushes the highest measured peak past my limit.
3. A chapter mark inside a cut moves to the next kept sample, and any other stays on its own.
4. No piece is processed until the whole episode has been measured, and every piece gets the same
   adjustment.
5. I only get a joining list if every piece in it was finished, at the length that was ordered.
6. A run that fails or is stopped leaves no helper running, and no run harms another's pieces.
