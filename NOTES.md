# Notes

## Open questions
- **Should a job in a real folder below /dev/, such as /dev/shm/ep2, master the files beside it?**
  Rule 7 would have it so, but the ticket excepts every JOB that begins with `/dev/`, and that's
  followed. So its names start from the working folder, with no warning. The other way round, a job
  that's piped in as /proc/self/fd/N, as by zsh's `<(…)`, has its files looked for there, and fails.
- **Should an answer with blocks be allowed more than 1 MiB?** That limit stays. At 400 ms a block,
  it's about 16 hours in one piece if levels have two places, and 5 if they have all their digits.
  A longer answer fails the run, and its piece isn't subdivided.

## Rules that must always hold
1. After the overlaps are trimmed, every sample that I kept is in my episode exactly once and in
   order, and nothing that I cut is, however the pieces were subdivided.
2. The volume adjustment never pushes the highest measured peak past my limit, even one in a piece
   that the loudness leaves out.
3. A chapter mark inside a cut moves to the next kept sample, and any other stays on its own.
4. No piece is processed until the whole episode has been measured, and every piece gets the same
   adjustment.
5. I only get a joining list if every piece in it was finished, at the length that was ordered.
6. A run that fails or is stopped leaves no helper running, and no run harms another's pieces.
7. A job whose names are relative masters the files beside it, whichever folder I run it from. A JOB
   that begins with `/dev/` counts as piped in, and has no folder.
8. The same blocks, if all are equally long, give the same gain however the episode was divided and
   whatever timed out.

## Other rules
- Cuts may overlap, and so may silences. One that's empty, or anything that's past the end of the
  recording, is refused. So is an unknown name in the job, and an edit that leaves nothing at all.
- A job is refused, with exit code 2, if a name needs its folder, and that isn't UTF-8 as typed.
- An insert inside a cut plays where the cut was. Inserts at one place play in the job's order.
- Chapters are listed in the recording's order. Two marks that land on one sample are both kept.
- A mark that has no kept sample after it is left out of the chapters, and reported.
- A chapter begins after an insert at its place, so one at 0 begins after an intro at 0.
- A chapter's time is rounded down to a millisecond, and an option's time up to a sample.
- A seam moves up to a quarter of `--piece` to reach a silence, and goes in the middle of the part
  that's in reach. With no silence there, it stays where it was. The last piece may be half as long
  again as `--piece`.
- A piece that times out is divided near its middle in the same way, whether it was being measured
  or processed. Its halves go first, and halves from measuring stay apart for processing.
- The run fails if a piece that's no longer than `--shortest` times out. That leaves out its overlap.
- Levels have two decimal places, from -1000 to 1000 dB, and a measured peak is rounded up.
- An episode that has no loudness isn't turned up, but is turned down if a peak is past the limit.
- A helper that fails isn't tried again within the run. Any failure but a timeout ends the run.
- A helper inside `--out` is refused. The limits in package.stet aren't to be loosened to allow it.
- Syncing a piece to disk is the helper's job. The program doesn't do it before printing the list.
- A helper that's stopped gets SIGTERM, and SIGKILL a second later, with all that it started. One
  that prints more than 1 MiB has failed. Its errors are passed on.
- What a helper started has 5 seconds to end after the helper does, which counts toward `--timeout`.
  Anything that's still running then is killed, and the helper has failed.
- A piece has to be a file. A folder of that name, or a link that leads elsewhere, fails the run.
- SIGINT, SIGTERM and SIGHUP stop a run, and it cleans up. One that's killed outright, as by
  SIGKILL, SIGQUIT or a second Ctrl-C, leaves its folder behind. No later run reads or removes it.
- A run that's signaled as it prints has 2 seconds to finish that. If it does, it keeps its pieces,
  and still ends by the signal.
