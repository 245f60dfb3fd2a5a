# Notes

## Rules that must always hold
1. After the overlaps are trimmed, every sample that I kept is in my episode exactly once and in
   order, and nothing that I cut is, however the pieces were subdivided.
2. No measured peak is pushed past my limit, whichever gain its piece gets, even one in a piece that
   the loudness leaves out.
3. A chapter mark inside a cut moves to the next kept sample, and any other stays on its own.
4. No piece is processed until the whole episode has been measured. All of the rest, which is
   everything but the inserts that are apart, gets one gain, whatever timed out.
5. I only get a joining list if every piece in it was finished, at the length that was ordered, and
   all of its files were there, in that run's own folder, once the work was done.
6. A run that fails or is stopped leaves no helper running. No run, nor any of its helpers, harms
   another run's pieces, whichever starts or ends first, and however it ends.
7. A job whose names are relative masters the files beside it, whichever folder I run it from. A JOB
   only counts as piped in, and has no folder, if it's `/dev/stdin` or begins with `/dev/fd/` or
   `/proc/self/fd/`.
8. The same blocks, if all are equally long, give the same gain however the episode was divided and
   whatever timed out.
9. An insert that's apart, as one whose `level` is "own" or "keep" is, shares no piece with anything
   else, even in an overlap. Its measurements affect no other gain, and no others affect its gain.
10. Every file in a named run's joining list is in the folder that I named, directly inside `--out`.
11. A name changes only where the pieces are. Their audio, the gains and the chapters are what
    they'd be without it.
12. Where a seam goes depends on the silence that plays, and not on how the cuts produced it.

## Other rules
- Cuts may overlap, and so may silences. One that's empty, or anything that's past the end of the
  recording, is refused. So is an unknown name in the job, and an edit that leaves nothing at all.
- An insert's `level` and `target` may be left out, but can't be null. A `target` is a number, and
  isn't in quotes.
- A job is refused, with exit code 2, if a name needs its folder, and that isn't UTF-8 as typed.
- An insert inside a cut plays where the cut was. Inserts at one place play in the job's order.
- Chapters are listed in the recording's order. Two marks that land on one sample are both kept.
- A mark that has no kept sample after it is left out of the chapters, and reported.
- A chapter begins after an insert at its place, so one at 0 begins after an intro at 0.
- A chapter's time is rounded down to a millisecond, and an option's time up to a sample.
- A seam moves up to a quarter of `--piece` to reach a silence, and goes in the middle of the part
  that's in reach, rounded down. With no silence there, it stays where it was. A stretch's last
  piece may be half as long again as `--piece`.
- Silence that plays unbroken counts as one, whether a cut splits a silence or brings two together.
  An insert parts it.
- A piece that times out is divided near its middle in the same way, whether it was being measured
  or processed. Its halves go first, and halves from measuring stay apart for processing.
- The run fails if a piece that's no longer than `--shortest` times out. That leaves out its
  overlap.
- Levels have two decimal places, from -1000 to 1000 dB, and a measured peak is rounded up.
- If the rest, or an insert that's apart, has no loudness, it isn't turned up, but is turned down if
  a peak is past the limit.
- A helper that fails isn't tried again within the run. Any failure but a timeout ends the run.
- A helper inside `--out` is refused. The limits in package.stet aren't to be loosened to allow it.
- Syncing a piece's contents to disk is the helper's job. The program only syncs the names.
- A helper that's stopped gets SIGTERM, and SIGKILL a second later, with all that it started. One
  that prints more than 1 MiB has failed, with blocks or without. Its errors are passed on.
- What a helper started has 5 seconds to end after the helper does, which counts toward `--timeout`.
  Anything that's still running then is killed, and the helper has failed.
- A piece has to be a file. A folder of that name, or a link, fails the run.
- A run notices that its folder has lost its name when a piece is finished, so it may go on
  measuring until then. A link to the folder, put in its place, doesn't count as the folder.
- A run whose folder was moved cleans up inside it, but leaves the folder where it was put. If all
  of `--out` was moved, its work folder stays there too, empty.
- A failed run checks that a folder is its own just before it removes it. If the name is used again
  in that instant, it can remove the new run's folder, but only if that's empty. That run then
  fails.
- If the work folder can't be removed, the run warns, and can still succeed.
- SIGINT, SIGTERM and SIGHUP stop a run, and it cleans up. One that's killed outright, as by
  SIGKILL, SIGQUIT or a second Ctrl-C, leaves its folder and its work folder behind. No later run
  reads or removes them, so its name stays taken.
- A run that fails removes every file and link that's directly in its folder, whoever put it there.
  It leaves every folder there, even an empty one.
- A run that's signaled as it prints has 2 seconds to finish that. If it does, it keeps its pieces,
  and still ends by the signal.
