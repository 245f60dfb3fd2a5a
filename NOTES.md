# Notes

## Rules that must always hold
Comments in src/ refer to these by number.

1. After the overlaps are trimmed, every sample that I kept is in my episode exactly once and in
   order, and nothing that I cut is, however the pieces were subdivided.
2. No measured peak is pushed past my limit, whichever gain its piece gets, even one in a piece that
   the loudness leaves out.
3. A chapter mark inside a cut moves to the next kept sample, and any other stays on its own.
4. No piece is processed until the whole episode has been measured. All of the rest, which is
   everything but the inserts that are apart, gets one gain, whatever timed out.
5. I only get a joining list if every piece in it was finished, at the length that was ordered, and
   all of its files were there, in that run's own folder, once the work was done.
6. A run that fails or is stopped leaves no helper running. No run, nor any of its helpers, harms
   another run's pieces, whichever starts or ends first, and however it ends.
7. A job whose names are relative masters the files beside it, whichever folder I run it from,
   unless it's piped in, as README.md defines that.
8. The same blocks, if all are equally long, give the same gain however the episode was divided and
   whatever timed out.
9. An insert that's apart, as one whose `level` is "own" or "keep" is, shares no piece with anything
   else, even in an overlap. Its measurements affect no other gain, and no others affect its gain.
10. Every file in a named run's joining list is in the folder that I named, directly inside `--out`.
11. A name changes only where the pieces are. Their audio, the gains and the chapters are what
    they'd be without it.
12. Where a seam goes depends on the silence that plays, and not on how the cuts produced it.

## Other rules
These are the rules that neither SPEC.md nor README.md gives.

### The job
- Cuts may overlap, and so may silences. One that's empty, or anything that's past the end of the
  recording, is refused. So is an unknown name in the job, and an edit that leaves nothing at all.
- An insert's `level` and `target` may be left out, but can't be null. A `target` is a number, and
  isn't in quotes.
- A job is refused, with exit code 2, if a name needs its folder, and that isn't UTF-8 as typed.
- An insert inside a cut plays where the cut was. Inserts at one place play in the job's order.

### Chapters
- Chapters are listed in the recording's order. Two marks that land on one sample are both kept.
- A chapter begins after an insert at its place, so one at 0 begins after an intro at 0.

### Rounding
- A chapter's time is rounded down to a millisecond, and an option's time up to a sample.
- Levels have two decimal places, from -1000 to 1000 dB, and a measured peak is rounded up.

### Seams
- A seam moves up to a quarter of `--piece` to reach a silence, and goes in the middle of the part
  that's in reach, rounded down. With no silence there, it stays where it was. A stretch's last
  piece may be half as long again as `--piece`.
- Silence that plays unbroken counts as one, whether a cut splits a silence or brings two together.
  An insert parts it.
- A piece that times out is divided near its middle in the same way, whether it was being measured
  or processed. Its halves go first, and halves from measuring stay apart for processing. But if
  it's no longer than `--shortest`, without its overlap, the run fails.

### Helpers
- A helper that fails ends the run, and isn't tried again, unless it timed out. It's only judged
  once all that it started has ended. Anything that's still running after its 5 seconds is killed,
  and the helper has failed. That wait counts toward `--timeout`, so a helper that exits with an
  error, but leaves a process running until `--timeout`, counts as timed out.
- A helper that's stopped gets SIGTERM, and SIGKILL a second later, with all that it started.
- What a helper prints on standard error is passed on.
- A piece has to be a file. A folder of that name, or a link, fails the run.

### A run's folders
- A run notices that its folder has lost its name when a piece is finished, so it may go on
  measuring until then. A link to the folder, put in its place, doesn't count as the folder.
- A run that fails removes every file and link that's directly in its folder, whoever put it there,
  and leaves every folder there, even an empty one. It only removes the folder itself if that still
  has its name, so one that was moved stays where it was put. If all of `--out` was moved, the work
  folder stays there too, empty. If the name is used again in the instant between that check and the
  removal, it can remove the new run's folder, but only if that's empty. That run then fails.
- If the work folder can't be removed, the run warns, and can still succeed.

### Signals
- SIGINT, SIGTERM and SIGHUP stop a run, and it cleans up. But if it's signaled as it prints, it has
  2 seconds to finish that. If it does, it keeps its pieces, and still ends by the signal.
- A run that's killed outright, as by SIGKILL, SIGQUIT or a second Ctrl-C, leaves its folder behind
  along with its work folder. No later run reads or removes them, so its name stays taken.
