# Reviews

## 2027-01-07, of 51ec722
I found two bugs, both between runs that share a named folder. I found none in a run by itself.

### Bugs
Both use example/helper.py and take.wav, 30 minutes of 16-bit mono at 8000 Hz. job.json has no
edits, and fixed.json is the same with the cut `{"start": 80000, "end": 160000}`.

**1. A run whose folder is removed goes on to overwrite, or remove, the next run of that name.**
Start a run, notice a missing cut, and start again. The name is refused as taken, so remove its
folder, as README.md and NOTES.md say to. It's empty, since the first run is still measuring.

    tmp/main job.json --helper example/helper.py --out pieces --name ep12 -j 1 > old.json &
    sleep 0.3; rm -r pieces/ep12
    tmp/main fixed.json --helper example/helper.py --out pieces --name ep12 > new.json
    wait

- Right: a run that exits with 0 keeps the pieces that it listed. The first run has lost its folder,
  so it should fail and leave the new one alone. NOTES.md says that no run harms another's pieces
  (rule 6), and that nothing that's cut is in the episode (rule 1).
- Seen: both exit with 0, and neither warns. pieces/ep12/0-2400000.wav, which new.json lists, is
  right at first. Then the first run overwrites it, at the same length, with **the ten seconds that
  were cut back in it**.
- Without `-j 1`, the second run wrote last, and old.json listed the second run's audio.
- With job.json for both, `--loudness -10` on the first and `--peak-limit -14` on the second, all six
  files in new.json ended up peaking at -6.99 dBFS, 7 dB past that run's limit.
- If the first run gets SIGTERM after the second has finished, it removes all of the second's pieces.

**2. A run that fails or is stopped removes a finished run that's inside its folder.**

    tmp/main job.json --helper example/helper.py --out pieces --name ep14 -j 1 > ep14.json &
    sleep 0.3
    tmp/main job.json --helper example/helper.py --out pieces/ep14 --name promo > promo.json
    kill $!

- Right: the files in promo.json are still there, or else the second run is refused, by rule 6.
  NOTES.md also says that a failed run removes "anything that was put there while it ran". The two
  rules conflict here, and rule 6 is one of those that must always hold.
- Seen: the second run exits with 0. Then the first says only "interrupted", and every file in
  promo.json is gone. They're also lost if the first run's helper fails.

### For the owner to decide
These are as README.md or NOTES.md describes them, but could hurt a user.
- Running README.md's example twice loses the joining list. The shell empties episode.json, and then
  the run is refused because the name is taken. The old pieces stay, with no list.
- Audio that's replaced during a run isn't noticed. A louder take.wav, moved into place once
  processing had begun, gave pieces that peak at -0.50 dBFS under a limit of -1, and exit code 0.
- A piece's file is only looked for once, and isn't read. A run exited with 0 and listed a piece that
  had since been removed. Another listed files of 0 bytes.
- The job's `samples` is believed. Giving 80000 for the 30-minute take masters ten seconds of it.
- A job that's reached through a link uses the files beside the link. With queue/j.json linked to
  ep2/job.json, the helper was given queue/take.wav, which could be another episode's.
- A helper that gives no blocks got a gain of 7.01 dB with `--piece 5m`, and 4.00 with `--piece 150s`,
  for the same audio, half of which was pauses. The report doesn't say that it's an estimate.

### Tried, with nothing found
- 400 random named jobs against a model of my own, comparing every sample, overlap, gain and chapter,
  and the folder's files. They had inserts of each level, inserts and marks at the edges of cuts, and
  real timeouts in both stages.
- About 30 forms each of `--name` and `--out`, with links, `..`, odd text and bytes that aren't UTF-8.
- Jobs and answers with repeated names, nulls, extreme levels, peaks that a float can't hold exactly,
  or a missing end. A WAV file cut short. A job from a pipe, and a report piped in as a job.
- Helpers that answer only on SIGTERM, or leave a child in another session that ignores it. SIGTERM
  with `-j 120`, SIGKILL, `nohup`, and an output that's full or closed.
- The 100-hour job, and one with 200,000 entries in each list, with tied inserts and marks and nested
  silences, which took 2 s with a helper that touches no audio.
