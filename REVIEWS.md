# Reviews

## 2027-01-07, of 51ec722
I found two bugs, both between runs that share a named folder. I found none in a run by itself.

### Bugs
Both use example/helper.py and take.wav, 30 minutes of 16-bit mono at 8000 Hz. job.json has no
edits, and fixed.json is the same with the cut `{"start": 80000, "end": 160000}`.

**1. A run whose folder is removed goes on to overwrite, or remove, the next run of that name.**
Start a run, notice a missing cut, and start again. The name is refused as taken, so remove its
folder, as README.md and NOTES.md say to. It's empty, since the first run is still measuring.

    tmp/main job.json --helper example/helper.py --out pieces --name ep12 -j 1 > old.json &
    sleep 0.3; rm -r pieces/ep12
    tmp/main fixed.json --helper example/helper.py --out pieces --name ep12 > new.json
    wait

- Right: a run that exits with 0 keeps the pieces that it listed. The first run has lost its folder,
  so it should fail and leave the new one alone. NOTES.md says that no run harms another's pieces
  (rule 6), and that nothing that's cut is in the episode (rule 1).
- Seen: both exit with 0, and neither warns. pieces/ep12/0-2400000.wav, which new.json lists, is
  right at first. Then the first run overwrites it, at the same length, with **the ten seconds that
  were cut back in it**.
- Without `-j 1`, the second run wrote last, and old.json listed the second run's audio.
- With job.json for both, `--loudness -10` on the first and `--peak-limit -14` on the second, all six
  files in new.json ended up peaking at -6.99 dBFS, 7 dB past that run's limit.
- If the first run gets SIGTERM after the second has finished, it removes all of the second's pieces.

**2. A run that fails or is stopped removes a finished run that's inside its folder.**

    tmp/main job.json --helper example/helper.py --out pieces --name ep14 -j 1 > ep14.json &
    sleep 0.3
    tmp/main job.json --helper example/helper.py --out pieces/ep14 --name promo > promo.json
    kill $!

- Right: the files in promo.json are still there, or else the second run is refused, by rule 6.
  NOTES.md also says that a failed run removes "anything that was put there while it ran". The two
  rules conflict here, and rule 6 is one of those that must always hold.
- Seen: the second run exits with 0. Then the first says only "interrupted", and every file in
  promo.json is gone. They're also lost if the first run's helper fails.

### For the owner to decide
These are as README.md or NOTES.md describes them, but could hurt a user.
- Running README.md's example twice loses the joining list. The shell empties episode.json, and then
  the run is refused because the name is taken. The old pieces stay, with no list.
- Audio that's replaced during a run isn't noticed. A louder take.wav, moved into place once
  processing had begun, gave pieces that peak at -0.50 dBFS under a limit of -1, and exit code 0.
- A piece's file is only looked for once, and isn't read. A run exited with 0 and listed a piece that
  had since been removed. Another listed files of 0 bytes.
- The job's `samples` is believed. Giving 80000 for the 30-minute take masters ten seconds of it.
- A job that's reached through a link uses the files beside the link. With queue/j.json linked to
  ep2/job.json, the helper was given queue/take.wav, which could be another episode's.
- A helper that gives no blocks got a gain of 7.01 dB with `--piece 5m`, and 4.00 with `--piece 150s`,
  for the same audio, half of which was pauses. The report doesn't say that it's an estimate.

### Tried, with nothing found
- 400 random named jobs against a model of my own, comparing every sample, overlap, gain and chapter,
  and the folder's files. They had inserts of each level, inserts and marks at the edges of cuts, and
  real timeouts in both stages.
- About 30 forms each of `--name` and `--out`, with links, `..`, odd text and bytes that aren't UTF-8.
- Jobs and answers with repeated names, nulls, extreme levels, peaks that a float can't hold exactly,
  or a missing end. A WAV file cut short. A job from a pipe, and a report piped in as a job.
- Helpers that answer only on SIGTERM, or leave a child in another session that ignores it. SIGTERM
  with `-j 120`, SIGKILL, `nohup`, and an output that's full or closed.
- The 100-hour job, and one with 200,000 entries in each list, with tied inserts and marks and nested
  silences, which took 2 s with a helper that touches no audio.

## 2027-01-07, a second review, of 2b3f3a1
I found one small bug, in where a seam goes. The code hasn't changed since the review above, so its
two bugs, which are worse, are still open.

### Bug
**A cut inside a silence can put the seam at the very edge of the pause, next to the talk.** Here a
pause of three seconds is shortened to one, by a cut that begins 10 ms into it. take.wav is ten
minutes of 16-bit mono at 8000 Hz, and job.json is:

    {"sample_rate": 8000, "recording": {"file": "take.wav", "samples": 4800000},
     "silences": [{"start": 2416000, "end": 2440000}],
     "cuts": [{"start": 2416080, "end": 2432080}]}

    tmp/main job.json --helper example/helper.py --out pieces

- Right: the second piece is at 2420000, half a second from the talk on each side. What's left of
  the silence plays unbroken from 2416000 to 2424000, and all of it is in reach. NOTES.md says that
  a seam "goes in the middle of the part that's in reach".
- Seen: it's at 2416040, which is 5 ms after the talk ends. Move the cut 10 ms earlier, which leaves
  a pause of the same length in the same place, and it's at 2420000.
- The harm is slight. The seam is still inside the silence, and no sample is lost or repeated.

### For the owner to decide
- `kill -9 $(pidof "$PWD/tmp/main")` leaves running what the helpers started, since it also kills
  the processes that watch over them. I killed those and the run, removed its folder and reused the
  name. A child of the old helper, a script that waits 6 s before it processes, then overwrote the
  new run's finished piece with one that peaks at -2.99 dBFS, under a limit of -14. That's the harm
  of bug 1 above, though the earlier run had ended, as README.md asks. SIGKILL to the run alone left
  the new piece as it was.
- `tmp/main /dev/stdin ... < ep2/job.json` counts as piped in, as rule 7 says. With a take.wav in the
  working folder too, it mastered that one in place of ep2's, with no warning.
- A helper's failure can count as a timeout, if something that it started is still running when
  `--timeout` is up. One that exited with 3 at once, and left a `sleep 20`, failed the run under
  `--timeout 10s`. Under `--timeout 4s` its piece was halved and tried again, and the run exited
  with 0. NOTES.md says both that the wait counts toward `--timeout`, and that a helper that fails
  isn't tried again.
- A helper can't use the terminal, which README.md doesn't say. One that reads `/dev/tty`, as a
  password prompt does, fails the run. So does one that only prints a warning, under `stty tostop`.
  The message advises `group: :inherit`, which isn't something that a user can set.
- A run that's suspended for longer than `--timeout` can time out a helper that was quick, if its
  answer is large. An answer of 240 KB did that, and failed the run. One of 72 KB didn't.

### Tried, with nothing else found
- The seams of 1500 random jobs, with inserts of each level, against a model of NOTES.md's rule. The
  21 that differed all matched once the model also ended a silence at each cut, as in the bug.
- Every Unicode character in a title and in a file name. Two dozen odd folder names for the job, the
  helper and `--out`. Odd forms and orders of the options, of times and of JSON numbers, and a BOM.
- `-j` up to 1024. With a hard limit of 1024 open files, `-j 256` fails at once, and cleans up.
- Closed input and errors, a nonblocking output, a limit on file size, ignored SIGCHLD, blocked
  signals, a job from a slow pipe or a FIFO, and a reader that waits 45 s.
- Signals while it waits for the job, while it's stuck printing, and to all of its processes at
  once. Timeouts of helpers that are suspended, or whose children ignore SIGTERM in another group.
- Removing or replacing the program during a run, and eight runs racing to make one nested `--out`.
- The example helper on 15 minutes of bursts and pauses, whose gain moved by 0.04 dB from
  `--piece 7.1s` to `1h`. It fails, and so does the run, if `--peak-limit 1` takes it past full scale.
- 2,000 to 32,000 inserts that are apart, with ten times as many cuts and silences. The time grew
  about in step, to 80 s and 282 MB for some 128,000 calls of a helper that touches no audio.

I tried no power cut, full disk or permission error.
