# Episode mastering in pieces

This command brings an edited podcast episode to the loudness that you want. It splits the episode
into overlapping pieces, so that several can be worked on at once, and accounts for every sample
when they're put back together.

You give it a *job*, which names a recording and lists its cuts, inserts, chapter marks and
silences. It divides the edited episode near the silences, and has a *helper* measure each piece.
The helper is a program that you supply, and is the only one that touches audio. Then the command
chooses a gain, has the helper apply it to each piece, and subdivides any piece that times out. It
prints a report with the corrected chapter times and a *joining list*, which says how to put the
pieces together.

## An example
You need `stet` and Python 3. From the top of this checkout, build the program as tmp/main, and make
three WAV files of test tones in example/:

```sh
stet build
example/make_audio.py
```

The job is already in example/job.json:

```json
{
  "sample_rate": 8000,
  "recording": {"file": "take.wav", "samples": 480000},
  "cuts": [{"start": 80000, "end": 120000}],
  "inserts": [
    {"at": 0, "file": "intro.wav", "samples": 16000, "level": "keep"},
    {"at": 440000, "file": "ad.wav", "samples": 80000, "level": "own", "target": -18}
  ],
  "chapters": [{"at": 100000, "title": "News"}],
  "silences": [{"start": 270000, "end": 274000}]
}
```

It cuts five seconds from a one-minute recording, adds an intro that's kept as it is, and adds an ad
that's brought to -18 LUFS by itself. The talk gets the default loudness, which is -16 LUFS.

Positions count samples of the unedited recording, from 0, and an `end` isn't included. The four
lists are optional and may be in any order. An insert plays just before the sample `at`.

Master it with the example helper, in pieces of about 30 seconds:

```sh
tmp/main example/job.json --helper example/helper.py --out tmp/pieces --name ep12 --piece 30s \
  > tmp/episode.new && mv tmp/episode.new tmp/episode.json
```

The shell empties the file after `>` before the run starts. So the report goes to episode.new, and
only replaces episode.json if the run succeeds. The pieces are now in tmp/pieces/ep12, which you
have to remove before you run this again. Look at the report:

```sh
cat tmp/episode.json
```

```json
{
  "sample_rate": 8000,
  "samples": 536000,
  "loudness": -25.40,
  "peak": -20.76,
  "gain_db": 9.40,
  "limited_by_peak": false,
  "leveled_inserts": [
    {
      "file": "example/intro.wav",
      "at": 0,
      "samples": 16000,
      "level": "keep",
      "loudness": -15.86,
      "peak": -11.22,
      "gain_db": 0.00,
      "limited_by_peak": false
    },
    {
      "file": "example/ad.wav",
      "at": 416000,
      "samples": 80000,
      "level": "own",
      "loudness": -13.36,
      "peak": -8.72,
      "gain_db": -4.64,
      "limited_by_peak": false
    }
  ],
  "pieces": [
    {
      "file": "tmp/pieces/ep12/0-16000.wav",
      "at": 0,
      "samples": 16000,
      "trim_start": 0,
      "trim_end": 0,
      "gain_db": 0.00
    },
    {
      "file": "tmp/pieces/ep12/16000-248000.wav",
      "at": 16000,
      "samples": 240000,
      "trim_start": 0,
      "trim_end": 8000,
      "gain_db": 9.40
    },
    {
      "file": "tmp/pieces/ep12/248000-416000.wav",
      "at": 248000,
      "samples": 176000,
      "trim_start": 8000,
      "trim_end": 0,
      "gain_db": 9.40
    },
    {
      "file": "tmp/pieces/ep12/416000-496000.wav",
      "at": 416000,
      "samples": 80000,
      "trim_start": 0,
      "trim_end": 0,
      "gain_db": -4.64
    },
    {
      "file": "tmp/pieces/ep12/496000-536000.wav",
      "at": 496000,
      "samples": 40000,
      "trim_start": 0,
      "trim_end": 0,
      "gain_db": 9.40
    }
  ],
  "chapters": [
    {
      "at": 96000,
      "time": "00:00:12.000",
      "title": "News"
    }
  ],
  "dropped_chapters": []
}
```

To join the episode, take the pieces in order, and drop `trim_start` samples from the start of each
and `trim_end` from its end. Here `at` counts samples of the episode, and `loudness` and `peak` are
from before the gain. The mark for "News" was inside the cut, so it moved to the next kept sample. A
mark that has no kept sample after it goes in `dropped_chapters` as the job gave it, with a warning.

`--help` lists the other options, such as `--jobs`, `--timeout`, `--overlap`, `--loudness` and
`--peak-limit`.

The program exits with 1 if the work failed, 2 for a wrong job or option or a name that's taken, and
3 if the output was lost.

## Limits
- Audio that's replaced during a run isn't noticed, and gets the old audio's gain.
- A job that's reached through a link uses the files beside the link. One that's piped in uses the
  working folder's.
- A helper can't use the terminal, so it can't ask for a password.
- Suspending a run past `--timeout` can time out a helper that was quick.
- A run can't be resumed.

## File names
File names start from the job's folder. The helper gets the job's path as you typed it, up to its
last `/`, followed by the name. Nothing is tidied or looked up, so `../intro.wav` in ep2/job.json
becomes `ep2/../intro.wav`. A name is passed on as it is if it begins with `/` or contains `://`, or
if the job's path has no `/` or is piped in, which means that it's `/dev/stdin` or begins with
`/dev/fd/` or `/proc/self/fd/`. `--helper` and `--out` start from the working folder.

## A run's folders
Each run writes its pieces in a new folder inside `--out`. The helper can't be anywhere inside
`--out`, so `--out .` won't do if the helper is below the working folder.

`--name` names that folder, which otherwise gets a random name that begins with `run-`. A name has 1
to 64 ASCII letters, digits, `-`, `_` or `.`, and begins with a letter or a digit. If anything in
`--out` already has that name, even an empty folder, the run is refused and leaves it alone. So to
master an episode again under the same name, remove or move its folder. If the earlier run is still
going, it then fails, and neither it nor its helpers touch the folder that now has the name.

Helpers write in a hidden *work folder* beside the run's, such as `pieces/.work-ep12-` and a random
id, and each piece is moved from there once it's finished. A run removes its work folder as it ends,
with anything else that the helpers left in it, so an `--out` inside one is refused. A run that's
killed outright leaves its work folder for you to remove.

Once all the pieces are finished, the run looks for each again. If any is no longer a file, it names
that one, and fails. It doesn't read them, so even an empty file passes.

A run that fails or is interrupted removes its folder, so the name is free again. But if there are
other folders in it, such as another run's, it only removes the files beside them, and says that its
folder stays.

## Leveling an insert apart
An insert may have a `level`:

| `level` | Its gain |
|-|-|
| `"episode"` | The same as the talk's. This is the default. |
| `"own"` | Chosen from its own pieces alone. It aims for its `target`, which is any number that `--loudness` would accept, or else for `--loudness`. |
| `"keep"` | 0, though it's still measured. If its peak is past `--peak-limit`, it's turned down to the limit, and is `limited_by_peak`. |

Any other `level`, or a `target` without `"own"`, is refused.

An `"own"` or `"keep"` insert is *apart*, and is leveled by itself, even if another has the same
file. Everything else is *the rest*, which gets one gain from all of its pieces together.
`--peak-limit` holds for every gain.

Each insert that's apart is a *stretch* of the episode, and so is each unbroken run of the rest. A
stretch is divided from its own start, however short it is, and overlap stops at its ends.

The report's own `loudness`, `peak`, `gain_db` and `limited_by_peak` describe the rest, and are
null, null, 0 and false if there's none. `samples` is the whole episode's. `leveled_inserts` lists
the inserts that are apart in playing order, each with its `file` as the helper gets it.

## Loudness
The rest has one loudness, and so does each insert that's apart. Pauses are left out, as a meter
leaves them out:

1. A piece's length, without its overlap, is shared equally among its blocks, null ones included.
   Its own `loudness` isn't used. But a piece whose `blocks` is missing, null or empty is one block,
   at its `loudness`.
2. Blocks that are null, or at -70 or below, are left out. If none is left, there's no loudness.
3. The power of the others is averaged by length, and that level is rounded to two places. Blocks
   that are 10 dB or more below it are left out.
4. The same average of those that remain, rounded, is the `loudness` that's reported.

Without blocks, the figure is only an estimate, which depends on how the episode was divided, and so
on `--piece` and on what timed out. The peak limit holds either way.

## Writing a helper
A helper is run as `HELPER measure` or `HELPER process`. It reads one JSON request from standard
input, prints one JSON answer and exits with 0. Any process that it starts has to end within 5
seconds after that. example/helper.py is one for 16-bit mono WAV files, and gives blocks of
about 400 ms.

A request has `sample_rate`, `clips`, `samples`, `trim_start` and `trim_end`. The piece is its clips
played in order, each with a `file`, a `start` and an `end`. A helper runs in the working folder,
and can open each `file` from there.

| Task | What to do | Answer |
|-|-|-|
| `measure` | Measure what's between the trims. The overlap can warm up a filter. | `{"loudness": -19.2, "peak": -3.1, "blocks": [-18.4, -20.2, null]}`, in LUFS and dBFS. A level is null if it's silent, but a loudness or a block that has a level needs a peak. |
| `process` | Apply the request's `gain_db` to the whole piece, overlap included, and write it to the file `output`. | `{"samples": 256000}`, the number written |

`loudness` and `peak` are required. `blocks` is optional, and lists the loudness of each short
stretch between the trims, such as every 400 ms. Make them equally long. The whole answer has to fit
in 1 MiB, so print two decimal places, which are all that's used.

`output` is in the work folder, under the file name that the piece will be listed with.

Syncing a piece to disk is the helper's job. Sync the file before you answer, or a power cut just
after a run can leave a joining list whose pieces are incomplete. The program syncs the names.

## What's proved
The program never reads audio, so it takes on trust the lengths in your job, the helper's
measurements and what's in each piece's file. The proofs also stop at JSON. They begin with the job
and the helper's answers once those have been read, and end with the requests and the report before
those are written.

These hold for the report of any run that succeeds, whichever pieces time out and in whatever order
they finish:

- Your job is mastered just as it was read, with the rule for file names applied to the recording
  and every insert.
- The episode has each sample that isn't cut exactly once and in order, and none that is. Each
  insert plays once, whole and at its place.
- The joining list describes the very pieces that were ordered from the helper. Once they're
  trimmed, they play the episode sample for sample, each from its listed position, and no two share
  a file name.
- Each file in a named run's joining list is listed as `--out`, then the name, then the piece's own
  name. A name can't have a `/`, or be `.` or `..`.
- A piece is only listed if the helper exited with 0 and answered with the ordered length, and a
  file was found just afterward. A piece is only thrown away if it timed out.
- Once the last piece is finished, each listed piece is found to be a file in the run's folder, and
  that folder is found to still have its name.
- No piece is processed until every sample is in a measured piece, and each measurement counts for
  the piece that it was made of, at that piece's length.
- As the episode is first divided, an insert that's apart shares no piece with anything else, even
  in an overlap.
- `leveled_inserts` has just the inserts that are apart, in playing order. The levels and gain of
  each are chosen from all of its own pieces and no others, and so are those of the rest.
- Every piece is ordered with the `gain_db` that's listed for it, which is its insert's if that's
  apart, and otherwise the report's.
- No gain puts a measured peak past the limit, even a peak in an overlap, or in a piece that the
  loudness leaves out. Each `peak` in the report is the highest of its own pieces'.
- Each gain brings its `loudness` to its target, unless that would put a peak past the limit, and
  then it puts that peak at the limit and says `limited_by_peak`. What's kept, or has no loudness,
  is only changed to bring a peak down to the limit.
- The rest, or an insert that's apart, has a loudness if, and only if, one of its blocks is above
  -70.
- A chapter mark lands on the first kept sample at or after it, or is reported as dropped if there's
  none.

These hold whether or not a run succeeds, once its job and options have been accepted:

- A run starts by making a new folder, and is refused if the name is taken.
- It only succeeds once its output has been written, and then it keeps the folder. If it fails, it
  tries to remove the folder, unless it panics.
- Only the work folder is ever removed with all that's below it.

## What's checked as it runs
Two rules aren't proved, but are checked every time, and a run would panic if either were broken:

- The halves of a piece that timed out don't mix an insert that's apart with anything else.
- The pieces that the workers finished are exactly those in the schedule. A proof can't follow the
  queues between them.

## What's only tested
Everything else is only tested, including that a run succeeds at all.

- **The job.** Tests cover reading the job and the options, that the rule for file names gives the
  right name, and the order of inserts at one place.
- **Seams.** Tests cover the choice of silences, and where the seams fall inside a stretch.
- **Loudness.** Tests cover the figure itself, rounding the helper's levels, making one block of a
  piece that has none, and that equally long blocks give the same gain however they're divided.
- **The report.** Tests cover writing it, the chapters' order, writing a chapter's position as a
  time, and the exit codes.
- **Helpers.** Tests cover putting each clip's file name in a request, sending the requests, reading
  the answers, the limit on helpers, timeouts, signals and stopping the helpers.
- **A run's name.** Tests cover which other names are refused, and that a name changes no audio,
  gain or chapter.
- **A run's folder.** Tests cover that the folder which a run makes is the one that its report
  names, that the run can tell it from another, and that it's really gone after a failure.
- **The pieces' files.** Tests cover that the right file is looked up, moved or removed, that runs
  and their helpers leave each other's pieces alone, and that a synced piece survives a simulated
  power cut.

The tests in src/main.tests and src/scenes/ run the whole program on a simulated machine. They
compare runs with a model that works a sample at a time, inject faults, take a run's folder or
pieces away as it goes, and put runs inside each other. The scripts in test/ run the built program.
They join real WAV files, run one job from several folders, race runs for one name, look for
processes left behind, and run the example above.

To check the proofs, run `stet prove`. To run all of the tests, run `stet test --scripts`.
