import json

fn job_with(lists: Str) -> Text {
  `{"sample_rate":8000,"recording":{"file":"take.wav","samples":100},` + lists + `}`
}

fn refusal(source: Str) -> Text {
  _ = parse(source) catch e { return "{e}" }
  "accepted"
}

test "a job with every list is read" {
  job = parse(
    job_with(
      `"cuts":[{"start":90,"end":100}],"inserts":[{"at":100,"file":"outro.wav","samples":7}],`
        + `"chapters":[{"at":99,"title":"End"}],"silences":[{"start":0,"end":100}]`
    )
  )
  expect job == Job {
    sample_rate: 8000,
    recording: Recording { file: "take.wav", samples: 100 },
    cuts: [Span { start: 90, end: 100 }],
    inserts: [Insert { at: 100, file: "outro.wav", samples: 7 }],
    chapters: [Mark { at: 99, title: "End" }],
    silences: [Span { start: 0, end: 100 }],
  }
}

test "a list that doesn't fit the recording is refused" {
  (lists, reason) = each(
    (`"cuts":[{"start":5,"end":101}]`, "a cut goes past the end"),
    (`"cuts":[{"start":5,"end":5}]`, "has to end after it starts"),
    (`"cuts":[{"start":-1,"end":5}]`, "cuts[0].start"),
    (`"inserts":[{"at":101,"file":"a","samples":1}]`, "an insert is past the end"),
    (`"inserts":[{"at":1,"file":"a","samples":0}]`, "inserts[0].samples"),
    (`"inserts":[{"at":1,"file":"","samples":1}]`, "can't be empty"),
    (`"chapters":[{"at":100,"title":"a"}]`, "a chapter mark is past"),
    (`"silences":[{"start":5,"end":101}]`, "a silence goes past the end"),
  )
  expect refusal(job_with(lists)).contains(reason)
}

fn job_with_insert(fields: Str) -> Text {
  job_with(`"inserts":[{"at":0,"file":"ad.wav","samples":7,` + fields + `}]`)
}

test "an insert may have a level, and a target if that's its own" {
  ad = Insert { at: 0, file: "ad.wav", samples: 7, level: :episode }
  (fields, expected) = each(
    (`"level":"episode"`, ad),
    (`"level":"own"`, Insert { ..ad, level: :own }),
    (`"level":"keep"`, Insert { ..ad, level: :keep }),
    (
      `"level":"own","target":-20.5`,
      Insert { ..ad, level: :own, target: Target { loudness: -20.5 } },
    ),
    (`"target":1e3,"level":"own"`, Insert { ..ad, level: :own, target: Target { loudness: 1000 } }),
  )
  expect parse(job_with_insert(fields)).inserts == [expected]
}

test "any other level is refused by name" {
  level = each(`"loud"`, `"Keep"`, `""`, "null", "0")
  expect refusal(job_with_insert(`"level":` + level)).contains("inserts[0].level")
}

test "a target that --loudness wouldn't take, or that isn't a number, is refused by name" {
  target = each("-20.505", "1000.01", "-1001", "1e400", `"-20"`, "null")
  expect refusal(job_with_insert(`"level":"own","target":` + target)).contains("inserts[0].target")
}

test "a target is refused unless the level is the insert's own" {
  level = each("", `"level":"episode",`, `"level":"keep",`)
  expect refusal(job_with_insert(level + `"target":-18`))
    == `"inserts[0]": can only have a target if its level is "own"`
}

test "a misspelled or repeated list is refused" {
  expect refusal(job_with(`"cut":[]`)).contains("cut")
  expect parse(job_with(`"cuts":[{"start":1,"end":2}],"cuts":[]`)) fails json.Error { .. }
}

test locate {
  "take.wav", "job.json"              => "take.wav"
  "take.wav", "/job.json"             => "/take.wav"
  "./take.wav", "a//b/../job.json"    => "a//b/.././take.wav"
  "/take.wav", "ep2/job.json"         => "/take.wav"
  "ads/store://a", "ep2/job.json"     => "ads/store://a"
  "store:/a", "ep2/job.json"          => "ep2/store:/a"
  "take.wav", "/dev/stdin"            => "take.wav"
  "take.wav", "/dev/fd/63"            => "take.wav"
  "take.wav", "/proc/self/fd/11"      => "take.wav"
  "take.wav", "/dev/shm/ep2/job.json" => "/dev/shm/ep2/take.wav"
  "take.wav", "/dev/stdin.json"       => "/dev/take.wav"
  "take.wav", "/dev/fd2/job.json"     => "/dev/fd2/take.wav"
  "take.wav", "/proc/self/fdinfo/0"   => "/proc/self/fdinfo/take.wav"
  "take.wav", "/proc/7/fd/0"          => "/proc/7/fd/take.wav"
  "take.wav", "/devel/job.json"       => "/devel/take.wav"
  "take.wav", "/home/dev/job.json"    => "/home/dev/take.wav"
}
