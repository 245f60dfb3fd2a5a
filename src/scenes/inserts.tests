// Runs with inserts that are leveled apart from the rest.
import server/scenarios { run_command, write_file }
import ../main { with_tool }
import ./support {
  expect_orders, failure, master_passages, master_with, passage, report_of, sample_job,
  without_spaces,
}

test "an intro that's kept doesn't hold the talk back" with scenarios {
  lists = `"inserts":[{"at":0,"file":"intro.wav","samples":30,"level":"keep"}]`
  passages = [passage("take.wav", -26, -12), passage("intro.wav", -14, -1.5)]
  with_tool(() => {
    expect_orders(
      master_passages(200, lists, passages),
      "0-30:0,0@0.00;30-130:0,10@10.00;130-230:10,0@10.00;",
    )
  })
}

test "an ad in a cut gets its own gain, and the talk on both sides gets one" with scenarios {
  lists = `"cuts":[{"start":60,"end":80}],`
    + `"inserts":[{"at":70,"file":"ad.wav","samples":40,"level":"own"}]`
  passages = [
    passage("take.wav", -20, -10),
    passage("take.wav", -26, -15, from: 80),
    passage("ad.wav", -12, -3),
  ]
  with_tool(() => {
    expect_orders(
      master_passages(140, lists, passages),
      "0-60:0,0@6.04;60-100:0,0@-4.00;100-160:0,0@6.04;",
    )
  })
}

test "inserts of every level can play one after another" with scenarios {
  lists = `"inserts":[{"at":50,"file":"outro.wav","samples":20,"level":"own","target":-20.5},`
    + `{"at":0,"file":"ad.wav","samples":20,"level":"own"},`
    + `{"at":0,"file":"intro.wav","samples":20,"level":"keep"},`
    + `{"at":0,"file":"sting.wav","samples":10,"level":"episode"}]`
  passages = [
    passage("take.wav", -24, -12),
    passage("ad.wav", -30, -8),
    passage("intro.wav", -10, 0.5),
    passage("sting.wav", -20, -6),
    passage("outro.wav", -14, -2),
  ]
  with_tool(() => {
    expect_orders(
      master_passages(50, lists, passages),
      "0-20:0,0@7.00;20-40:0,0@-1.50;40-100:0,0@5.00;100-120:0,0@-6.50;",
    )
  })
}

test "a long insert is divided and gated by itself, and so is the talk after it" with scenarios {
  lists = `"silences":[{"start":110,"end":120}],`
    + `"inserts":[{"at":0,"file":"promo.wav","samples":260,"level":"own"}]`
  passages = [
    passage("take.wav", -22, -11),
    passage("promo.wav", -18, -9),
    passage("promo.wav", -50, -40, from: 100),
    passage("promo.wav", -18, -7, from: 200),
  ]
  with_tool(() => {
    expect_orders(
      master_passages(200, lists, passages, "--overlap 8s"),
      "0-100:0,80@2.00;100-200:80,60@2.00;200-260:80,0@2.00;260-375:0,80@6.00;375-460:80,0@6.00;",
    )
  })
}

test "an episode may have no rest, and one file may be leveled in two ways" with scenarios {
  lists = `"cuts":[{"start":0,"end":50}],`
    + `"inserts":[{"at":10,"file":"ad.wav","samples":20,"level":"own"},`
    + `{"at":20,"file":"ad.wav","samples":20,"level":"keep"},`
    + `{"at":30,"file":"hush.wav","samples":5,"level":"own"}]`
  passages = [passage("ad.wav", -25, -12), passage("hush.wav", -80, -65)]
  with_tool(() => {
    report = master_passages(50, lists, passages, "--loudness=-19")
    expect_orders(report, "0-20:0,0@6.00;20-40:0,0@0.00;40-45:0,0@0.00;")
    expect report.loudness is none and report.peak is none and report.samples == 45
    expect report.gain_db == 0 and not report.limited_by_peak
  })
}

test "the halves of an insert that times out, in either stage, get its gain" with scenarios {
  lists = `"inserts":[{"at":40,"file":"ad.wav","samples":100,"level":"own"}]`
  passages = [passage("take.wav", -23, -10), passage("ad.wav", -13, -2)]
  with_tool(() => {
    // The helper takes 100 s to measure the ad, and 300 s to process it.
    expect_orders(
      master_passages(80, lists, passages, "--timeout 200s"),
      "0-40:0,0@7.00;40-90:0,10@-3.00;90-140:10,0@-3.00;140-180:0,0@7.00;",
    )
    expect_orders(
      master_passages(80, lists, passages, "--timeout 90s --shortest 1s"),
      "0-20:0,10@7.00;20-40:10,0@7.00;"
        + "40-65:0,10@-3.00;65-90:10,10@-3.00;90-115:10,10@-3.00;115-140:10,0@-3.00;"
        + "140-160:0,10@7.00;160-180:10,0@7.00;",
    )
  })
}

test "an insert that's apart is listed by its helper's name for it, and moves no chapter"
    with scenarios {
  with_tool(() => {
    write_file("ep2/job.json", sample_job.replace(`"samples":5`, `"samples":5,"level":"keep"`))
    write_file("answers.json", `{"0":{"loudness":null,"peak":null}}`)
    result = run_command("ep2/job.json --out out --helper scripted")
    listed = `"leveled_inserts":[{"file":"ep2/intro.wav","at":0,"samples":5,"level":"keep",`
      + `"loudness":null,"peak":null,"gain_db":0.00,"limited_by_peak":false}],`
    expect without_spaces(result.stdout).contains(listed)
    expect report_of(result).chapters.map(chapter => chapter.at) == [15]
  })
}

test "an insert that's kept can't have a target" with scenarios {
  with_tool(() => {
    write_file(
      "job.json",
      sample_job.replace(`"samples":5`, `"samples":5,"level":"keep","target":-18`),
    )
    expect master_with("--helper good")
      == failure(2, `job.json: "inserts[0]": can only have a target if its level is "own"`)
  })
}
