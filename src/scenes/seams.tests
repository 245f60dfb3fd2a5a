// Where a run divides the episode, and how it subdivides a piece that times out.
import server/scenarios
import ../main { with_tool }
import ./support {
  expect_only_pieces_below, expect_orders, expect_plays, master_passages, master_with, passage,
  report_of, sample_episode,
}

test "pieces that time out in either stage are subdivided, and leave no file" with scenarios {
  with_tool(() => {
    report = report_of(master_with("--helper good --timeout 25s --overlap 4s"))
    expect report.gain_db == 2
    expect_plays(report, sample_episode())
    expect report.pieces.size > 10
    expect_only_pieces_below("out", report)
  })
}

test "halves from measuring stay apart for processing" with scenarios {
  with_tool(() => {
    report = report_of(master_with("--helper quick --timeout 50s"))
    expect report.pieces.map(piece => piece.at) == [0, 43]
    expect_plays(report, sample_episode())
  })
}

test "a silence that a cut splits counts as one, until an insert parts it" with scenarios {
  split = `"cuts":[{"start":105,"end":135}],"silences":[{"start":104,"end":150}]`
  parted = `"cuts":[{"start":98,"end":118}],"silences":[{"start":96,"end":150}],`
    + `"inserts":[{"at":128,"file":"ad.wav","samples":4}]`
  passages = [passage("take.wav", -26, -12), passage("ad.wav", -26, -12)]
  with_tool(() => {
    expect_orders(master_passages(230, split, passages), "0-112:0,10@10.00;112-200:10,0@10.00;")
    expect_orders(master_passages(220, parted, passages), "0-102:0,10@10.00;102-204:10,0@10.00;")
  })
}

test "silences that a cut brings together count as one for a piece that times out" with scenarios {
  lists =
    `"cuts":[{"start":62,"end":92}],` + `"silences":[{"start":56,"end":62},{"start":92,"end":109}]`
  with_tool(() => {
    report = master_passages(150, lists, [passage("take.wav", -26, -12)], "--timeout 300s")
    expect_orders(report, "0-67:0,10@10.00;67-120:10,0@10.00;")
  })
}
