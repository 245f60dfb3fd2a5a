// Runs that lose their folder, or get another run's inside it.
import file_details
import io
import sim
import server/scenarios { read_file, run_command, start_command, wait, write_file }
import ../main { with_tool }
import ./support {
  Second, as_user, contents_of, expect_only_pieces_below, expect_plays, failure, files_below,
  master_with, names_in, report_of, sample_episode, slow_ep12, wait_for_result,
}

// It has the file names of `slow_ep12` and another gain, and is done in about 12 s.
const quick_ep12 = "job.json --out out --name ep12 --piece 10s --helper quick --jobs 12"

// The ways in which out/ep12 can stop being the folder that a run made.
type Loss = removed | moved | linked | copied | out_removed | out_moved

fn lose_folder(loss: Loss) {
  as_user(() => match loss {
    :removed => io.remove_tree("out/ep12")
    :moved | :linked | :copied => io.rename("out/ep12", "out/moved")
    :out_removed => io.remove_tree("out")
    :out_moved => io.rename("out", "moved")
  })

  if loss is :linked {
    as_user(() => file_details.make_symlink("moved", "out/ep12"))
  }

  if loss is :copied {
    as_user(() => io.make_folders("out/ep12"))
    for name, bytes in contents_of("out/moved") { write_file(name.replace("moved", "ep12"), bytes) }
  }
}

// The inner run's --out is in one of the folders that the outer run made.
table Nesting  | is_in_work_folder: Bool | below: Str {
  direct       | false                   | ""
  deeper       | false                   | "/.ads/2027"
  in_work      | true                    | ""
  deep_in_work | true                    | "/ads"
}

type Ending = succeeds | helper_fails | stopped | output_lost

test "a run whose name is used again neither overwrites nor removes the new pieces" with scenarios {
  is_stopped = each(false, true)
  with_tool(() => {
    first = start_command(slow_ep12)
    wait(1s)
    as_user(() => io.remove_tree("out/ep12"))
    second = report_of(run_command(quick_ep12))
    if is_stopped { first.signal(:term) }
    exit_code = first.wait_for_exit(1h)
    expect_plays(second, sample_episode())
    expect exit_code == (if is_stopped { 143 } else { 1 }) and first.stdout() == ""
    expect names_in("out") == ["ep12"]
  })
}

test "however and whenever a run loses its folder, it fails, and changes nothing under that name" (
  loss: Loss,
  at: Second,
  is_reused: Bool,
  stopped_after: Second?,
) with scenarios {
  with_tool(() => {
    first = start_command(slow_ep12)
    wait(1s * at)
    lose_folder(loss)
    left = contents_of("out/ep12")
    second = if is_reused and loss is not :linked | :copied {
      some(start_command(quick_ep12))
    } else {
      none
    }

    is_stopped = stopped_after is some(seconds) and first.wait_for_exit(1s * seconds) is none
    if is_stopped { first.signal(:term) }
    expect first.wait_for_exit(1h) == (if is_stopped { 143 } else { 1 }) and first.stdout() == ""
    expect contents_of("moved").is_empty() and contents_of("out/moved").is_empty()
    if second is some(process) {
      report = report_of(wait_for_result(process))
      expect_plays(report, sample_episode())
      expect_only_pieces_below("out", report)
      expect names_in("out").filter(name => name != "moved") == ["ep12"]
    } else {
      expect contents_of("out") == left
    }
  })
}

test "a name may be used again between any two of a run's file operations" with scenarios {
  helper_name = each("good", "short")
  operation = each(1..=80)
  with_tool(() => {
    (result, removed) = sim.pause_at_file_operation(
      operation,
      1m,
      () => master_with("--helper {helper_name} --name ep12"),
      _ => {
        had = contents_of("out/ep12")
        as_user(() => io.remove_tree("out/ep12"))
        write_file("out/ep12/0-85.wav", "new")
        had
      },
    )

    // So no operation was left out.
    if operation == 80 { expect removed is none }
    pieces = removed else return
    expect files_below("out") == ["out/ep12/0-85.wav"] and read_file("out/ep12/0-85.wav") == "new"
    expect names_in("out") == ["ep12"]

    // It can only succeed if it was done before its folder was removed.
    expect result.stdout == "" or pieces.has("out/ep12/0-85.wav")
  })
}

test "a run that's stopped leaves a finished run that's inside its folder" with scenarios {
  with_tool(() => {
    outer = start_command(slow_ep12)
    wait(1s)
    promo =
      report_of(run_command("job.json --out out/ep12 --name promo --helper quick --piece 10s"))
    outer.signal(:term)
    expect outer.wait_for_exit(1h) == 143
    expect_plays(promo, sample_episode())
    expect outer.stderr()
      == "mastering: interrupted\nmastering: out/ep12 stays, since it has other folders in it\n"
  })
}

test "wherever a run is put inside another, and however that ends, it keeps its pieces" (
  nesting: Nesting,
  ending: Ending,
  at: Second,
) with scenarios {
  with_tool(() => {
    outer = start_command(
      slow_ep12.replace("good", if ending is :helper_fails { "short" } else { "good" })
    )
    if ending is :output_lost { outer.close_output() }
    wait(500ms * at)
    [work, "ep12"] = names_in("out") else panic("the outer run has two folders")
    out = "out/{if nesting.is_in_work_folder { work } else { "ep12" }}{nesting.below}"
    inner = start_command("job.json --out {out} --name promo --helper quick --piece 10s")
    if ending is :stopped {
      wait(500ms * at)
      outer.signal(:term)
    }

    expect outer.wait_for_exit(1h) == match ending {
      :succeeds => 0
      :helper_fails => 1
      :stopped => 143
      :output_lost => 3
    }

    // A work folder never outlasts its run, so it can't take another.
    expect inner.wait_for_exit(1h) == if nesting.is_in_work_folder { 2 } else { 0 }
    var listed = List<Text>()
    for process in [outer, inner] {
      if process.exit_code() != 0 { continue }
      report = report_of(wait_for_result(process))
      expect_plays(report, sample_episode())
      listed.append(report.pieces.map(piece => piece.file))
    }

    expect files_below("out") == listed.sorted()
    expect names_in("out") == if listed.is_empty() { [] } else { ["ep12"] }
    expect outer.stderr().contains("out/ep12 stays")
      == (ending is not :succeeds and not nesting.is_in_work_folder)
  })
}

test "--out can't be inside a work folder, even one that doesn't exist yet" with scenarios {
  out = "out/.work-ep12-ef90bf5f-2779-4ea5-b1de-599a83c39bc3/ads"
  with_tool(() => {
    expect run_command("job.json --helper good --out {out} --name ep")
      == failure(2, "--out can't be inside another run's work folder")
  })
}

test "a run that has the name of another's piece is left alone, and fails that one" with scenarios {
  with_tool(() => {
    outer = start_command(slow_ep12)
    wait(1s)
    inner =
      report_of(run_command("job.json --out out/ep12 --name 0-10.wav --helper quick --piece 10s"))
    expect outer.wait_for_exit(1h) == 1
    expect_plays(inner, sample_episode())
    expect outer.stderr().starts_with(`mastering: "out/ep12/0-10.wav": it's a folder`)
  })
}

test "a failed run removes the files in its folder, and leaves even an empty folder"
    with scenarios {
  with_tool(() => {
    process = start_command(slow_ep12)
    wait(60s)
    write_file("out/ep12/0-10.wav.log", "a helper's")
    as_user(() => {
      io.make_folders("out/ep12/empty")
      file_details.make_symlink("empty", "out/ep12/link")
    })

    process.signal(:int)
    expect process.wait_for_exit(1h) == 130 and names_in("out") == ["ep12"]
    expect names_in("out/ep12") == ["empty"]
  })
}
