// There's only a joining list if every piece in it is a finished file.
import file_details
import io
import system
import server/scenarios { main_host, read_file, start_command, wait, write_file }
import ../main { with_tool }
import ./support {
  Second, as_user, expect_only_pieces_below, expect_plays, failure, files_below, master_with,
  names_in, report_of, sample_episode, slow_ep12, unedited_job, wait_for_result,
}

type Mishap = deleted | moved | made_a_folder | made_a_link | emptied

fn damage(file: Str, mishap: Mishap) {
  path = system.any_path(file)
  as_user(() => {
    if mishap is :moved { io.rename(path, "{path}.old") } else { io.remove(path) }
    match mishap {
      :deleted | :moved => {}
      :made_a_folder => io.make_folders(path)
      :made_a_link => file_details.make_symlink("nothing.wav", path)
      :emptied => io.save(path, "")
    }
  })
}

test "a piece that the helper synced survives a power cut, and nothing else is left"
    with scenarios {
  with_tool(() => {
    report = report_of(master_with("--helper good --name ep12 --piece 30s --timeout 70s"))
    losses = each(0..10)
    main_host().edit_disk(disk => disk.restart(losses))
    expect_plays(report, sample_episode())
    expect names_in("out") == ["ep12"]
    expect_only_pieces_below("out", report)
  })
}

test "there's no joining list if a piece is short or missing" with scenarios {
  with_tool(() => {
    prefix = "couldn't process samples 0 to 85 of the episode: the helper wrote"
    expect master_with("--helper short") == failure(1, "{prefix} 84 samples, and not 85")
    expect master_with("--helper forgetful") == failure(1, "{prefix} no file")

    write_file("job.json", unedited_job)
    expect master_with("--helper short --name ep")
      == failure(1, "{prefix.replace("85", "120")} 119 samples, and not 120")
    expect names_in("out").is_empty()
  })
}

test "there's no joining list if a finished piece is deleted during the run" with scenarios {
  with_tool(() => {
    process = start_command(slow_ep12)
    wait(60s)
    expect read_file("out/ep12/0-10.wav") is not none
    as_user(() => io.remove("out/ep12/0-10.wav"))
    expect process.wait_for_exit(1h) == 1 and process.stdout() == ""
    expect process.stderr() == "mastering: out/ep12/0-10.wav is no longer a file\n"
    expect names_in("out").is_empty()
  })
}

test "whatever becomes of the finished pieces, there's a list just if they're all still files" (
  mishaps: [Mishap?; 8],
  at: Second,
) with scenarios {
  with_tool(() => {
    process = start_command(slow_ep12)
    wait(55s + 400ms * at)
    var gone = List<Text>()
    for i, file in files_below("out/ep12") {
      mishap = mishaps[i] else continue
      damage(file, mishap)
      if mishap is not :emptied { gone.push(file) }
    }

    expect process.wait_for_exit(1h) == if gone.is_empty() { 0 } else { 1 }
    if gone.is_empty() {
      report = report_of(wait_for_result(process))
      expect report.pieces.all(piece => read_file(piece.file) is not none)
    } else {
      named = process.stderr().words().filter(word => word.ends_with(".wav"))
      expect named.sorted().join(" ") == gone.join(" ")
      expect process.stdout() == "" and files_below("out").is_empty()
    }
  })
}

test "a folder, or a link to nothing, doesn't pass for a finished piece" with scenarios {
  name = each("makes_folder", "makes_link")
  with_tool(() => {
    expect master_with("--helper {name}")
      == failure(1, "couldn't process samples 0 to 85 of the episode: the helper wrote no file")
    expect names_in("out").is_empty()
  })
}
