// The book's file, through the real main: damage, failing disks, meddling and rival games.
import sim
import server/scenarios {
  HostProcess, read_file, read_file_bytes, run_command, start_command, write_file,
}
import ./main { expect_refusal, practice, with_tool }
import ./week_42 { friday_way, monday_way, tuesday_way }

fn wait_for_screens(player: HostProcess, count: Int) {
  scenarios.wait_for(10s, () => player.stdout().count("\nMother  ") == count)
}

test "something else, or a book that's cut short or damaged, is left alone" with scenarios {
  with_tool(() => {
    _ = practice("--week 42", [monday_way, "see"])
    saved = read_file_bytes("mine") else panic("nothing was saved")
    var damaged = copy saved
    damaged[saved.size - 1] ^= 1
    diary = concat(["Dear diary,\nI practiced all day.\n"])
    for contents in [diary, copy saved[..1], copy saved[..saved.size - 1], damaged] {
      write_file("mine", contents)
      expect_refusal("--book mine", 1, "not a practice book")
      expect_refusal("--week 42 --afresh --book mine", 1, "not a practice book")
    }
  })
}

test "a book that can't be read or written can't be used" with scenarios {
  with_tool(() => {
    for path in [".", "nowhere/mine", "/dev/null"] {
      expect_refusal("--book {path}", 1, "can't use")
    }

    _ = practice("--week 42", [monday_way])
    scenarios.set_disk_fault(each(scenarios.DiskFault.full, :error))
    expect_refusal("--book mine", 1, "can't use")
    expect_refusal("--book mine --afresh", 1, "can't use")
  })
}

test "a start on a disk with no locks leaves no file behind" with scenarios {
  with_tool(() => {
    scenarios.main_host().edit_disk(disk => { disk.has_flock = false })
    expect_refusal("--book mine", 1, "can't use")
  })
}

test "a reply that can't be saved isn't printed" with scenarios {
  with_tool(() => {
    player = start_command("--week 42 --book mine")
    wait_for_screens(player, 1)
    (opening, before) = (player.stdout(), read_file_bytes("mine"))
    scenarios.set_disk_fault(:full)
    player.type_text("s\n")
    expect player.wait_for_exit(10s) == 1 and player.stderr().contains("can't use")
    expect player.stdout() == opening and read_file_bytes("mine") == before
  })
}

test "a kill, a power cut or a failing disk leaves the old book or the new one" with scenarios {
  with_tool(() => {
    _ = practice("--week 42", [monday_way])
    scenarios.check_all_or_nothing("--week 7 --afresh --book mine")
  })
}

test "a book that's copied back during a game stops the game, and is kept" with scenarios {
  line = each("look", "quit")
  with_tool(() => {
    _ = run_command("--week 42 --book backup", input: monday_way)
    backup = read_file_bytes("backup") else panic("nothing was saved")
    player = start_command("--week 7 --book mine")
    wait_for_screens(player, 1)
    opening = player.stdout()
    write_file("mine", backup)
    player.type_text("{line}\n")
    expect player.wait_for_exit(10s) == 1 and player.stderr().contains("can't use")
    expect player.stdout() == opening and read_file_bytes("mine") == backup
    expect practice("", ["book"]).contains("gold star")
  })
}

test "taking back a failed save doesn't write over what I've put there since" with scenarios {
  has_book = each(false, true)
  operation = each(1..=40)
  with_tool(() => {
    if has_book { _ = practice("--week 42", []) }
    before = read_file_bytes("mine") else []
    (run, has_meddled) = sim.pause_at_file_operation(
      operation,
      1m,
      () => run_command("--week 7 --afresh --book mine"),
      _ => {
        if (read_file_bytes("mine") else []) == before { return false }
        write_file("mine", "Dear diary")
        scenarios.main_host().edit_disk(disk => { disk.failing_syncs = 1 })
        true
      },
    )

    if operation == 40 { expect has_meddled is none }  // So no operation was left out.
    if has_meddled == true {
      expect read_file("mine") == "Dear diary"
    } else {
      expect run.exit_code == 0
    }
  })
}

test "a running game keeps others out, and a killed one loses nothing" with scenarios {
  with_tool(() => {
    player = start_command("--week 42 --book mine")
    for shown, line in ["s", "stool", "s", "stool", "s"] {
      wait_for_screens(player, shown + 1)
      expect_refusal("--book mine", 1, "in use")
      expect_refusal("--book ./mine --week 7 --afresh", 1, "in use")
      player.type_text("{line}\n")
    }

    wait_for_screens(player, 6)
    player.signal(:kill)
    _ = player.wait_for_exit(10s)
    next = practice("", [monday_way])
    expect next.contains("with her door open") and next.contains("But after 3 wrong notes")
  })
}

test "two games that start together lose neither's best" with scenarios {
  has_book = each(false, true)
  with_tool(() => {
    if has_book { _ = practice("--week 42", [monday_way]) }
    scenarios.check_concurrent(
      "--week 42 --day tuesday --afresh --book mine",
      "--week 42 --day friday --afresh --book mine",
      busy: ["in use"],
      first_input: tuesday_way,
      second_input: friday_way,
    )
  })
}

test "a start that fails takes nothing from a game that started meanwhile" with scenarios {
  operation = each(1..=40)
  with_tool(() => {
    (_, started) = sim.pause_at_file_operation(
      operation,
      1m,
      () => run_command("--week 7 --book mine"),
      _ => {
        rival = start_command("--week 42 --afresh --book mine")

        // This ends between two of a waiting rival's tries, so it's the first game that fails.
        _ = rival.wait_for_exit(125ms)
        scenarios.main_host().edit_disk(disk => { disk.failing_calls = [0] })
        rival
      },
    )

    if operation == 40 { expect started is none }  // So no operation was left out.
    player = started else return
    scenarios.main_host().edit_disk(disk => { disk.failing_calls = [] })
    if player.exit_code() is some(code) {
      expect code == 1 and player.stderr().contains("in use") and player.stdout() == ""
      return
    }

    player.type_text("{monday_way}\nquit\n")
    expect player.wait_for_exit(10s) == 0 and practice("", ["book"]).contains("gold star")
  })
}
