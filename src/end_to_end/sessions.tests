// What `run` makes of a session's end, and when it won't start the program.
import server/scenarios {
  CommandResult, main_host, power_loss, remove_file, start_command, wait, write_file,
}
import ../main { list, muster, save_on_next_run, set_in, with_good_copy }
import ../samples { ann, bob, cy, dee, layout_json, offices, roll }
import ./sets { bugler_removed, cut_in_last_file, dee_replaces_cy, original }

test "a session's finished save becomes the good copy" with scenarios {
  with_good_copy(() => {
    save_on_next_run(dee_replaces_cy())
    expect muster("run members") == CommandResult {
      stdout: """
        SMALLER: the files are in order, and some records were removed on purpose.
          members.dat: 3 records
          dues.dat: 3 records
          offices.dat: 2 records
        Removed from members.dat: number: 000003 | name: Cy | joined: 19990131

        """,
    }

    power_loss()
    expect set_in("data") == dee_replaces_cy()
      and set_in("store/copies/000002/files") == dee_replaces_cy()
  })
}

test "a crash after the save costs nothing" with scenarios {
  with_good_copy(() => {
    save_on_next_run(dee_replaces_cy())
    expect muster("run crashing").exit_code == 0
    expect set_in("store/copies/000002/files") == dee_replaces_cy()
  })
}

test "a crash between two files is undone" with scenarios {
  with_good_copy(() => {
    save_on_next_run(dee_replaces_cy()[..1])
    result = muster(each("run members", "run wrapped"))
    expect result.exit_code == 1
    expect result.stdout.contains("got as far as members.dat, and never began dues.dat")
    expect set_in("data") == original() and list(1)?.contains("Dee") == true
  })
}

test "a last file that's cut between records is kept after exit code 0, and the rest named"
    with scenarios {
  with_good_copy(() => {
    save_on_next_run(cut_in_last_file())
    result = muster("run wrapped")
    expect result.exit_code == 0 and result.stdout.ends_with(bugler_removed)
    expect set_in("store/copies/000002/files") == cut_in_last_file()
  })
}

test "a clean exit isn't believed on a full disk" with scenarios {
  with_good_copy(() => {
    save_on_next_run([roll([ann(), bob(), cy()]), "1|20260105|25\n", offices])
    main_host().edit_disk(disk => disk.free_bytes = 100_000)
    result = muster("run members")
    expect result.exit_code == 1 and result.stdout.contains("The disk is full.")
    expect set_in("data") == original()
  })
}

test "records_may_move needs no new adopt, and a new order is kept and not listed" with scenarios {
  with_good_copy(() => {
    write_file(
      "store/layout.json",
      layout_json.replace(`"format"`, `"records_may_move":true,"format"`),
    )
    reordered: List<Text> = [
      roll([cy(), ann(), bob()]),
      "2|20260106|25\n1|20260105|25\n",
      "Bugler|\nChair|1\n",
    ]
    save_on_next_run(reordered[..2])
    expect muster("run members").exit_code == 1
    expect list(1)?.contains("No record differs") == true

    save_on_next_run(reordered)
    expect muster("run members").stdout.starts_with("WHOLE")
    expect set_in("store/copies/000002/files") == reordered
  })
}

test "whatever fails in a session, the set ends up all old or all new" with scenarios {
  with_good_copy(() => {
    save_on_next_run(dee_replaces_cy())
    command = each("run members", "run wrapped")
    result = simulate(() => muster(command))
    left = set_in("data")
    expect muster("recover").exit_code is 0 | 1
    power_loss()

    is_cut_hidden = command == "run wrapped" and left == cut_in_last_file()
    saved = if is_cut_hidden { cut_in_last_file() } else { dee_replaces_cy() }
    if result.exit_code == 0 and result.stdout.contains("SMALLER") {
      expect set_in("data") == saved and result.stdout.contains(bugler_removed) == is_cut_hidden
    }

    if set_in("data") != saved {
      expect set_in("data") == original()
      if left != original() { expect list(1) is not none }
      if left[0].contains(dee()) { expect list(1)?.contains("Dee") == true }
    }

    expect muster("recover").stdout.starts_with("The files match the good copy.")
  })
}

test "the program isn't started on what a dead session left" with scenarios {
  with_good_copy(() => {
    save_on_next_run(dee_replaces_cy())
    first = start_command("--data data --store store run members")
    wait(1500ms)
    first.signal(:kill)
    wait(5s)

    expect muster("adopt").stderr.contains("use `recover`")
    result = muster("run members")
    expect result.exit_code == 1 and result.stdout.contains("wasn't started")
    expect set_in("data") == original()
    expect muster("run members").exit_code == 0 and set_in("data") == dee_replaces_cy()
  })
}

test "the program isn't started without a verified copy that fits the layout" with scenarios {
  with_good_copy(() => {
    save_on_next_run(dee_replaces_cy())
    is_layout_changed = each(false, true)
    if is_layout_changed {
      write_file("store/layout.json", layout_json.replace("\"amount\" }", "\"date\" }"))
    } else {
      remove_file("store/copies/000001/SHA256SUMS")
    }

    result = muster("run members")
    expect result.exit_code == 2 and set_in("data") == original()
    expect result.stderr.contains(
      if is_layout_changed { "doesn't fit" } else { "has been altered" }
    )
  })
}
