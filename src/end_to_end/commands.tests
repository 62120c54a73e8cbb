// `check`, `adopt` and `retyped`, and the setups that muster refuses.
import server/scenarios {
  CommandResult, read_file, remove_file, run_command, start_command, wait, write_file,
}
import ../main { muster, put_flushed, save_on_next_run, set_in, with_files, with_good_copy }
import ../samples { ann }
import ./sets { cut_in_dues, dee_replaces_cy, original }

test "check says what's wrong with each file" with scenarios {
  with_files(() => {
    expect muster("check").exit_code == 0
    write_file("data/members.dat", "3\n{ann()}0000")
    expect muster("check") == CommandResult {
      exit_code: 1,
      stdout: """
        The files fail their checks.
          members.dat: 1 record
            it ends partway through a record
            the count in members.dat says 3
          dues.dat: 2 records
            record 2: its member isn't in members.dat
          offices.dat: 2 records

        """,
    }
  })
}

test "adopt copies a set only if it passes its checks" with scenarios {
  with_files(() => {
    expect muster("adopt").exit_code == 0
    write_file("data/members.dat", "")
    expect muster("adopt").exit_code == 1
    expect set_in("store/copies/000001/files") == original()
    expect read_file("store/copies/000002/SHA256SUMS") is none
  })
}

test "a list is named until it has been retyped" with scenarios {
  with_good_copy(() => {
    put_flushed(cut_in_dues())
    reminder = "To retype: store/incidents/000001/retype.txt (then use `retyped 1`)\n"
    expect muster("recover").stdout.ends_with(reminder)
    expect muster("recover").stdout.ends_with(reminder)
    expect muster("retyped 2").exit_code == 2 and muster("retyped 1").exit_code == 0
    expect muster("recover").stdout == "The files match the good copy.\n"
    expect read_file("store/incidents/000001/retyped.txt")?.contains("Dee") == true
  })
}

test "a wrong setup is refused" with scenarios {
  with_files(() => {
    expect run_command("--data gone --store store adopt")
      == CommandResult { exit_code: 3, stderr: "muster: gone: no such file or folder\n" }
    expect run_command("--data store --store store adopt").exit_code == 2
    write_file("store/layout.json", `{"files":[]}`)
    expect muster("adopt")
      == CommandResult { exit_code: 2, stderr: "muster: layout.json: it declares no files\n" }
    remove_file("store/layout.json")
    expect muster(each("adopt", "check", "recover", "run members", "retyped 1")) == CommandResult {
      exit_code: 2,
      stderr: "muster: store/layout.json: no such file or folder\n",
    }
  })
}

test "a second launcher leaves a running session alone" with scenarios {
  with_good_copy(() => {
    save_on_next_run(dee_replaces_cy())
    first = start_command("--data data --store store run members")
    wait(1500ms)
    expect muster(each("run members", "recover", "adopt"))
      == CommandResult { exit_code: 3, stderr: "muster: another session is still running\n" }
    expect first.wait_for_exit(1m) == 0 and set_in("data") == dee_replaces_cy()
  })
}
