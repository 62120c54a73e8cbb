// These tests run the real main on a simulated machine.
import server/scenarios { CommandResult, read_file, run_command, write_file }
import ./samples { ann, bob, cy, dues, layout_json, offices, roll }

const names: List<Text> = ["members.dat", "dues.dat", "offices.dat"]

fn original() -> List<Text> { [roll([ann(), bob(), cy()]), dues, offices] }

fn muster(command: Str) -> CommandResult { run_command("--data data --store store {command}") }

fn write_set(texts: [Text]) {
  for at, text in texts { write_file("data/{names[at]}", text) }
}

fn set_in(folder: Str) -> List<Text> {
  names.map(name => read_file("{folder}/{name}") else "(missing)")
}

fn with_files(scene: fn()) {
  scenarios.run(main, autostart: false, files: [("store/layout.json", layout_json)], () => {
    write_set(original())
    scene()
  })
}

test "check says what's wrong with each file" with scenarios {
  with_files(() => {
    expect muster("check").exit_code == 0
    write_file("data/members.dat", "3\n{ann()}0000")
    expect muster("check") == CommandResult {
      exit_code: 1,
      stdout: """
        The files fail their checks.
          members.dat: 1 record
            it ends partway through a record
            the count in members.dat says 3
          dues.dat: 2 records
            record 2: its member isn't in members.dat
          offices.dat: 2 records

        """,
    }
  })
}

test "adopt copies a set only if it passes its checks" with scenarios {
  with_files(() => {
    expect muster("adopt").exit_code == 0
    write_file("data/members.dat", "")
    expect muster("adopt").exit_code == 1
    expect set_in("store/copies/000001/files") == original()
    expect read_file("store/copies/000002/SHA256SUMS") is none
  })
}

test "the latest ten copies are kept" with scenarios {
  with_files(() => {
    for _ in 0..11 { expect muster("adopt").exit_code == 0 }
    expect read_file("store/copies/000001/SHA256SUMS") is none
    for number in 2..=11 {
      expect set_in("store/copies/{number.zero_pad(6)}/files") == original()
    }
  })
}

test "a wrong setup is refused" with scenarios {
  with_files(() => {
    expect run_command("--data gone --store store adopt")
      == CommandResult { exit_code: 3, stderr: "muster: gone: no such file or folder\n" }
    expect run_command("--data store --store store adopt").exit_code == 2
    write_file("store/layout.json", `{"files":[]}`)
    expect muster("adopt")
      == CommandResult { exit_code: 2, stderr: "muster: layout.json: it declares no files\n" }
  })
}
