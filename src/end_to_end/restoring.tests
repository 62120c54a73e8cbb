// Setting a damaged set aside, listing it and restoring the good copy, whatever interrupts that.
import file_details
import io
import server/scenarios { CommandResult, main_host, power_loss, read_file, remove_file, write_file }
import ../main { list, mode_of, muster, names, put_flushed, set_in, with_files, with_good_copy }
import ../samples { ann, bob, dee, dues, roll }
import ./sets { cut_in_dues, dee_replaces_cy, original }

test "recover sets a cut set aside, lists its news and restores" with scenarios {
  with_good_copy(() => {
    put_flushed(cut_in_dues())
    result = muster("recover")
    expect result.exit_code == 1
    expect result.stdout.contains("The save stopped in dues.dat, after 1 complete record.")
    expect set_in("data") == original() and set_in("store/incidents/000001/files") == cut_in_dues()
    expect list(1)?.contains("NEW         number: 000004 | name: Dee") == true
    expect muster("recover").stdout.starts_with("The files match the good copy.")
  })
}

type Payment = first | second | again | flawed
type Payments = List<Payment> where it.size <= 6

table payment_line(payment: Payment) -> Str {
  :first  => "1|20260105|25"
  :second => "2|20260106|25"
  :again  => "2|20270108|25"
  :flawed => "2|soon|25"
}

test "the list on the disk has each extra payment, as often as it's extra" (payments: Payments)
    with scenarios {
  with_good_copy(() => {
    write_file(
      "data/dues.dat",
      payments.map(payment => "{payment_line(payment)}\n").join("") + "1|2",
    )
    expect muster("recover").exit_code == 1
    lines = (list(1) else "").lines()
    for payment in Payment.all {
      fields = payment_line(payment).split('|').list()
      shown = "member: {fields[0]} | paid: {fields[1]} | amount: {fields[2]}"
      label = if payment is :flawed { "UNREADABLE" } else { "NEW       " }
      gain = payments.count(other => other == payment) - Int(payment is :first | :second)
      expect lines.count(line => line == "  {label}  {shown}") == max(gain, 0)
      expect lines.count(line => line.ends_with(shown)) == gain.abs()
    }
  })
}

test "a missing file is restored" with scenarios {
  with_good_copy(() => {
    remove_file("data/dues.dat")
    expect muster("recover").exit_code == 1 and set_in("data") == original()
  })
}

test "wherever a restore stops, a missing file comes back private and the others keep their modes"
    with scenarios {
  set_time_limit(120s)
  with_good_copy(() => {
    missing = names[each(0..3)]
    modes = [0o600, 0o640, 0o666]
    for at, name in names {
      file_details.chmod("/here/data/{name}", modes[at])
      io.sync("/here/data/{name}")  // Or a power cut would undo the chmod.
    }

    remove_file("data/{missing}")

    _ = simulate(() => muster("recover"))
    expect mode_of("/here/data/{missing}") is none | some(0o600)
    expect muster("recover").exit_code is 0 | 1
    for at, name in names {
      expect mode_of("/here/data/{name}") == if name == missing { 0o600 } else { modes[at] }
    }
  })
}

test "nothing is restored from a copy that isn't verified" with scenarios {
  with_files(() => {
    expect muster("recover").stderr.contains("no good copy yet")
    expect muster("adopt").exit_code == 0
    put_flushed(cut_in_dues())
    write_file("store/copies/000001/files/offices.dat", "Chair|2\n")
    result = muster("recover")
    expect result.exit_code == 2 and result.stderr.contains("has been altered")
    expect set_in("data") == cut_in_dues()
  })
}

test "with no room to set files aside, nothing is restored" with scenarios {
  with_good_copy(() => {
    put_flushed(cut_in_dues())
    main_host().edit_disk(disk => disk.free_bytes = 0)
    expect muster("recover").exit_code == 3 and set_in("data") == cut_in_dues()
  })
}

test "whatever fails in a restore, the damaged files are set aside, once" with scenarios {
  with_good_copy(() => {
    put_flushed(cut_in_dues())
    _ = simulate(() => {
      _ = muster("recover")
      muster("recover")
    })

    expect set_in("data") == cut_in_dues()
      or set_in("store/incidents/000001/files") == cut_in_dues()
    expect muster("recover").exit_code is 0 | 1
    power_loss()
    expect set_in("data") == original() and set_in("store/incidents/000001/files") == cut_in_dues()
    expect list(1)?.contains("Dee") == true and list(2) is none
    expect read_file("store/copies/000002/SHA256SUMS") is none
  })
}

test "a restore that's taken up says so, and the program isn't started" with scenarios {
  with_good_copy(() => {
    put_flushed(cut_in_dues())
    file_details.chmod("/here/data", 0o555)
    expect muster("recover").exit_code == 3
    file_details.chmod("/here/data", 0o755)
    expect muster("run members") == CommandResult {
      exit_code: 1,
      stdout: """
        A restore was interrupted, and has now been finished.
        The good copy is back in place. What it replaced is kept as incident 1.
        To retype: store/incidents/000001/retype.txt (then use `retyped 1`)
        The program wasn't started. Start it again when you've read this.

        """,
    }
  })
}

test "a file that's changed during a restore is set aside too" with scenarios {
  with_good_copy(() => {
    put_flushed(cut_in_dues())
    write_file(
      "store/incidents/000001/restoring",
      read_file("store/copies/000001/SHA256SUMS") else "",
    )
    for at, text in cut_in_dues() { write_file("store/incidents/000001/files/{names[at]}", text) }

    // Half restored and then edited, these files pass their checks. They're still a mix.
    mix: List<Text> = [roll([ann(), bob(), dee()]), dues, "Chair|2\nBugler|\n"]
    put_flushed(mix)
    expect muster("recover").exit_code == 1 and set_in("data") == original()
    expect set_in("store/incidents/000001/files") == cut_in_dues()
    expect set_in("store/incidents/000002/files") == mix
    expect muster("recover").exit_code == 0
  })
}

// Dee is in the second good copy, and then a save is cut in dues.dat.
fn with_cut_after_second_copy(scene: fn()) {
  with_good_copy(() => {
    put_flushed(dee_replaces_cy())
    expect muster("adopt").exit_code == 0
    write_file("data/dues.dat", "1|20260105|25\n1|20270109|40\n1|2")
    scene()
  })
}

test "a restore that's taken up from an older copy lists what that copy lacks" with scenarios {
  with_cut_after_second_copy(() => {
    file_details.chmod("/here/data", 0o555)
    expect muster("recover").exit_code == 3 and list(1) is not none
    file_details.chmod("/here/data", 0o755)

    // This is what NOTES.md says to do if the last good copy has been altered.
    io.remove_tree("/here/store/copies/000002")
    expect muster("recover").exit_code == 1 and set_in("data") == original()
    expect list(2)?.contains("NEW         number: 000004 | name: Dee") == true
  })
}

test "wherever a restore stops and whatever changes next, each record is restored or listed"
    with scenarios {
  set_time_limit(120s)
  with_cut_after_second_copy(() => {
    // How the list shows each record that only some of the sets have.
    var wanted: List<(Text, Text)> = [
      (dee(), "number: 000004 | name: Dee | joined: 19990131"),
      ("1|20270109|40", "member: 1 | paid: 20270109 | amount: 40"),
    ]

    _ = simulate(() => muster("recover"))
    if each(false, true) { io.remove_tree("/here/store/copies/000002") }
    if each(false, true) {
      write_file("data/offices.dat", "Chair|2\n")
      wanted.push(("Chair|2", "office: Chair | holder: 2"))
    }

    expect muster("recover").exit_code is 0 | 1
    lists = [1, 2, 3].filter_map(number => list(number)).join("")
    for (record, shown) in wanted {
      expect set_in("data").join("").contains(record)
        or ["NEW         ", "CHANGED     "].any(label => lists.contains("{label}{shown}"))
    }
  })
}
