// Which of the good copies stay in the store.
import file_details
import io
import server/scenarios { power_loss, read_file, wait, write_file }
import ../main {
  copy_numbers, end_session, good_copy, muster, put_flushed, save_and_rest, save_unflushed, set_in,
  start_session, with_files, with_good_copy,
}
import ../samples { ann, bob, dues, offices, roll }
import ./sets { cut_in_dues, cy_removed, dee_replaces_cy, one_kept, original, then_eli_joins }

test "the latest ten copies are kept" with scenarios {
  with_files(() => {
    for _ in 0..11 { expect muster("adopt").exit_code == 0 }
    expect read_file("store/copies/000001/SHA256SUMS") is none
    for number in 2..=11 {
      expect set_in("store/copies/{number.zero_pad(6)}/files") == original()
    }
  })
}

test "copies are pruned in the order of their numbers, and other names are left alone"
    with scenarios {
  with_files(() => {
    strays = ["1", "000000", "0000002", "-00003", "notes"]
    for name in strays { write_file("store/copies/{name}/mine", "") }
    for number in 999_992..=1_000_002 { write_file("store/copies/{number}/mine", "") }
    expect muster("adopt").exit_code == 0
    expect set_in("store/copies/1000003/files") == original()
    expect strays.all(name => read_file("store/copies/{name}/mine") is not none)
    for number in 999_992..=1_000_002 {
      expect (read_file("store/copies/{number}/mine") is none) == (number < 999_994)
    }
  })
}

test "whatever fails while copies are pruned, the latest ten are whole" with scenarios {
  with_good_copy(() => {
    for _ in 0..9 { expect muster("adopt").exit_code == 0 }
    put_flushed(dee_replaces_cy())
    _ = simulate(() => muster("adopt"))
    power_loss()

    is_published = read_file("store/copies/000011/SHA256SUMS") is not none
    for number in (if is_published { 2 } else { 1 })..=10 {
      expect set_in("store/copies/{number.zero_pad(6)}/files") == original()
    }

    put_flushed(cut_in_dues())
    expect muster("recover").exit_code == 1
    expect set_in("data") == if is_published { dee_replaces_cy() } else { original() }
  })
}

test "a session takes only one of the ten places, however it ends" with scenarios {
  with_good_copy(() => {
    for _ in 0..9 { expect muster("adopt").exit_code == 0 }
    nine_before = copy copy_numbers()[1..]
    launcher = start_session()
    for number in 11..=22 {
      save_and_rest([roll([ann(), bob(), samples.member(3, "Cy {number}")]), dues, offices])
      expect copy_numbers() == nine_before + [number]
    }

    save_unflushed(dee_replaces_cy())
    if each(false, true) {
      expect end_session(launcher, 0).stdout.contains("Kept during this session: 12 saves.")
    } else {
      launcher.signal(:kill)
      wait(1s)
      expect muster("recover").exit_code == 0
    }

    expect io.list_names("/here/store/copies").size == 10
    expect copy_numbers() == nine_before + [23] and good_copy() == set_in("data")

    // The next session has a place of its own.
    next = start_session()
    save_and_rest(then_eli_joins())
    expect end_session(next, 0).exit_code == 0
    expect copy_numbers() == copy nine_before[1..] + [23, 24]
  })
}

test "a session that an earlier version left is recovered, and no copy is taken for its own"
    with scenarios {
  with_good_copy(() => {
    expect muster("adopt").exit_code == 0
    write_file("store/session.json", `{"modified":{"members.dat":"1"}}`)
    save_unflushed(dee_replaces_cy())
    result = muster("recover")
    expect result.exit_code == 0 and result.stderr == "" and copy_numbers() == [1, 2, 3]
  })
}

test "a save counts as kept even if an old copy can't be removed" with scenarios {
  with_good_copy(() => {
    for _ in 0..9 { expect muster("adopt").exit_code == 0 }
    file_details.chmod("/here/store/copies/000001/files", 0o500)
    launcher = start_session()
    save_and_rest(dee_replaces_cy())
    result = end_session(launcher, 0)
    expect result.stdout.starts_with("SMALLER") and result.stdout.ends_with(one_kept + cy_removed)
  })
}
