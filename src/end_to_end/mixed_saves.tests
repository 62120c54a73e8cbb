// Rules 7 and 12: telling one save of a session from the next, so that no mix of them is kept.
import file_changes
import file_details
import io
import sim
import server/scenarios { wait }
import ../main {
  end_session, good_copy, list, muster, names, save_and_rest, save_unflushed, set_in, start_session,
  with_good_copy,
}
import ../samples { roll }
import ./sets {
  cut_in_last_file, cy_removed, dee_replaces_cy, none_kept, original, then_ann_is_renamed,
  then_eli_joins,
}

test "a save that comes while another is being read or stored isn't mixed with it" with scenarios {
  set_time_limit(120s)
  with_good_copy(() => {
    launcher = start_session()
    save_unflushed(dee_replaces_cy())
    wait(950ms)

    // A mix of these two would pass its checks.
    operation = each(1..=300)
    (_, saved) = sim.pause_at_file_operation(
      operation,
      1m,
      () => wait(600ms),
      _ => save_unflushed(then_ann_is_renamed()),
    )
    if operation == 300 { expect saved is none }  // So no operation was left out.

    expect [original(), dee_replaces_cy(), then_ann_is_renamed()].has(good_copy())
    wait(2s)
    expect good_copy() == set_in("data")
    expect not end_session(launcher, 0).stdout.contains(none_kept)
  })
}

test "a save that pauses isn't mixed with the kept one, even if the times hide it" with scenarios {
  with_good_copy(() => {
    launcher = start_session()
    save_and_rest(dee_replaces_cy())
    earlier = io.open("/here/data/members.dat").stat().modified
    save_unflushed(then_ann_is_renamed()[..1])
    file_details.set_times("/here/data/members.dat", earlier, earlier)
    wait(2s)
    expect good_copy() == dee_replaces_cy()

    save_and_rest(then_ann_is_renamed())
    expect good_copy() == then_ann_is_renamed()
    expect end_session(launcher, 0).stdout.ends_with("2 saves.\n{cy_removed}")
  })
}

// A save that gets to the last file, and may miss the others. It adds a record to each that it
// writes, or changes no byte.
data Pass { writes_roll: Bool, writes_dues: Bool, adds: Bool }

fn make_pass(pass: Pass, number: Int) {
  texts = set_in("data")
  members = texts[0].lines()[1..].map(line => "{line}\n")
  longer: List<Text> = [
    roll(members + [samples.member(number + 4, "Dee")]),
    texts[1] + "1|20270108|{number}\n",
    texts[2] + "Usher {number}|1\n",
  ]

  for at, is_written in [pass.writes_roll, pass.writes_dues, true] {
    if not is_written { continue }
    file_changes.create("/here/data/{names[at]}", durable: false)
      .add(if pass.adds { longer[at] } else { texts[at] })
    wait(10ms)
  }
}

test "a save that missed a file never changes the good copy, whatever saves came before it"
    with scenarios {
  set_time_limit(120s)
  with_good_copy(() => {
    passes = List.filled_by(3, number => Pass {
      writes_roll: each(true, false),
      writes_dues: each(true, false),
      adds: number > 0 or each(true, false),
    })

    launcher = start_session()
    var expected = original(), is_whole = false
    for number, pass in passes {
      make_pass(pass, number)

      // A write to the last file alone is the same save going on.
      if pass.writes_roll or pass.writes_dues { is_whole = pass.writes_roll and pass.writes_dues }
      if is_whole { expected = set_in("data") }
      if number + 1 < passes.size or each(false, true) {
        wait(2s)
        expect good_copy() == expected
      }
    }

    is_kept = set_in("data") == expected
    result = if each(false, true) {
      end_session(launcher, 0)
    } else {
      launcher.signal(:kill)
      wait(1s)
      muster("recover")
    }

    expect result.exit_code == u8(Int(not is_kept))
    expect good_copy() == expected and set_in("data") == expected
  })
}

fn set_store_mode(mode: u16) {
  file_details.chmod("/here/store/copies", mode)
  file_details.chmod("/here/store", mode)
}

test "a save that misses the roll isn't mixed with an earlier one that wasn't kept" with scenarios {
  with_good_copy(() => {
    launcher = start_session()
    match each(0..3) {
      0 => {
        // The store refuses it, and can't even note that it was seen.
        set_store_mode(0o500)
        save_and_rest(dee_replaces_cy())
        set_store_mode(0o700)
      }
      1 => {
        // It misses dues.dat.
        save_unflushed(dee_replaces_cy()[..1])
        io.open_to_write("/here/data/offices.dat").add("Clerk|4\n")
        wait(2s)
      }
      else => {
        // It follows one that was fit, and waits because it lacks a file's end.
        save_and_rest(original())
        save_and_rest(cut_in_last_file())
      }
    }

    make_pass(Pass { writes_roll: false, writes_dues: true, adds: true }, 1)
    if each(false, true) { wait(2s) }
    result = end_session(launcher, 0)
    expect result.exit_code == 1 and result.stdout.contains("The save never began members.dat.")
    expect good_copy() == original() and list(1)?.contains("Dee") == true
  })
}

test "a save that pauses is kept in the end, whatever saves came before it" with scenarios {
  with_good_copy(() => {
    launcher = start_session()
    save_and_rest(original())
    save_unflushed(dee_replaces_cy())
    if each(false, true) { wait(2s) }

    save_and_rest(then_eli_joins()[..1])
    make_pass(Pass { writes_roll: false, writes_dues: true, adds: true }, 1)
    left = set_in("data")
    expect end_session(launcher, 0).exit_code == 0 and good_copy() == left
  })
}
