// Rule 11: no power cut undoes a set that has become the good copy. Tests of other subjects cut
// the power too, to see that their work lasts.
import file_details
import io
import system { FileTime }
import server/scenarios { power_loss, wait, write_file }
import ../main {
  copy_numbers, end_session, good_copy, list, muster, names, removed_log, save_and_rest,
  save_on_next_run, save_unflushed, set_in, start_session, with_good_copy, with_kept_save,
}
import ../samples { bob, cy, dues, roll }
import ./sets {
  cy_removed, dee_in_every_file, dee_replaces_cy, none_kept, original, then_ann_is_renamed,
  then_eli_joins,
}

test "a kept save outlasts a power cut or a kill, even in the next save" with scenarios {
  with_good_copy(() => {
    launcher = start_session()
    save_and_rest(dee_replaces_cy())
    save_unflushed(then_eli_joins()[..each(0..3)])
    if each(false, true) { power_loss() } else { launcher.signal(:kill) }

    wait(1s)
    result = muster("recover")
    expect result.exit_code is 0 | 1 and not result.stdout.contains("Kept")
    expect set_in("data") == dee_replaces_cy() and good_copy() == dee_replaces_cy()
  })
}

test "a power cut doesn't bring back what a kept save corrected" with scenarios {
  with_good_copy(() => {
    launcher = start_session()

    // The original files would pass for a finished save that came after this one.
    corrected: List<Text> = [
      roll([samples.member(1, "Anne"), bob(), cy()]),
      dues.replace("05|25", "05|30"),
      "Chair|2\nBugler|\n",
    ]
    save_and_rest(corrected)
    power_loss()
    expect launcher.wait_for_exit(1s) == 137 and muster("recover").exit_code == 0
    expect set_in("data") == corrected and good_copy() == corrected
  })
}

test "what a failed flush lost is written again before anything relies on it" with scenarios {
  with_good_copy(() => {
    launcher = start_session()
    save_unflushed(dee_replaces_cy())
    scenarios.set_disk_fault(:error_after(1))  // The first sync is of the good copies' folder.
    wait(2s)
    scenarios.set_disk_fault(:ok)

    // The save goes on. A flush would now succeed, and still not save members.dat.
    io.open_to_write("/here/data/offices.dat").add("Clerk|4\n")
    wait(2s)
    expect good_copy() == original()

    saves_again = each(false, true)
    if saves_again { save_and_rest(then_eli_joins()) }
    left = set_in("data")
    expect (good_copy() == left) == saves_again
    expect end_session(launcher, 0).stdout.ends_with(none_kept + cy_removed)
    power_loss()
    expect set_in("data") == left and good_copy() == left
  })
}

test "whatever fails while a save is kept, none is undone and no other session's copy is lost"
    with scenarios {
  set_time_limit(120s)
  with_kept_save(_ => {
    save_unflushed(then_ann_is_renamed())
    simulate(() => wait(2s))
    kept = good_copy()
    expect kept == dee_replaces_cy() or kept == then_ann_is_renamed()

    power_loss()
    expect copy_numbers().filter(number => number > 10).size is 1 | 2
    for number in 2..=10 {
      expect set_in("store/copies/{number.zero_pad(6)}/files") == original()
    }

    for number in copy_numbers() {
      expect not set_in("store/copies/{number.zero_pad(6)}/files").has("(missing)")
    }

    expect muster("recover").exit_code is 0 | 1

    // Of a save that wasn't kept yet, the power cut may have spared only some files.
    for at, text in set_in("data") { expect text == kept[at] or text == then_ann_is_renamed()[at] }
  })
}

test "a recovery that's stopped while it keeps a finished save still keeps it" with scenarios {
  with_good_copy(() => {
    launcher = start_session()
    save_unflushed(dee_in_every_file())
    launcher.signal(:kill)
    wait(1s)
    io.sync_tree("/here/data")

    _ = simulate(() => muster("recover"))
    expect muster("recover").exit_code == 0 and good_copy() == dee_in_every_file()
  })
}

// Takes a save through this command under faults, perhaps tries again, and then cuts the power.
fn cut_power_after(command: Str) {
  with_good_copy(() => {
    if command == "run members" {
      save_on_next_run(dee_in_every_file())
    } else {
      save_unflushed(dee_in_every_file())
    }

    _ = simulate(() => muster(command))
    if each(false, true) {
      _ = muster(if command == "adopt" { "adopt" } else { "recover" })
    }

    is_kept = good_copy() == dee_in_every_file()
    power_loss()
    expect muster("recover").exit_code is 0 | 1
    if is_kept {
      expect good_copy() == dee_in_every_file() and set_in("data") == dee_in_every_file()
    }
  })
}

test "whatever fails, no power cut undoes a set that a session made the good copy" with scenarios {
  set_time_limit(120s)
  cut_power_after("run members")
}

test "whatever fails, no power cut undoes a set that a recovery made the good copy" with scenarios {
  set_time_limit(120s)
  cut_power_after("recover")
}

test "whatever fails, no power cut undoes a set that was adopted" with scenarios {
  set_time_limit(120s)
  cut_power_after("adopt")
}

fn times_now() -> List<FileTime> {
  names.map(name => io.open("/here/data/{name}").stat().modified)
}

// Plays a disk that has lost a save, and gives a file back with its earlier bytes and time.
fn bring_back(name: Str, text: Str, time: FileTime) {
  write_file("data/{name}", text)
  file_details.set_times("/here/data/{name}", time, time)
}

test "files that come back as the session found them don't replace the session's copy"
    with scenarios {
  with_good_copy(() => {
    times = times_now()
    launcher = start_session()
    save_and_rest(dee_in_every_file())
    launcher.signal(:kill)
    wait(1s)
    for at, name in names { bring_back(name, original()[at], times[at]) }

    result = muster("recover")
    expect result.exit_code == 1 and result.stdout.starts_with("CUT SHORT")
    expect set_in("data") == dee_in_every_file() and good_copy() == dee_in_every_file()
    listed = list(1) else ""
    expect listed.contains("PUT BACK    number: 000004")
      and listed.contains("PUT BACK    member: 4")
    expect removed_log() is none
  })
}

test "no file that comes back from before the good copy changes it, or has a record called removed"
    with scenarios {
  with_good_copy(() => {
    times = times_now()
    launcher = start_session()
    save_and_rest(dee_in_every_file())
    launcher.signal(:kill)
    wait(1s)

    lost = each(1..8)
    for at, name in names {
      if (lost >> at) % 2 == 1 { bring_back(name, original()[at], times[at]) }
    }

    expect muster("recover").exit_code == 1
    expect set_in("data") == dee_in_every_file() and good_copy() == dee_in_every_file()
    expect (list(1) else "").lines().all(line => not line.starts_with("  REMOVED     member"))
  })
}
