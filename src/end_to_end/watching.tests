// Keeping saves while their session goes on, and what follows if one can't be kept.
import file_details
import io
import sim
import server/scenarios { CommandResult, main_host, power_loss, wait }
import ../main {
  copy_numbers, end_session, good_copy, good_copy_name, list, mode_of, removed_log, save_and_rest,
  save_unflushed, set_in, start_session, with_good_copy, with_kept_save,
}
import ../samples { dues, offices }
import ./sets {
  cut_in_dues, cut_in_last_file, cy_removed, dee_replaces_cy, none_kept, one_kept, original,
  then_ann_is_renamed, then_eli_joins,
}

test "saves are kept as they're made, and the latest is restored after a crash" with scenarios {
  with_good_copy(() => {
    launcher = start_session()
    for set in [dee_replaces_cy(), then_eli_joins()] {
      before = good_copy()
      save_unflushed(set)
      wait(900ms)
      expect good_copy() == before
      wait(1s)
      expect good_copy() == set and removed_log()?.ends_with(cy_removed) == true
    }

    save_unflushed([""])
    expect launcher.stdout() == ""
    result = end_session(launcher, 139)
    expect result.exit_code == 1 and result.stderr == "" and result.stdout.starts_with("CUT SHORT")
    expect result.stdout.contains(
      "isn't in members.dat\nKept during this session: 2 saves.\n{cy_removed}The good copy is back"
    )
    expect set_in("data") == then_eli_joins()

    // The list is made against the latest save, so the crash has only left records to put back.
    listed = (list(1) else "").lines().filter(line => line.contains(" | "))
    expect listed.size == 4 and listed.all(line => line.starts_with("  PUT BACK"))
  })
}

test "a save that's unfit or changes nothing is passed over without a word" with scenarios {
  with_good_copy(() => {
    launcher = start_session()
    left = each(original(), cut_in_dues(), cut_in_last_file(), copy dee_replaces_cy()[..1])
    save_and_rest(left)
    expect copy_numbers() == [1] and list(1) is none and removed_log() is none
    expect set_in("data")[..left.size] == left

    save_unflushed(original())
    expect end_session(launcher, 0) == CommandResult {
      stdout: """
        WHOLE: the files are in order.
          members.dat: 3 records
          dues.dat: 2 records
          offices.dat: 2 records

        """,
    }
  })
}

test "a save that was kept during a pause goes on" with scenarios {
  with_good_copy(() => {
    launcher = start_session()
    save_and_rest(dee_replaces_cy())
    io.open_to_write("/here/data/offices.dat").add("Clerk|4\n")
    result = end_session(launcher, each(0, 139))
    expect result.exit_code == 0 and result.stdout.contains(one_kept)
    expect good_copy()[2] == offices + "Clerk|4\n"
  })
}

test "a save is kept once its last file is closed" with scenarios {
  with_good_copy(() => {
    launcher = start_session()
    save_unflushed(dee_replaces_cy())
    writer = io.open_to_write("/here/data/offices.dat")
    wait(5s)
    expect good_copy() == original()
    writer.close()
    wait(500ms)
    expect good_copy() == dee_replaces_cy()
    expect end_session(launcher, 0).stdout.ends_with(one_kept + cy_removed)
  })
}

test "saves are kept on a disk that can't flush a folder" with scenarios {
  with_good_copy(() => {
    main_host().edit_disk(disk => disk.can_sync_folders = false)
    launcher = start_session()
    save_and_rest(dee_replaces_cy())
    expect end_session(launcher, 0).stdout.ends_with(one_kept + cy_removed)
  })
}

test "a save that can't be read or stored is reported once, and the next is tried" with scenarios {
  with_good_copy(() => {
    launcher = start_session()
    path: Path = match each(0..3) {
      0 => "/here/data/dues.dat"
      1 => "/here/store/copies"
      else => "/here/store/copies/000001/SHA256SUMS"
    }

    mode = mode_of(path) else panic("it's there")
    for _ in 0..2 {
      save_unflushed(dee_replaces_cy())
      file_details.chmod(path, 0)
      wait(2s)
      file_details.chmod(path, mode)
    }

    expect good_copy() == original() and launcher.exit_code() is none
    save_and_rest(then_eli_joins())
    expect good_copy() == then_eli_joins()
    result = end_session(launcher, 0)
    expect result.exit_code == 0 and result.stderr == ""
    expect result.stdout.ends_with(one_kept + none_kept + cy_removed)
  })
}

test "a save isn't tried again until the files change" with scenarios {
  with_good_copy(() => {
    launcher = start_session()
    file_details.chmod("/here/store/copies", 0o500)
    save_and_rest(dee_replaces_cy())
    file_details.chmod("/here/store/copies", 0o700)
    wait(1m)
    expect good_copy() == original()
    expect end_session(launcher, 0).stdout.ends_with("records\n{none_kept}{cy_removed}")
  })
}

test "a copy doesn't take the last of the room from the program" with scenarios {
  with_good_copy(() => {
    launcher = start_session()
    save_unflushed(dee_replaces_cy())
    main_host().edit_disk(disk => disk.free_bytes = (1 << 20) + 100)
    wait(2s)
    expect good_copy() == original() and removed_log() is none
    expect end_session(launcher, 0).stdout.ends_with(none_kept + cy_removed)
  })
}

test "a copy that fails halfway isn't left to take up room" with scenarios {
  with_good_copy(() => {
    launcher = start_session()
    save_unflushed([original()[0], dues.repeat(100), offices])
    main_host().edit_disk(disk => disk.max_file_size = 1000)
    wait(2s)
    expect io.list_names("/here/store/copies") == ["000001"]
    main_host().edit_disk(disk => disk.max_file_size = 1 << 30)
    expect end_session(launcher, 0).stdout.ends_with(none_kept)
  })
}

test "whatever the disk does to the watcher, the session goes on, and its report is true"
    with scenarios {
  set_time_limit(120s)
  with_kept_save(launcher => {
    save_unflushed(then_ann_is_renamed())
    saved_at = Clock.now()
    sim.set_max_delay(5ms)  // Or a task may be held up for seconds, past the waits below.
    simulate(only: [:error, :task_panic, :cancel], () => wait(2s))
    expect launcher.exit_code() is none and launcher.stdout() == "" and launcher.stderr() == ""
    expect set_in("data") == then_ann_is_renamed()

    wait(2s)
    is_kept = good_copy() == then_ann_is_renamed()
    copied_at = io.open("/here/store/copies/{good_copy_name()}/SHA256SUMS").stat().modified.moment()

    result = end_session(launcher, 0)
    said = if is_kept { "Kept during this session: 2 saves.\n" } else { one_kept + none_kept }
    expect result.exit_code == 0 and result.stdout.contains(said)
    expect result.stdout.ends_with(cy_removed)

    // A file that couldn't be examined counts as changed, so a late copy may be a second try.
    if is_kept and copied_at < saved_at + 2s { expect not result.stdout.contains(none_kept) }

    power_loss()
    expect set_in("data") == then_ann_is_renamed() and good_copy() == then_ann_is_renamed()
  })
}
