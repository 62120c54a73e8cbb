// Runs the real main on a simulated machine, for the tests in end_to_end/, which has a file for
// each subject.
import file_changes
import file_details
import sim
import tasks
import server/scenarios {
  CommandResult, HostProcess, main_host, power_loss, read_file, remove_file, run_command,
  start_command, wait, write_file,
}
import ./end_to_end/sets {
  cut_in_dues, cut_in_last_file, cy_removed, dee_replaces_cy, none_kept, one_kept, original,
  then_ann_is_renamed, then_eli_joins,
}
import ./samples { dues, layout_json, offices, roll }

pub const names: List<Text> = ["members.dat", "dues.dat", "offices.dat"]

// Plays a scene on a machine that has the example's layout and the original files.
pub fn with_files(scene: fn()) {
  files: [(Str, [u8])] = [("store/layout.json", layout_json)]
  scenarios.run(main, autostart: false, files: files, other_programs: old_program, () => {
    put_flushed(original())
    scene()
  })
}

pub fn with_good_copy(scene: fn()) {
  with_files(() => {
    expect muster("adopt").exit_code == 0
    scene()
  })
}

// Starts a session that has kept `dee_replaces_cy`, on a store with all ten places taken.
pub fn with_kept_save(scene: fn(HostProcess)) {
  with_good_copy(() => {
    for _ in 0..9 { expect muster("adopt").exit_code == 0 }
    launcher = start_session()
    save_and_rest(dee_replaces_cy())
    scene(launcher)
  })
}

pub fn muster(command: Str) -> CommandResult { run_command("--data data --store store {command}") }

// Plays the old program, which empties and rewrites each file with the one in next/. It crashes at
// a file that isn't there, or after its save if it's called "crashing". If it's called "wrapped",
// it exits with 0 even then.
fn old_program(name: Str) -> u8 {
  if name == "waiting" { return wait_for_exit_code() }

  for file in names {
    _ = tasks.sleep(1s)
    _ = {
      text = io.read("/here/next/{file}")
      file_changes.create("/here/data/{file}", durable: false).add(text)
    } catch _ {
      return if name == "wrapped" { 0 } else { 139 }
    }
  }

  if name == "crashing" { 139 } else { 0 }
}

// Plays a program whose saves are made by the test, which then gives it an exit code.
fn wait_for_exit_code() -> u8 {
  while tasks.sleep(100ms) is :woke {
    code = io.read_text("/here/exit_code") catch _ { continue }
    return u8(code.to_int() else continue)
  }

  139
}

// Starts a session in which the test makes the saves, until it calls `end_session`.
pub fn start_session() -> HostProcess {
  remove_file("exit_code")
  launcher = start_command("--data data --store store run waiting")
  wait(500ms)
  launcher
}

pub fn end_session(launcher: HostProcess, code: Int) -> CommandResult {
  write_file("exit_code", "{code}")
  exit_code = launcher.wait_for_exit(1m) else panic("the session didn't end")
  CommandResult { exit_code, stdout: launcher.stdout(), stderr: launcher.stderr() }
}

// Puts the first files in the data folder at once, and safely on the disk, as an editor would.
pub fn put_flushed(texts: [Text]) {
  for at, text in texts { write_file("data/{names[at]}", text) }
}

// Rewrites the first files now, as the old program does: one after another, with no flush.
pub fn save_unflushed(texts: [Text]) {
  for at, text in texts {
    file_changes.create("/here/data/{names[at]}", durable: false).add(text)
    wait(10ms)
  }
}

// The same, and then waits long enough for the watcher to have looked at them.
pub fn save_and_rest(texts: [Text]) {
  save_unflushed(texts)
  wait(2s)
}

// Writes nothing to the data folder yet. `old_program` saves these files when it's next run.
pub fn save_on_next_run(texts: [Text]) {
  for at, text in texts { write_file("next/{names[at]}", text) }
}

pub fn set_in(folder: Str) -> List<Text> {
  names.map(name => read_file("{folder}/{name}") else "(missing)")
}

pub fn copy_numbers() -> List<Int> {
  io.list_names("/here/store/copies").filter_map(name => name.to_int())
}

pub fn good_copy_name() -> Text { (copy_numbers().max() else 0).zero_pad(6) }

pub fn good_copy() -> List<Text> { set_in("store/copies/{good_copy_name()}/files") }

// Returns an incident's retyping list.
pub fn list(incident: Int) -> Text? {
  read_file("store/incidents/{incident.zero_pad(6)}/retype.txt")
}

pub fn removed_log() -> Text? { read_file("store/removed.txt") }

pub fn mode_of(path: Path) -> Int? { file_details.metadata(path, follow: true)?.mode }

test "saves are kept as they're made, and the latest is restored after a crash" with scenarios {
  with_good_copy(() => {
    launcher = start_session()
    for set in [dee_replaces_cy(), then_eli_joins()] {
      before = good_copy()
      save_unflushed(set)
      wait(900ms)
      expect good_copy() == before
      wait(1s)
      expect good_copy() == set and removed_log()?.ends_with(cy_removed) == true
    }

    save_unflushed([""])
    expect launcher.stdout() == ""
    result = end_session(launcher, 139)
    expect result.exit_code == 1 and result.stderr == "" and result.stdout.starts_with("CUT SHORT")
    expect result.stdout.contains(
      "isn't in members.dat\nKept during this session: 2 saves.\n{cy_removed}The good copy is back"
    )
    expect set_in("data") == then_eli_joins()

    // The list is made against the latest save, so the crash has only left records to put back.
    listed = (list(1) else "").lines().filter(line => line.contains(" | "))
    expect listed.size == 4 and listed.all(line => line.starts_with("  PUT BACK"))
  })
}

test "a save that's unfit or changes nothing is passed over without a word" with scenarios {
  with_good_copy(() => {
    launcher = start_session()
    left = each(original(), cut_in_dues(), cut_in_last_file(), copy dee_replaces_cy()[..1])
    save_and_rest(left)
    expect copy_numbers() == [1] and list(1) is none and removed_log() is none
    expect set_in("data")[..left.size] == left

    save_unflushed(original())
    expect end_session(launcher, 0) == CommandResult {
      stdout: """
        WHOLE: the files are in order.
          members.dat: 3 records
          dues.dat: 2 records
          offices.dat: 2 records

        """,
    }
  })
}

test "a save that was kept during a pause goes on" with scenarios {
  with_good_copy(() => {
    launcher = start_session()
    save_and_rest(dee_replaces_cy())
    io.open_to_write("/here/data/offices.dat").add("Clerk|4\n")
    result = end_session(launcher, each(0, 139))
    expect result.exit_code == 0 and result.stdout.contains(one_kept)
    expect good_copy()[2] == offices + "Clerk|4\n"
  })
}

test "a save is kept once its last file is closed" with scenarios {
  with_good_copy(() => {
    launcher = start_session()
    save_unflushed(dee_replaces_cy())
    writer = io.open_to_write("/here/data/offices.dat")
    wait(5s)
    expect good_copy() == original()
    writer.close()
    wait(500ms)
    expect good_copy() == dee_replaces_cy()
    expect end_session(launcher, 0).stdout.ends_with(one_kept + cy_removed)
  })
}

test "a save that can't be read or stored is reported once, and the next is tried" with scenarios {
  with_good_copy(() => {
    launcher = start_session()
    path: Path = match each(0..3) {
      0 => "/here/data/dues.dat"
      1 => "/here/store/copies"
      else => "/here/store/copies/000001/SHA256SUMS"
    }

    mode = mode_of(path) else panic("it's there")
    for _ in 0..2 {
      save_unflushed(dee_replaces_cy())
      file_details.chmod(path, 0)
      wait(2s)
      file_details.chmod(path, mode)
    }

    expect good_copy() == original() and launcher.exit_code() is none
    save_and_rest(then_eli_joins())
    expect good_copy() == then_eli_joins()
    result = end_session(launcher, 0)
    expect result.exit_code == 0 and result.stderr == ""
    expect result.stdout.ends_with(one_kept + none_kept + cy_removed)
  })
}

test "a save isn't tried again until the files change" with scenarios {
  with_good_copy(() => {
    launcher = start_session()
    file_details.chmod("/here/store/copies", 0o500)
    save_and_rest(dee_replaces_cy())
    file_details.chmod("/here/store/copies", 0o700)
    wait(1m)
    expect good_copy() == original()
    expect end_session(launcher, 0).stdout.ends_with("records\n{none_kept}{cy_removed}")
  })
}

test "a copy doesn't take the last of the room from the program" with scenarios {
  with_good_copy(() => {
    launcher = start_session()
    save_unflushed(dee_replaces_cy())
    main_host().edit_disk(disk => disk.free_bytes = (1 << 20) + 100)
    wait(2s)
    expect good_copy() == original() and removed_log() is none
    expect end_session(launcher, 0).stdout.ends_with(none_kept + cy_removed)
  })
}

test "a copy that fails halfway isn't left to take up room" with scenarios {
  with_good_copy(() => {
    launcher = start_session()
    save_unflushed([original()[0], dues.repeat(100), offices])
    main_host().edit_disk(disk => disk.max_file_size = 1000)
    wait(2s)
    expect io.list_names("/here/store/copies") == ["000001"]
    main_host().edit_disk(disk => disk.max_file_size = 1 << 30)
    expect end_session(launcher, 0).stdout.ends_with(none_kept)
  })
}

test "whatever the disk does to the watcher, the session goes on, and its report is true"
    with scenarios {
  set_time_limit(120s)
  with_kept_save(launcher => {
    save_unflushed(then_ann_is_renamed())
    saved_at = Clock.now()
    sim.set_max_delay(5ms)  // Or a task may be held up for seconds, past the waits below.
    simulate(only: [:error, :task_panic, :cancel], () => wait(2s))
    expect launcher.exit_code() is none and launcher.stdout() == "" and launcher.stderr() == ""
    expect set_in("data") == then_ann_is_renamed()

    wait(2s)
    is_kept = good_copy() == then_ann_is_renamed()
    copied_at = io.open("/here/store/copies/{good_copy_name()}/SHA256SUMS").stat().modified.moment()

    result = end_session(launcher, 0)
    said = if is_kept { "Kept during this session: 2 saves.\n" } else { one_kept + none_kept }
    expect result.exit_code == 0 and result.stdout.contains(said)
    expect result.stdout.ends_with(cy_removed)

    // A file that couldn't be examined counts as changed, so a late copy may be a second try.
    if is_kept and copied_at < saved_at + 2s { expect not result.stdout.contains(none_kept) }

    power_loss()
    expect set_in("data") == then_ann_is_renamed() and good_copy() == then_ann_is_renamed()
  })
}

test "a save that comes while another is being read or stored isn't mixed with it" with scenarios {
  set_time_limit(120s)
  with_good_copy(() => {
    launcher = start_session()
    save_unflushed(dee_replaces_cy())
    wait(950ms)

    // A mix of these two would pass its checks.
    operation = each(1..=300)
    (_, saved) = sim.pause_at_file_operation(
      operation,
      1m,
      () => wait(600ms),
      _ => save_unflushed(then_ann_is_renamed()),
    )
    if operation == 300 { expect saved is none }  // So no operation was left out.

    expect [original(), dee_replaces_cy(), then_ann_is_renamed()].has(good_copy())
    wait(2s)
    expect good_copy() == set_in("data")
    expect not end_session(launcher, 0).stdout.contains(none_kept)
  })
}

test "a save that pauses isn't mixed with the kept one, even if the times hide it" with scenarios {
  with_good_copy(() => {
    launcher = start_session()
    save_and_rest(dee_replaces_cy())
    earlier = io.open("/here/data/members.dat").stat().modified
    save_unflushed(then_ann_is_renamed()[..1])
    file_details.set_times("/here/data/members.dat", earlier, earlier)
    wait(2s)
    expect good_copy() == dee_replaces_cy()

    save_and_rest(then_ann_is_renamed())
    expect good_copy() == then_ann_is_renamed()
    expect end_session(launcher, 0).stdout.ends_with("2 saves.\n{cy_removed}")
  })
}

test "saves are kept on a disk that can't flush a folder" with scenarios {
  with_good_copy(() => {
    main_host().edit_disk(disk => disk.can_sync_folders = false)
    launcher = start_session()
    save_and_rest(dee_replaces_cy())
    expect end_session(launcher, 0).stdout.ends_with(one_kept + cy_removed)
  })
}

// A save that gets to the last file, and may miss the others. It adds a record to each that it
// writes, or changes no byte.
data Pass { writes_roll: Bool, writes_dues: Bool, adds: Bool }

fn make_pass(pass: Pass, number: Int) {
  texts = set_in("data")
  members = texts[0].lines()[1..].map(line => "{line}\n")
  longer: List<Text> = [
    roll(members + [samples.member(number + 4, "Dee")]),
    texts[1] + "1|20270108|{number}\n",
    texts[2] + "Usher {number}|1\n",
  ]

  for at, is_written in [pass.writes_roll, pass.writes_dues, true] {
    if not is_written { continue }
    file_changes.create("/here/data/{names[at]}", durable: false)
      .add(if pass.adds { longer[at] } else { texts[at] })
    wait(10ms)
  }
}

test "a save that missed a file never changes the good copy, whatever saves came before it"
    with scenarios {
  set_time_limit(120s)
  with_good_copy(() => {
    passes = List.filled_by(3, number => Pass {
      writes_roll: each(true, false),
      writes_dues: each(true, false),
      adds: number > 0 or each(true, false),
    })

    launcher = start_session()
    var expected = original(), is_whole = false
    for number, pass in passes {
      make_pass(pass, number)

      // A write to the last file alone is the same save going on.
      if pass.writes_roll or pass.writes_dues { is_whole = pass.writes_roll and pass.writes_dues }
      if is_whole { expected = set_in("data") }
      if number + 1 < passes.size or each(false, true) {
        wait(2s)
        expect good_copy() == expected
      }
    }

    is_kept = set_in("data") == expected
    result = if each(false, true) {
      end_session(launcher, 0)
    } else {
      launcher.signal(:kill)
      wait(1s)
      muster("recover")
    }

    expect result.exit_code == u8(Int(not is_kept))
    expect good_copy() == expected and set_in("data") == expected
  })
}

fn set_store_mode(mode: u16) {
  file_details.chmod("/here/store/copies", mode)
  file_details.chmod("/here/store", mode)
}

test "a save that misses the roll isn't mixed with an earlier one that wasn't kept" with scenarios {
  with_good_copy(() => {
    launcher = start_session()
    match each(0..3) {
      0 => {
        // The store refuses it, and can't even note that it was seen.
        set_store_mode(0o500)
        save_and_rest(dee_replaces_cy())
        set_store_mode(0o700)
      }
      1 => {
        // It misses dues.dat.
        save_unflushed(dee_replaces_cy()[..1])
        io.open_to_write("/here/data/offices.dat").add("Clerk|4\n")
        wait(2s)
      }
      else => {
        // It follows one that was fit, and waits because it lacks a file's end.
        save_and_rest(original())
        save_and_rest(cut_in_last_file())
      }
    }

    make_pass(Pass { writes_roll: false, writes_dues: true, adds: true }, 1)
    if each(false, true) { wait(2s) }
    result = end_session(launcher, 0)
    expect result.exit_code == 1 and result.stdout.contains("The save never began members.dat.")
    expect good_copy() == original() and list(1)?.contains("Dee") == true
  })
}

test "a save that pauses is kept in the end, whatever saves came before it" with scenarios {
  with_good_copy(() => {
    launcher = start_session()
    save_and_rest(original())
    save_unflushed(dee_replaces_cy())
    if each(false, true) { wait(2s) }

    save_and_rest(then_eli_joins()[..1])
    make_pass(Pass { writes_roll: false, writes_dues: true, adds: true }, 1)
    left = set_in("data")
    expect end_session(launcher, 0).exit_code == 0 and good_copy() == left
  })
}
