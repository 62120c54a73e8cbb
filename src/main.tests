// Runs the real main on a simulated machine, for the tests in end_to_end/, which has a file for
// each subject.
import file_changes
import file_details
import tasks
import server/scenarios {
  CommandResult, HostProcess, read_file, remove_file, run_command, start_command, wait, write_file,
}
import ./end_to_end/sets { dee_replaces_cy, original }
import ./samples { layout_json }

pub const names: List<Text> = ["members.dat", "dues.dat", "offices.dat"]

// Plays a scene on a machine that has the example's layout and the original files.
pub fn with_files(scene: fn()) {
  files: [(Str, [u8])] = [("store/layout.json", layout_json)]
  scenarios.run(main, autostart: false, files: files, other_programs: old_program, () => {
    put_flushed(original())
    scene()
  })
}

pub fn with_good_copy(scene: fn()) {
  with_files(() => {
    expect muster("adopt").exit_code == 0
    scene()
  })
}

// Starts a session that has kept `dee_replaces_cy`, on a store with all ten places taken.
pub fn with_kept_save(scene: fn(HostProcess)) {
  with_good_copy(() => {
    for _ in 0..9 { expect muster("adopt").exit_code == 0 }
    launcher = start_session()
    save_and_rest(dee_replaces_cy())
    scene(launcher)
  })
}

pub fn muster(command: Str) -> CommandResult { run_command("--data data --store store {command}") }

// Plays the old program, which empties and rewrites each file with the one in next/. It crashes at
// a file that isn't there, or after its save if it's called "crashing". If it's called "wrapped",
// it exits with 0 even then.
fn old_program(name: Str) -> u8 {
  if name == "waiting" { return wait_for_exit_code() }

  for file in names {
    _ = tasks.sleep(1s)
    _ = {
      text = io.read("/here/next/{file}")
      file_changes.create("/here/data/{file}", durable: false).add(text)
    } catch _ {
      return if name == "wrapped" { 0 } else { 139 }
    }
  }

  if name == "crashing" { 139 } else { 0 }
}

// Plays a program whose saves are made by the test, which then gives it an exit code.
fn wait_for_exit_code() -> u8 {
  while tasks.sleep(100ms) is :woke {
    code = io.read_text("/here/exit_code") catch _ { continue }
    return u8(code.to_int() else continue)
  }

  139
}

// Starts a session in which the test makes the saves, until it calls `end_session`.
pub fn start_session() -> HostProcess {
  remove_file("exit_code")
  launcher = start_command("--data data --store store run waiting")
  wait(500ms)
  launcher
}

pub fn end_session(launcher: HostProcess, code: Int) -> CommandResult {
  write_file("exit_code", "{code}")
  exit_code = launcher.wait_for_exit(1m) else panic("the session didn't end")
  CommandResult { exit_code, stdout: launcher.stdout(), stderr: launcher.stderr() }
}

// Writes the first files now, all in one instant and safely on the disk.
pub fn put_flushed(texts: [Text]) {
  for at, text in texts { write_file("data/{names[at]}", text) }
}

// Rewrites the first files now, as the old program does: one after another, with no flush.
pub fn save_unflushed(texts: [Text]) {
  for at, text in texts {
    file_changes.create("/here/data/{names[at]}", durable: false).add(text)
    wait(10ms)
  }
}

// The same, and then waits long enough for the watcher to have looked at them.
pub fn save_and_rest(texts: [Text]) {
  save_unflushed(texts)
  wait(2s)
}

// Writes nothing to the data folder yet. `old_program` saves these files when it's next run.
pub fn save_on_next_run(texts: [Text]) {
  for at, text in texts { write_file("next/{names[at]}", text) }
}

pub fn set_in(folder: Str) -> List<Text> {
  names.map(name => read_file("{folder}/{name}") else "(missing)")
}

pub fn copy_numbers() -> List<Int> {
  io.list_names("/here/store/copies").filter_map(name => name.to_int())
}

pub fn good_copy_name() -> Text { (copy_numbers().max() else 0).zero_pad(6) }

pub fn good_copy() -> List<Text> { set_in("store/copies/{good_copy_name()}/files") }

// Returns an incident's retyping list.
pub fn list(incident: Int) -> Text? {
  read_file("store/incidents/{incident.zero_pad(6)}/retype.txt")
}

pub fn removed_log() -> Text? { read_file("store/removed.txt") }

pub fn mode_of(path: Path) -> Int? { file_details.metadata(path, follow: true)?.mode }
