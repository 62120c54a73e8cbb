// Runs the old program on the launcher's terminal, and sees how it ends.
import exec
import net
import sockets { SignalQueue }
import system { Setting }
import tasks
import unix { SignalKind }
import ./endings { Ending, Mishap }
import ./folders
import ./office { Office }

pub data CannotStart { reason: Text }
pub data LostTrack {}

// Returns once the program, and everything that it started, has ended. `signals` has the requests
// to stop that the launcher receives meanwhile.
pub fn run(office: Office, program: Setting, arguments: [Text], signals: SignalQueue) -> Ending {
  // The program may be a script that leaves the real one running, so its orphans come to us.
  if Exec.adopt_orphans() is :failed(cause) {
    fail CannotStart { reason: "{program}: what it starts can't be tracked: {cause}" }
  }

  strangers = children()
    else fail CannotStart { reason: "{program}: what it starts can't be tracked" }

  // The program's processes hold the lock too, so the files are left alone even if this launcher is
  // killed.
  :ok(lock) = Exec.from_file(office.lock.file, 0)
    else fail CannotStart { reason: "{program}: it can't be given the store's lock" }
  options = exec.Start {
    input: :inherit,
    output: :inherit,
    error: :inherit,
    group: :inherit,
    folder: office.data,
    extra_fds: [lock.id()],
    first_extra_fd: 100,  // A script may use the low numbers for files of its own.
  }

  terminal = terminal_state()
  child = match exec.start(exec.any_program(program, arguments), options) {
    :started(started) => started
    :not_runnable => fail CannotStart { reason: "{program}: it isn't a program" }
    :failed(cause) => fail CannotStart { reason: "{program}: {cause}" }
  }

  var monitor = Monitor { strangers }
  monitor.wait_for_child(child, signals)
  is_quiet = terminal is some((stream, modes)) and modes.has(:tostop) and is_in_background(stream)
  monitor.wait_for_orphans(signals, is_quiet)

  // A program that crashes leaves the terminal in its own modes, where the verdict is hard to read.
  // This fails if the window has been closed, which mustn't keep the files from being judged.
  if terminal is some((stream, modes)) and not is_in_background(stream) {
    _ = Exec.set_modes(stream, modes)
  }

  if folders.lacks_room(office.data) { :disk_full } else { monitor.ending() }
}

// Returns the launcher's children, running or not. A shell may have handed it some, such as a `tee`
// for its output.
fn children() -> Set<Int>? {
  :ok(running) = Exec.adopted() else return none
  :ok(ended) = Exec.unreaped() else return none
  Set.of(running + ended)
}

fn terminal_state() -> (net.ConnId, exec.TerminalModes)? {
  if not Terminal.is_terminal(:input) { return none }
  :ok(stream) = Exec.standard_stream(:input) else return none
  :ok(modes) = Exec.modes(stream) else return none
  (stream, modes)
}

// Linux stops a background job that sets its terminal's modes, or writes to one that has `tostop`.
fn is_in_background(terminal: net.ConnId) -> Bool {
  Exec.foreground(terminal) is :ok(group) and group != Process.identity().process_group
}

type Monitor {
  strangers: Set<Int>,  // The children that the launcher had before the session.
  first_mishap: Mishap? = none,
  has_orphan_failed: Bool = false,
  is_unseen: Bool = false,   // The command vanished before anything else had gone wrong.
  stop: SignalKind? = none,  // What to pass on to orphans.
  stopped: Set<Int> = Set(),
}

fn Monitor.ending(self) -> Ending {
  if @is_unseen { return :unseen }
  if @first_mishap is some(first) { :troubled(first, @has_orphan_failed) } else { :clean }
}

fn Monitor.note(edit self, mishap: Mishap) {
  if @first_mishap is none { @first_mishap = mishap }
}

fn Monitor.note_command(edit self, result: exec.StopResult) {
  match result {
    :exited(0) => {}
    :exited(code) => @note(:exited(code))
    :killed(signal) => @note(:killed(signal))
    :gone | :timed_out => @is_unseen = @first_mishap is none
  }
}

// SIGTERM is how a script stops a helper that it has finished with.
fn Monitor.note_orphan(edit self, mishap: Mishap) {
  if mishap == :killed(SignalKind.term.number) { return }

  @note(mishap)
  @has_orphan_failed = true
}

// The terminal sends Ctrl-C and Ctrl-\ to the program itself. The others are ours to pass on.
fn Monitor.receive(edit self, signal: SignalKind?) {
  if signal is not none { @note(:interrupted) }
  if signal is some(:term | :hup) { @stop = signal }
}

fn Monitor.wait_for_child(edit self, child: exec.Child, signals: SignalQueue) {
  loop {
    (result, signal) = tasks.race(() => exec.wait_for_end(child), () => signals.next())
    @receive(signal else signals.next(wait: 0s))
    if result is not :timed_out { return @note_command(result) }

    // If this fails, the child has just ended, or will have to end by itself.
    if @stop is some(kind) { _ = Exec.signal(child, kind, false) }
  }
}

fn Monitor.wait_for_orphans(edit self, signals: SignalQueue, is_quiet: Bool) {
  var has_explained = is_quiet
  loop {
    :ok(adopted) = Exec.adopted() else fail LostTrack {}
    running = adopted.filter(pid => not @strangers.has(pid))
    match Exec.reap() {
      // Its number is now free for one of the program's processes.
      :exited(pid, _) | :killed(pid, _) if @strangers.has(pid) => _ = @strangers.swap_remove(pid)
      :exited(_, 0) => {}
      :exited(_, code) => @note_orphan(:exited(code))
      :killed(_, signal) => @note_orphan(:killed(signal))
      :failed(_) => fail LostTrack {}
      :none_exited if running.is_empty() => return
      :none_exited | :busy => {
        if not has_explained {
          Log.line("muster: waiting for what the program left running")
        }

        has_explained = true
        @stop_orphans(running)
        @receive(signals.next(wait: 100ms))
      }
    }
  }
}

fn Monitor.stop_orphans(edit self, running: [Int]) {
  kind = @stop else return
  for pid in running {
    if not @stopped.has(pid) { _ = Exec.signal_adopted(pid, kind) }
    @stopped.add(pid)
  }
}
