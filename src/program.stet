// Runs the old program on the launcher's terminal, and sees how it ends.
import exec
import io
import system { Setting }
import ./office { Office }
import ./verdict { Ending }

pub data CannotStart { reason: Text }

// A disk with less room than this may have refused a write.
const nearly_full_bytes = 1 << 20

pub fn run(office: Office, program: Setting, arguments: [Text]) -> Ending {
  options = exec.Start {
    input: :inherit,
    output: :inherit,
    error: :inherit,
    group: :inherit,
    folder: office.data,
  }

  child = match exec.start(exec.any_program(program, arguments), options) {
    :started(started) => started
    :not_runnable => fail CannotStart { reason: "{program}: it isn't a program" }
    :failed(cause) => fail CannotStart { reason: "{program}: {cause}" }
  }

  ending = ending_of(exec.wait_for_end(child))
  if is_full(office.data) { :disk_full } else { ending }
}

table ending_of(result: exec.StopResult) -> Ending {
  :exited(0)          => :clean
  :exited(code)       => :exited(code)
  :killed(signal)     => :killed(signal)
  :gone or :timed_out => :unseen
}

fn is_full(folder: Path) -> Bool {
  match Disk.free_space(io.open(folder).handle) {
    :ok(room) => room < nearly_full_bytes
    :failed(:unsupported) => false
    :failed(reason) => fail io.error(folder, reason)
  }
}
