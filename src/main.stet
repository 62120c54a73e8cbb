// muster --data FOLDER --store FOLDER COMMAND
import cli
import exec
import io
import system { Setting }
import ./checks { CheckedSet }
import ./copies { NoGoodCopy }
import ./folders
import ./guard { Outcome }
import ./incidents
import ./layout
import ./office { Office }
import ./program
import ./removals
import ./report
import ./session
import ./watch

// Guards the files of an old program that saves them carelessly.
data Options {
  data: cli.File,   // the folder with the old program's files
  store: cli.File,  // the folder with layout.json, where muster keeps its copies
  command: Command,
}

type Command =
  | run(program: cli.Setting, arguments: cli.Rest)  // run the old program, and judge what it leaves
  | recover  // judge the files, and keep them or restore the good copy
  | check  // check the files against the layout, and change nothing
  | adopt  // take the files as they are for the good copy, if they pass their checks
  | retyped(incident: Int)  // say that an incident's list has been retyped

Options is cli.Cli {
  data as "--data FOLDER", store as "--store FOLDER", command as "COMMAND"
}

const all_well: u8 = 0
const not_whole: u8 = 1
const wrong_setup: u8 = 2
const unfinished: u8 = 3

// Rule 6: the old program starts only once a recovery has found its files in order.
claim before program.run {
  last guard.recover returned outcome and outcome is :nothing_to_do | :kept(_)
}

// Rules 1 to 3 hold for any new command too, since these are the only ways to change a file.
claim never uses files except [
  files.read,
  io.lock,
  copies.discard_draft,
  copies.keep,
  folders.sync,
  incidents.set_aside,
  incidents.restore,
  incidents.finish_all,
  incidents.mark_retyped,
  Office.write_afresh,
  removals.save,
  session.begin,
  session.end,
  session.save,
  exec.start,  // This is the old program, which does as it likes.
]

claim never uses incidents.restore except [guard.settle]
claim never uses removals.save except [guard.settle, watch.prepare]
claim never uses copies.keep except [guard.settle, guard.adopt, watch.Watcher.look]

fn main() -> u8 {
  options = cli.read<Options>("muster") catch e { return cli.report(e) }
  perform(office.open(options.data.path(), options.store.path()), options.command) catch failure {
    match failure {
      layout.InvalidLayout(e) => complain(wrong_setup, "layout.json: {e.reason}")
      office.DataInStore(_) => complain(wrong_setup, "the data folder can't be inside the store")
      office.NoLayout(e) => complain(wrong_setup, e.cause.unquoted())
      office.LinkLeadsOut(e) =>
        complain(wrong_setup, "{e.file} is a link that leads out of the data folder")
      office.Busy(:launcher) => complain(unfinished, "another session is still running")
      office.Busy(:writer(file)) => complain(unfinished, "another program is writing {file}")
      NoGoodCopy(reason) => complain(wrong_setup, no_good_copy_text(reason))
      guard.NeedsRecovery(_) =>
        complain(wrong_setup, "the last session is unsettled: use `recover`")
      program.CannotStart(e) => complain(wrong_setup, "can't start {e.reason}")
      program.LostTrack(_) =>
        complain(unfinished, "can't tell whether the program is still running")
      io.Error(e) => complain(unfinished, e.unquoted())
    }
  }
}

fn perform(here: Office, command: Command) -> u8 {
  match command {
    :recover => show_outcome(here, guard.recover(here))
    :run(name, arguments) => run(here, name.setting(), arguments.texts())
    :retyped(number) => mark_retyped(here, number)
    :check => show_checks(here.inspect(), "The files pass their checks.")
    :adopt => show_checks(guard.adopt(here), "The files are now the good copy.")
  }
}

fn run(here: Office, name: Setting, arguments: [Text]) -> u8 {
  recovery = guard.recover(here)

  // The old program would clear the screen before the secretary had read this.
  if recovery.is_restore() {
    exit_code = show_outcome(here, recovery)
    io.write_stdout("The program wasn't started. Start it again when you've read this.\n")
    return exit_code
  }

  if recovery is :kept(account) { io.write_stdout(account.text()) }

  outcome = guard.run_session(here, name, arguments)

  // The old program has cleared the screen since this was shown.
  if recovery is :kept(account) {
    io.write_stdout("Before this session:\n{account.text()}\nThis session:\n")
  }

  show_outcome(here, outcome)
}

fn show_outcome(here: Office, outcome: Outcome) -> u8 {
  var text: Text = match outcome {
    :nothing_to_do => "The files match the good copy.\n"
    :kept(account) => account.text()
    :restored(account, number) => account.text() + restored_text(number)
    :resumed(number) =>
      "A restore was interrupted, and has now been finished.\n" + restored_text(number)
  }

  // Every list is named until it's done, since nobody may have seen the run that wrote it.
  for number in incidents.not_yet_retyped(here.store) {
    text += "To retype: {incidents.list_path(here.store, number).display()}"
    text += " (then use `retyped {number}`)\n"
  }

  io.write_stdout(text)
  if outcome.is_restore() { not_whole } else { all_well }
}

fn restored_text(incident: Int) -> Text {
  "The good copy is back in place. What it replaced is kept as incident {incident}.\n"
}

fn mark_retyped(here: Office, number: Int) -> u8 {
  if not incidents.not_yet_retyped(here.store).has(number) {
    return complain(wrong_setup, "no list with the number {number} is waiting to be retyped")
  }

  incidents.mark_retyped(here.store, number)
  all_well
}

fn show_checks(set: CheckedSet, success: Str) -> u8 {
  heading = if set.passes() { success } else { "The files fail their checks." }
  io.write_stdout("{heading}\n{report.findings(set)}")
  if set.passes() { all_well } else { not_whole }
}

fn no_good_copy_text(reason: NoGoodCopy) -> Text {
  problem = match reason {
    :none_yet => "there's no good copy yet"
    :altered(folder) => "the good copy in {folder} is incomplete or has been altered"
    :fails_checks(folder) => "the good copy in {folder} doesn't fit the layout"
  }

  "{problem}. If the program's files are right as they are, use `adopt`"
}

fn complain(exit_code: u8, message: Str) -> u8 {
  io.report(exit_code, "muster: {system.unquoted_line(message)}")
}
