// What the launcher does to the files, and in which order.
import zone
import ./checks { CheckedSet }
import ./copies
import ./incidents
import ./office { Office }
import ./report
import ./retyping
import ./verdict { Ending, Times }

// An account is what to tell the secretary.
pub type Outcome = nothing_to_do | kept(account: Text) | restored(account: Text, incident: Int)

// Brings the files and the good copy into agreement, by keeping the one or restoring the other.
// It can be stopped at any point and run again.
pub fn settle(office: Office) -> Outcome {
  good = copies.load(office.store, office.layout)
  found = office.inspect()

  interrupted = incidents.unfinished(office.store).last()
  outcome: Outcome = if interrupted is some(number)
      and incidents.covers(office.store, number, good, found) {
    incidents.restore(office, number, good)
    :restored("A restore was interrupted, and has now been finished.\n", number)
  } else if interrupted is not none {
    keep_or_restore(office, good, found, :during_restore)
  } else if not found.has_same_bytes(good) {
    keep_or_restore(office, good, found, :outside)
  } else {
    :nothing_to_do
  }

  incidents.finish_all(office.store)
  outcome
}

fn keep_or_restore(office: Office, good: CheckedSet, found: CheckedSet, ending: Ending) -> Outcome {
  times = office.times().map(after => Times { before: none, after })
  judgment = verdict.judge(good, found, times, ending)
  account = report.account(found, judgment)
  if judgment.verdict.is_kept {
    office.sync_data()
    if not found.has_same_bytes(good) { copies.keep(office.store, found) }
    return :kept(account + report.removals(found, judgment))
  }

  list = "Retyping list of {zone.format("%-d %B %Y, %H:%M UTC", Clock.now())}\n\n{account}\n{retyping.list(found, judgment.files)}"
  number = incidents.set_aside(office.store, found, list)
  incidents.restore(office, number, good)
  :restored(account, number)
}

// Takes the files as they are for the good copy, if they pass their checks.
pub fn adopt(office: Office) -> CheckedSet {
  found = office.inspect()
  if found.passes() {
    office.sync_data()
    copies.keep(office.store, found)
  }

  found
}
