// Keeps each finished save while the old program is still running.
import tasks
import ./checks { CheckedSet }
import ./copies
import ./folders
import ./office { Office, Stamps }
import ./removals
import ./report
import ./session { Session }
import ./verdict

const poll_interval = 100ms
const rest = 1s

// What became of a session's saves before its end.
pub data Saves {
  kept: Size = 0,
  has_failed: Bool = false,  // One couldn't be read or stored.
  removed: Text = "",        // The "Removed from" lines of those that were kept, oldest first.
}

type Look = not_at_rest | nothing_to_keep | kept(removed: Text) | failed

// Returns none if the files can't be examined. They're then looked at as after any other change.
pub fn stamps_of(office: Office) -> Stamps? {
  office.stamps() catch _ { return none }
}

// Watches the files until it's canceled. `first` has their stamps from before the program started.
pub fn keep_saves(office: Office, begun: Session, first: Stamps?) -> Saves {
  var saves = Saves {}, seen = copy first, changed_at: MonotonicTime? = none
  while tasks.sleep(poll_interval) is :woke {
    stamps = stamps_of(office)
    if stamps != seen {
      seen = stamps
      changed_at = Clock.monotonic()
    }

    if Clock.monotonic() - (changed_at else continue) < rest { continue }

    // The program's end doesn't stop this halfway, or a removal would be saved twice.
    match tasks.uncanceled(forever, () => look_safely(office, begun, seen)) {
      :not_at_rest => continue
      :nothing_to_keep => {}
      :failed => saves.has_failed = true
      :kept(removed) => {
        saves.kept += 1
        saves.removed += removed
      }
    }

    changed_at = none
  }

  saves
}

// If the launcher ended, so would the program. So not even running out of memory gets past this.
fn look_safely(office: Office, begun: Session, seen: Stamps?) -> Look {
  tasks.isolated(() => look(office, begun, seen)) catch _ { :failed }
}

fn look(office: Office, begun: Session, seen: Stamps?) -> Look {
  stamps = seen else return :failed

  // Reading a pipe would take what the program put there, and might never end.
  if stamps.any(stamp => stamp is some(known) and known.kind is not :file) { return :failed }

  contents = office.read_at_rest(stamps) catch _ {
    return if stamps_of(office) == seen { :failed } else { :not_at_rest }
  }

  found = checks.check(office.layout, contents else return :not_at_rest)
  keep_if_fit(office, begun, found, stamps)
}

fn keep_if_fit(office: Office, begun: Session, found: CheckedSet, stamps: Stamps) -> Look {
  good = copies.load(office.store, office.layout)
  if found.has_same_bytes(good) { return :nothing_to_keep }

  // The program may be about to write more, so neither it nor a later file vouches for a file's
  // end.
  times = session.times(begun, office.layout, stamps.map(stamp => stamp?.modified))
  judgment = verdict.judge(good, found, times, :unseen)
  if not judgment.verdict.is_kept { return :nothing_to_keep }

  // The program wouldn't notice if a copy took the room that its next save needs.
  size = found.files.sum(file => file.contents?.size else 0)
  if folders.lacks_room(office.data, size) and folders.lacks_room(office.store, size) {
    return :failed
  }

  // Otherwise a power cut could bring back an earlier set, which would be taken for a later save.
  office.sync_data()

  removed = report.removals(found, judgment)
  if not removed.is_empty() {
    removals.save(office.store, report.date(Clock.now()), removed)
  }

  previous = copies.latest_number(office.store)
  copies.keep(office.store, found, begun.good_copy) catch _ {
    // The set is the good copy all the same if it was only a later step that failed.
    if copies.latest_number(office.store) == previous {
      copies.discard_draft(office.store)
      return :failed
    }
  }

  :kept(removed)
}
