// Keeps each finished save while the old program is still running.
import runtime
import tasks
import ./checks { CheckedSet }
import ./copies
import ./folders
import ./office { Office, Stamps }
import ./removals
import ./report { EarlierSaves }
import ./session { Session }
import ./verdict { Judgment }
import ./wording

const poll_interval = 100ms
const rest = 1s

// Judging the largest roll takes 17 bytes of memory for each in its files. Short records take more.
const memory_per_byte = 32

pub type Watcher {
  // This has the last save that's over, even if session.json couldn't be given it.
  pub readonly session: Session,
  saves: EarlierSaves = EarlierSaves {},
  unflushed: Stamps? = none,  // The files as they were when a flush last failed.
  doubtful: Attempt? = none,  // A save whose storing failed, though perhaps only in a late step.
}

// `previous` is the number of the good copy that the save was to follow.
data Attempt { previous: Int?, removed: Text }

type Look = not_at_rest | nothing_to_keep | fit(FitSave) | failed | flush_failed

type FitSave { set: Frozen<CheckedSet>, removed: Text }
  claim @set.passes()

// Returns none if the files can't be examined. They're then looked at as after any other change.
pub fn stamps_of(office: Office) -> Stamps? {
  office.stamps() catch _ { return none }
}

// Watches the files until it's canceled. `first` has their stamps from before the program started.
pub fn keep_saves(office: Office, started: Session, first: Stamps?) -> Watcher {
  claim result.session.good_copy == started.good_copy

  // Rule 13: watching adds to the store and flushes, and does nothing else that the program could
  // notice. No failure gets out, since that would end the session.
  claim succeeds
  claim never uses files except [
    files.read,
    copies.discard_draft,
    copies.keep,
    folders.sync,
    removals.save,
    session.save,
  ]

  claim never uses programs
  claim never uses Console
  claim never uses Log
  claim never uses Stdout
  claim never uses Stderr

  var watcher = Watcher { session: started }, seen = copy first, changed_at: MonotonicTime? = none
  while tasks.sleep(poll_interval) is :woke {
    stamps = stamps_of(office)
    if stamps != seen {
      seen = stamps
      changed_at = Clock.monotonic()
    }

    if Clock.monotonic() - (changed_at else continue) < rest { continue }

    // The program's end doesn't stop this halfway, or a removal would be saved twice.
    if tasks.uncanceled(forever, () => watcher.look(office, seen)) { changed_at = none }
  }

  watcher
}

pub fn Watcher.has_flush_failed(self) -> Bool { @unflushed is not none }

// Says what became of the session's saves, once the watching is over.
pub fn Watcher.final_saves(edit self, store: Path) -> EarlierSaves {
  @resolve_doubt(store)
  @saves
}

// Keeps the files if they're fit, and returns false if they weren't at rest after all. If the
// launcher ended, so would the program. So the work is isolated, in case memory runs out.
fn Watcher.look(edit self, office: Office, seen: Stamps?) -> Bool {
  // Nothing is stored but a set that has just been prepared.
  claim before copies.keep(_, stored, _) {
    any prepare returned :fit(save) { identical(save.set.value, stored) }
  }

  // Rule 9: only this session's copies make way for it.
  claim before copies.keep(store, _, began_with) {
    store == office.store and began_with == old @session.good_copy
  }

  claim @session.good_copy == old @session.good_copy

  if @unflushed is some(lost) and seen is some(now) and not are_rewritten(lost, now) { return true }

  (look, noted) = tasks.isolated(() => {
    var latest = copy @session
    (prepare(office, edit latest, seen) catch _ { Look.failed }, latest)
  }) catch _ {
    @saves.has_failed = true
    return true
  }

  @session = noted
  match look {
    :not_at_rest => return false
    :nothing_to_keep => {}
    :fit(save) => @store(office, save) catch _ { @saves.has_failed = true }
    :failed => @saves.has_failed = true
    :flush_failed => {
      @saves.has_failed = true
      @unflushed = stamps_of(office) else seen
    }
  }

  true
}

// What a failed flush has lost still reads back, and no later flush saves it until it's rewritten.
fn are_rewritten(before: Stamps, now: Stamps) -> Bool {
  every at, stamp in now { stamp?.modified != before[at]?.modified }
}

// Takes the files through each step that comes before their copy, as far as they get.
fn prepare(office: Office, edit current: Session, seen: Stamps?) -> Look {
  // Rules 4 and 7: a save is fit only if it has been judged so, as after a power cut.
  claim if succeeds and result is :fit(save) {
    last verdict.judge(_, found, _, ending) returned judgment
      and identical(found, save.set.value)
      and ending is :unseen
      and judgment.verdict.is_kept
  }

  // Rule 12: what's judged is what was read at one moment, against the latest good copy.
  claim before verdict.judge(good, found, _, _) {
    last copies.load returned loaded
      and identical(loaded, good)
      and last Office.read_at_rest returned some(contents)
      and found.files.map(file => file.contents) == contents
  }

  // Rule 11: the program's files have been flushed since they were read.
  claim if succeeds and result is :fit(_) {
    after Office.read_at_rest returned _ { Office.sync_data returned _ }
  }

  // Rule 10: and each record that was judged removed has been named in removed.txt.
  claim if succeeds and result is :fit(save) {
    last verdict.judge returned judgment
      and (judgment.files.all(file => file.removed.is_empty())
        or any removals.save(to, _, lines) returned _ {
          to == office.store and wording.names_removals(lines, save.set.value, judgment.files)
        })
  }

  stamps = seen else return :failed
  if not are_plain_files(stamps) or not fits_in_memory(stamps) { return :failed }

  found = read_unchanged(office, stamps) else return :not_at_rest
  good = copies.load(office.store, office.layout)
  judgment = judge_and_note(office, edit current, good, found, stamps)
  if not judgment.verdict.is_kept or found.has_same_bytes(good) { return :nothing_to_keep }

  make_ready(office, found, judgment)
}

// Reading a pipe would take what the program put there, and might never end.
fn are_plain_files(stamps: Stamps) -> Bool {
  stamps.all(stamp => stamp?.kind is none | some(:file))
}

// Asking first is silent, while the runtime prints a report on work that it has to stop.
fn fits_in_memory(stamps: Stamps) -> Bool {
  needed = Size.of(stamps.sum(stamp => i128(stamp?.size else 0)) * memory_per_byte)
  runtime.reserve(needed else return false, is_lasting: false) is not none
}

// Returns none if the files aren't at rest, even if that's what made the read fail.
fn read_unchanged(office: Office, stamps: Stamps) -> CheckedSet? {
  contents = office.read_at_rest(stamps) catch e {
    if stamps_of(office) == stamps { fail e }
    return none
  }

  checks.check(office.layout, try contents)
}

// Judges the files as after a power cut: the program may write more, so neither it nor a later file
// vouches for a file's end. If their save is over, the session remembers it.
fn judge_and_note(
  office: Office,
  edit current: Session,
  good: CheckedSet,
  found: CheckedSet,
  stamps: Stamps,
) -> Judgment {
  times = session.times(office.store, current, found, stamps.map(stamp => stamp?.modified))
  judgment = verdict.judge(good, found, times, :unseen)

  // If the note can't be saved, a recovery is still better off with the copy than with neither.
  if current.note_save(found, times, judgment) {
    session.save(office.store, current) catch _ {}
  }

  judgment
}

// Does all that has to come before a fit save's copy.
fn make_ready(office: Office, take found: CheckedSet, judgment: Judgment) -> Look {
  proved require found.passes()

  if would_fill_disk(office, found) { return :failed }

  // Otherwise a power cut could bring back an earlier set, which would be taken for a later save.
  office.sync_data() catch _ { return :flush_failed }

  removed = removals.record(office.store, found, judgment)
  :fit(FitSave { set: Frozen.of(found), removed })
}

// The program wouldn't notice if a copy took the room that its next save needs.
fn would_fill_disk(office: Office, found: CheckedSet) -> Bool {
  size = found.files.sum(file => file.contents?.size else 0)
  folders.lacks_room(office.data, size) and folders.lacks_room(office.store, size)
}

fn Watcher.store(edit self, office: Office, save: FitSave) {
  @resolve_doubt(office.store)
  previous = copies.latest_number(office.store)
  tasks.isolated(() => copies.keep(office.store, save.set.value, @session.good_copy)) catch _ {
    @doubtful = Attempt { previous, removed: save.removed }
    copies.discard_draft(office.store) catch _ {}
    return
  }

  @saves.count_kept(save.removed)
}

// A save was kept if it became the good copy, whatever failed after that.
fn Watcher.resolve_doubt(edit self, store: Path) {
  attempt = @doubtful else return
  is_kept = copies.latest_number(store) != attempt.previous
  if is_kept { @saves.count_kept(attempt.removed) } else { @saves.has_failed = true }
  @doubtful = none
}
