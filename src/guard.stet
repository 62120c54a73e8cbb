// What the launcher does to the files, and in which order.
import sockets
import system { Setting }
import tasks
import ./checks { CheckedSet }
import ./copies { NoGoodCopy }
import ./endings { Ending }
import ./grounds
import ./incidents
import ./office { Office }
import ./program
import ./removals
import ./report { Account }
import ./retyping
import ./session { Session }
import ./verdict
import ./watch
import ./wording

pub type Outcome =
  | nothing_to_do
  | kept(Account)
  | restored(Account, incident: Int)
  | resumed(incident: Int)  // A restore that was interrupted has been finished.

pub fn Outcome.is_restore(self) -> Bool { self is :restored(_, _) | :resumed(_) }

pub data NeedsRecovery {}

// What's known of how the files came to be as they are, apart from what they show themselves.
data History {
  ending: Ending,
  session: Session?,  // It's none if there was no session.
  has_flush_failed: Bool = false,
}

// Runs a session, on files that `recover` has just found in order.
pub fn run_session(office: Office, command: Setting, arguments: [Text]) -> Outcome {
  // The files are judged after the program has ended, and by how it ended.
  claim before settle(_, history) { last program.run returned history.ending }

  // Rule 9: the copies that count as the session's own are those made since it began.
  claim before settle(_, history) {
    last session.begin returned started and history.session?.good_copy == started.good_copy
  }

  // A session that muster doesn't see the end of is known for one afterward.
  claim before program.run { session.begin returned _ and session.end never called }

  // The launcher has to outlive the program, so Ctrl-C or a closed window doesn't end it.
  sockets.receive_signals([:int, :quit, :term, :hup], signals => {
    started = session.begin(office)
    stamps = watch.stamps_of(office)
    (ending, watched) = tasks.all(
      () => {
        ended = program.run(office, command, arguments, signals)
        tasks.cancel_siblings()
        ended
      },
      () => watch.keep_saves(office, started, stamps),
    ) catch program.CannotStart(e) {
      session.end(office.store)
      fail e
    }

    var watcher = watched
    saves = watcher.final_saves(office.store)
    var outcome = settle(office, History {
      ending,
      session: watcher.session,
      has_flush_failed: watcher.has_flush_failed(),
    })

    if edit outcome is :kept(account) | :restored(account, _) { account.add_earlier(saves) }

    outcome
  })
}

// Deals with whatever has happened since the launcher last finished.
pub fn recover(office: Office) -> Outcome {
  // Nobody saw how the files came to be as they are, so no exit code or later file vouches for
  // them.
  claim before settle(_, history) { history.ending is :outside | :unseen }

  // Rule 9: the session is the one that session.json tells of.
  claim before settle(_, history) {
    last session.unsettled returned left and identical(left, history.session)
  }

  left = session.unsettled(office.store)
  settle(office, History { ending: if left is none { :outside } else { :unseen }, session: left })
}

// Brings the files and the good copy into agreement, by keeping the one or restoring the other.
// It can be stopped at any point and run again.
fn settle(office: Office, history: History) -> Outcome {
  // A restore begins only once the files, and their list, have been set aside.
  claim before incidents.restore(_, number, _) {
    incidents.set_aside returned number or incidents.covers(number: number) returned true
  }

  // Rule 3: what's set aside is what was just read from the data folder. Its list has each complete
  // record in those bytes that the good copy lacks.
  claim before incidents.set_aside(store, good, found, _, lines) {
    store == office.store
      and last Office.inspect returned inspected
      and identical(inspected, found)
      and last copies.load returned loaded
      and identical(loaded, good)
      and lists_differences(lines, good, found)
  }

  claim before incidents.restore(_, _, good) {
    last copies.load returned loaded and identical(loaded, good)
  }

  // Rules 4 and 7: the good copy changes only to a set that has just been judged fit to keep.
  claim before copies.keep(_, set, _) {
    last verdict.judge(_, found, _, _) returned judgment
      and identical(found, set)
      and judgment.verdict.is_kept
  }

  // Rule 10: and only once each record that was judged removed has been named in removed.txt.
  claim before copies.keep(store, set, _) {
    last verdict.judge returned judgment
      and (judgment.files.all(file => file.removed.is_empty())
        or any removals.save(to, _, lines) returned _ {
          to == store and wording.names_removals(lines, set, judgment.files)
        })
  }

  // Rule 11: and once the program's own files are safely on their disk.
  claim before copies.keep { is_flushed() }

  // Rule 9: only the copies of the session that's being settled make way for it.
  claim before copies.keep(_, _, began_with) { began_with == history.session?.good_copy }

  claim before verdict.judge(good, found, _, judged_as) {
    (judged_as == history.ending or judged_as is :during_restore)
      and last copies.load returned loaded
      and identical(loaded, good)
      and last Office.inspect returned inspected
      and identical(inspected, found)
  }

  // Rule 5: and the judgment is carried out, unless a failure is reported.
  claim if succeeds {
    after verdict.judge(good, found, _, _) returned judgment {
      if judgment.verdict.is_kept {
        result is :kept(_) and (found.has_same_bytes(good) or copies.keep returned _)
      } else {
        result is :restored(_, _) and incidents.restore returned _
      }
    }
  }

  // Rule 6: otherwise the files already match the good copy, or a restore was finished.
  claim if succeeds and result is :nothing_to_do {
    last copies.load returned good
      and last Office.inspect returned found
      and found.has_same_bytes(good)
  }

  good = copies.load(office.store, office.layout)
  found = office.inspect()

  outcome: Outcome = match incidents.unfinished(office.store).last() {
    some(number) if incidents.covers(office.store, number, good, found) => {
      incidents.restore(office, number, good)
      :resumed(number)
    }
    some(_) => keep_or_restore(office, good, found, History { ..history, ending: :during_restore })
    none if history.ending is :outside and found.has_same_bytes(good) => :nothing_to_do
    none => keep_or_restore(office, good, found, history)
  }

  mark_settled(office)
  outcome
}

// Otherwise a power cut could bring back earlier files, which would be taken for a later save.
spec fn is_flushed() -> Bool {
  after Office.inspect returned _ {
    Office.sync_data returned _ or Office.write_afresh returned _
  }
}

spec fn lists_differences(lines: [Text], good: CheckedSet, found: CheckedSet) -> Bool {
  good.files.size == found.files.size and every at, file in found.files {
    wording.lists(lines, file.layout, grounds.differences(good.files[at], file))
      and wording.lists_after_mark(lines, good.files[at], file)
  }
}

fn keep_or_restore(
  office: Office,
  good: CheckedSet,
  found: CheckedSet,
  history: History,
) -> Outcome {
  proved require good.passes()

  times = session.times(office.store, history.session, found, office.times())
  judgment = verdict.judge(good, found, times, history.ending)
  account = report.account(found, judgment)
  if judgment.verdict.is_kept {
    flush(office, history)
    removed = removals.record(office.store, found, judgment)
    if not found.has_same_bytes(good) {
      copies.keep(office.store, found, history.session?.good_copy)
    }

    return :kept(Account { ..account, removed })
  }

  heading = "Retyping list of {report.date(Clock.now())}\n\n{account.text()}\n"
  lines = retyping.list(good, found, judgment.files)
  number = incidents.set_aside(office.store, good, found, heading, lines)
  incidents.restore(office, number, good)
  :restored(account, number)
}

// A second flush doesn't save what a failed one has lost, and a session that nobody saw end may
// have had one.
fn flush(office: Office, history: History) {
  may_be_lost = history.ending is :unseen or history.has_flush_failed
  if may_be_lost { office.write_afresh() } else { office.sync_data() }
}

fn mark_settled(office: Office) {
  session.end(office.store)
  incidents.finish_all(office.store)
}

// Takes the files as they are for the good copy, if they pass their checks.
pub fn adopt(office: Office) -> CheckedSet {
  // Rule 11.
  claim before copies.keep { is_flushed() }

  // What a crash left can pass its checks and still lack a tail, so it has to be judged first.
  is_unsettled =
    session.unsettled(office.store) is not none or not incidents.unfinished(office.store).is_empty()
  if is_unsettled and has_good_copy(office) { fail NeedsRecovery {} }

  found = office.inspect()
  if found.passes() {
    office.sync_data()
    copies.keep(office.store, found, none)
    mark_settled(office)
  }

  found
}

fn has_good_copy(office: Office) -> Bool {
  _ = copies.load(office.store, office.layout) catch NoGoodCopy(_) { return false }
  true
}
