// Words the launcher's findings for the secretary.
import zone
import ./checks { CheckedFile, CheckedSet, Fault }
import ./endings { Ending }
import ./records { Flaw }
import ./retyping
import ./verdict { Judgment, Progress, Verdict }
import ./wording

// One cut file can leave thousands of references dangling, which would hide everything else.
const faults_shown = 5

// What to tell the secretary of a set that has been judged.
pub data Account {
  verdict: Verdict,
  details: Text,
  removed: Text = "",  // The "Removed from" lines, if the set was kept.
}

// What became of a session's saves before its end.
pub data EarlierSaves {
  kept: Size = 0,
  has_failed: Bool = false,  // One couldn't be read or stored.
  removed: Text = "",        // The "Removed from" lines of those that were kept, oldest first.
}

// Says what happened to the files, and what they hold.
pub fn account(found: CheckedSet, judgment: Judgment) -> Account {
  var details = ""
  if ending_text(judgment.ending) is some(sentence) { details += "{sentence}\n" }
  if not judgment.is_believed { details += "{progress_text(found, judgment.progress)}\n" }

  Account { verdict: judgment.verdict, details: details + findings(found) }
}

pub fn Account.add_earlier(edit self, saves: EarlierSaves) {
  if @verdict is :whole and not saves.removed.is_empty() { @verdict = :smaller }
  if saves.kept > 0 {
    @details += "Kept during this session: {saves.kept.with_noun("save", "saves")}.\n"
  }

  if saves.has_failed { @details += "A save couldn't be kept during this session.\n" }
  @details += saves.removed
}

pub fn Account.text(self) -> Text { "{headline(@verdict)}\n{@details}{@removed}" }

pub fn EarlierSaves.count_kept(edit self, removed: Str) {
  @kept += 1
  @removed += removed
}

pub fn date(now: Moment) -> Text { zone.format("%-d %B %Y, %H:%M UTC", now) }

table headline(verdict: Verdict) -> Str {
  :whole     => "WHOLE: the files are in order."
  :smaller   => "SMALLER: the files are in order, and some records were removed on purpose."
  :cut_short => "CUT SHORT: the save didn't finish."
  :damaged   => "DAMAGED: the files can't be trusted."
}

fn ending_text(ending: Ending) -> Text? {
  match ending {
    :clean => none
    :troubled(:exited(code), _) => "The program ended with error {code}."
    :troubled(:killed(signal), _) => "The program crashed or was killed (signal {signal})."
    :troubled(:interrupted, _) => "The program was interrupted."
    :disk_full => "The disk is full."
    :unseen => "The last session wasn't seen to its end, as after a power cut."
    :outside => "The files were changed outside a session."
    :during_restore =>
      "The files or the good copy changed during a restore, so this list may repeat the last."
  }
}

fn progress_text(found: CheckedSet, progress: Progress) -> Text {
  match progress {
    :finished => "The save reached the last file."
    :missed_first => "The save never began {found.files[0].layout.name}."
    :stopped_before(0) => "No save was seen to begin."
    :stopped_before(at) => {
      "The save got as far as {found.files[at - 1].layout.name}, "
        + "and never began {found.files[at].layout.name}."
    }
    :stopped_in(at) => {
      file = found.files[at]
      "The save stopped in {file.layout.name}, "
        + "after {file.table.records.size.with_noun("complete record", "complete records")}."
    }
  }
}

// Names what a set that was kept no longer has, so that no record goes without a word.
pub fn removals(found: CheckedSet, judgment: Judgment) -> Text {
  require judgment.files.size == found.files.size

  claim wording.names_removals(result, found, judgment.files)
  claim result.is_empty() == judgment.files.all(file => file.removed.is_empty())

  var text = ""
  for at, file in found.files {
    for record in judgment.files[at].removed {
      text += "Removed from {file.layout.name}: {retyping.record_text(file.layout, record)}\n"
    }
  }

  text
}

// Returns a line for each file, with its faults below it.
pub fn findings(set: CheckedSet) -> Text {
  var text = ""
  for file in set.files {
    text += "  {file.layout.name}: {file.table.records.size.with_noun("record", "records")}\n"
    for fault in file.faults.first_items(faults_shown) { text += "    {fault_text(file, fault)}\n" }

    if file.faults.size > faults_shown {
      text += "    and {file.faults.size - faults_shown} more like these\n"
    }
  }

  text
}

fn fault_text(file: CheckedFile, fault: Fault) -> Text {
  match fault {
    :missing => "the file is missing"
    :torn => "it ends partway through a record"
    :no_count => "it doesn't start with its count"
    :wrong_count(stated, stated_in) => "the count in {stated_in} says {stated}"
    :not_one_record => "it should have exactly one record"
    :flawed(at, flaw) => "record {at + 1}: {flaw_text(file, flaw)}"
    :repeated_key(at) => "record {at + 1}: an earlier one has its {file.layout.key.join(" and ")}"
    :dangling(at, column) => {
      field = file.layout.fields[column]
      target = field.refers_to else panic("only a reference can dangle")
      "record {at + 1}: its {field.name} isn't in {target}"
    }
  }
}

fn flaw_text(file: CheckedFile, flaw: Flaw) -> Text {
  fields = file.layout.fields
  match flaw {
    :wrong_shape => "it doesn't fit the layout"
    :blank(at) => "{fields[at].name} is blank"
    :invalid(at) => "{fields[at].name} isn't {fields[at].kind.description}"
  }
}
