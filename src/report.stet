// Words the launcher's findings for the secretary.
import ./checks { CheckedFile, CheckedSet, Fault }
import ./records { Flaw }

// One cut file can leave thousands of references dangling, which would hide everything else.
const faults_shown = 5

// Returns a line for each file, with its faults below it.
pub fn findings(set: CheckedSet) -> Text {
  var text = ""
  for file in set.files {
    text += "  {file.layout.name}: {file.table.records.size.with_noun("record", "records")}\n"
    for fault in file.faults.first_items(faults_shown) { text += "    {fault_text(file, fault)}\n" }

    if file.faults.size > faults_shown {
      text += "    and {file.faults.size - faults_shown} more like these\n"
    }
  }

  text
}

fn fault_text(file: CheckedFile, fault: Fault) -> Text {
  match fault {
    :missing => "the file is missing"
    :torn => "it ends partway through a record"
    :no_count => "it doesn't start with its count"
    :wrong_count(stated, stated_in) => "the count in {stated_in} says {stated}"
    :not_one_record => "it should have exactly one record"
    :flawed(at, flaw) => "record {at + 1}: {flaw_text(file, flaw)}"
    :repeated_key(at) => "record {at + 1}: an earlier one has its {file.layout.key.join(" and ")}"
    :dangling(at, column) => {
      field = file.layout.fields[column]
      target = field.refers_to else panic("only a reference can dangle")
      "record {at + 1}: its {field.name} isn't in {target}"
    }
  }
}

fn flaw_text(file: CheckedFile, flaw: Flaw) -> Text {
  fields = file.layout.fields
  match flaw {
    :wrong_shape => "it doesn't fit the layout"
    :blank(at) => "{fields[at].name} is blank"
    :invalid(at) => "{fields[at].name} isn't {fields[at].kind.description}"
  }
}
