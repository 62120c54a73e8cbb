// What the launcher does to the files, and in which order.
import ./checks { CheckedSet }
import ./copies
import ./office { Office }

// Takes the files as they are for the good copy, if they pass their checks.
pub fn adopt(office: Office) -> CheckedSet {
  found = office.inspect()
  if found.passes() {
    office.sync_data()
    copies.keep(office.store, found)
  }

  found
}
