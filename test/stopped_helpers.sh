#!/bin/sh
# Runs the sessions of a script that starts a helper, and stops it with SIGTERM when it's done.
set -eu
. "$(dirname "$0")/helpers.sh"

# If a helper is slow to die, muster says that it's waiting.
drop_waiting_note() { sed -i '1{/^muster: waiting for what the program left running$/d}' out; }

echo "a script stops its helper, after a write to the roll has failed"
adopt_counted_dues
session 1 "sleep 8 & $(saving '1,Ann\n2,Bob\n' "$offices" "$payments"); kill \$!"
drop_waiting_note
expect_output <<END
CUT SHORT: the save didn't finish.
The save stopped in members.dat, after 2 complete records.
  members.dat: 2 records
  offices.dat: 3 records
  dues.dat: 2 records
    record 2: its member isn't in members.dat
The good copy is back in place. What it replaced is kept as incident 1.
$(reminders 1)
END
expect_restored 1 <<END
  PUT BACK    number: 3 | name: Cy
END

echo "a script stops its helper, after a finished save that removed the last office"
adopt_counted_dues
session 0 "sleep 8 & $(saving "$roll" 'Chair,1\nBugler,2\n' "$payments"); kill \$!"
drop_waiting_note
expect_output <<END
SMALLER: the files are in order, and some records were removed on purpose.
  members.dat: 3 records
  offices.dat: 2 records
  dues.dat: 2 records
Removed from offices.dat: office: Clerk | holder: 1
END
