#!/bin/sh
# Takes one association through `adopt`, `run`, `retyped` and `recover`, from its first day. It runs
# in an empty folder.
set -eu
. "$(dirname "$0")/helpers.sh"

use_layout "$(members_file)" "$(dues_file may_be_emptied)" \
  '{"name": "totals.dat", "format": "separated",
    "fields": [{"name": "members", "kind": "number", "counts": "members.dat"}]}'

roll='1,Ann\n2,Bob\n3,Cy\n'
payments='1,25.00\n2,25.00\n'
put_files "$roll" "$payments" '3\n'

echo "the program isn't started until the files have been adopted"
muster 2 run echo started
expect_output <<END
muster: there's no good copy yet. If the program's files are right as they are, use \`adopt\`
END
muster 0 adopt
expect_output <<END
The files are now the good copy.
  members.dat: 3 records
  dues.dat: 2 records
  totals.dat: 1 record
END

echo "a finished save repeats a number and mistypes an amount"
session 1 "$(saving "${roll}3,Dee\n" "${payments}3,2x\n\0321,25.00\n" '4\n')"
expect_output <<END
DAMAGED: the files can't be trusted.
The save reached the last file.
  members.dat: 4 records
    record 4: an earlier one has its number
  dues.dat: 3 records
    record 3: amount isn't an amount
  totals.dat: 1 record
The good copy is back in place. What it replaced is kept as incident 1.
$(reminders 1)
END

echo "its list is named until it has been retyped"
session 0 "grep '^  [A-Z]' ../store/incidents/000001/retype.txt"
expect_output <<END
  CONFLICT    number: 3 | name: Dee
  UNREADABLE  member: 3 | amount: 2x
  AFTER MARK  member: 1 | amount: 25.00
  TOTALS      members: 4
WHOLE: the files are in order.
  members.dat: 3 records
  dues.dat: 2 records
  totals.dat: 1 record
$(reminders 1)
END
muster 0 retyped 1
expect_output < /dev/null

echo "a file that may be emptied loses every record"
session 0 "$(saving "$roll" '' '3\n')"
expect_output <<END
SMALLER: the files are in order, and some records were removed on purpose.
  members.dat: 3 records
  dues.dat: 0 records
  totals.dat: 1 record
Removed from dues.dat: member: 1 | amount: 25.00
Removed from dues.dat: member: 2 | amount: 25.00
END

echo "the program isn't started on a roll that was cut outside a session"
sleep 0.05
printf "${roll}4,De" > data/members.dat
reminder='To retype: store/incidents/000002/retype.txt (then use `retyped 2`)'
muster 1 run echo started
expect_output <<END
CUT SHORT: the save didn't finish.
The files were changed outside a session.
The save stopped in members.dat, after 3 complete records.
  members.dat: 3 records
    it ends partway through a record
  dues.dat: 0 records
  totals.dat: 1 record
The good copy is back in place. What it replaced is kept as incident 2.
$reminder
The program wasn't started. Start it again when you've read this.
END
muster 0 recover
expect_output <<END
The files match the good copy.
$reminder
END
