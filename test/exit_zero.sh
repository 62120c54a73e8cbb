#!/bin/sh
# Runs saves that exit with 0 whatever happened, as under a script or an emulator, on files that
# have no counts. It runs in an empty folder.
set -eu
. "$(dirname "$0")/helpers.sh"

roll='1,Ann Whitfield\n2,Bob Okafor\n3,Cy Lindqvist\n'
payments='1,25.00\n2,25.00\n3,25.00\n1,30.00\n'

use_layout "$(members_file)" "$(dues_file)" "$(offices_file)"
put_files "$roll" "$payments" 'Chair,1\n'
muster 0 adopt
expect_output <<END
The files are now the good copy.
  members.dat: 3 records
  dues.dat: 4 records
  offices.dat: 1 record
END

echo "a save dies between two payments"
session 1 "save members.dat '$roll'; save dues.dat '1,25.00\n'"
expect_output <<END
CUT SHORT: the save didn't finish.
The save stopped in dues.dat, after 1 complete record.
  members.dat: 3 records
  dues.dat: 1 record
  offices.dat: 1 record
The good copy is back in place. What it replaced is kept as incident 1.
$(reminders 1)
END
expect_restored 1 <<END
  PUT BACK    member: 2 | amount: 25.00
  PUT BACK    member: 3 | amount: 25.00
  PUT BACK    member: 1 | amount: 30.00
END

echo "a save dies between two files"
session 1 "save members.dat '${roll}4,Dee Marsh\n'"
expect_output <<END
CUT SHORT: the save didn't finish.
The save got as far as members.dat, and never began dues.dat.
  members.dat: 4 records
  dues.dat: 4 records
  offices.dat: 1 record
The good copy is back in place. What it replaced is kept as incident 2.
$(reminders 2)
END
expect_restored 2 <<END
  NEW         number: 4 | name: Dee Marsh
END

echo "a session's second save dies"
session 1 "save members.dat '${roll}4,Dee Marsh\n'; save dues.dat '${payments}4,25.00\n'
  save offices.dat 'Chair,1\n'; save members.dat '${roll}4,Dee Marsh\n5,Eli Novak\n'"
expect_output <<END
CUT SHORT: the save didn't finish.
The save got as far as members.dat, and never began dues.dat.
  members.dat: 5 records
  dues.dat: 5 records
  offices.dat: 1 record
The good copy is back in place. What it replaced is kept as incident 3.
$(reminders 3)
END
expect_restored 3 <<END
  NEW         number: 4 | name: Dee Marsh
  NEW         number: 5 | name: Eli Novak
  NEW         member: 4 | amount: 25.00
END

echo "a session saves nothing"
session 0 :
expect_output <<END
WHOLE: the files are in order.
  members.dat: 3 records
  dues.dat: 4 records
  offices.dat: 1 record
$(reminders 3)
END

echo "a finished save removes the last payment, and leaves equal times"
session 0 "save members.dat '$roll'; save dues.dat '1,25.00\n2,25.00\n3,25.00\n'
  save offices.dat 'Chair,1\n'; touch -r offices.dat members.dat dues.dat"
expect_output <<END
SMALLER: the files are in order, and some records were removed on purpose.
  members.dat: 3 records
  dues.dat: 3 records
  offices.dat: 1 record
Removed from dues.dat: member: 1 | amount: 30.00
$(reminders 3)
END
expect_good_copy 000002

use_layout "$(dues_file)" "$(members_file)"
put_files "$payments" "$roll"
echo Chair,1 > data/offices.dat # This isn't in the layout, so muster passes over it.
muster 0 adopt
expect_output <<END
The files are now the good copy.
  dues.dat: 4 records
  members.dat: 3 records
END

echo "a save dies in its last file, and payments refer to the members who were cut off"
session 1 "save dues.dat '$payments'; save members.dat '1,Ann Whitfield\n'"
expect_output <<END
CUT SHORT: the save didn't finish.
The save stopped in members.dat, after 1 complete record.
  dues.dat: 4 records
    record 2: its member isn't in members.dat
    record 3: its member isn't in members.dat
  members.dat: 1 record
The good copy is back in place. What it replaced is kept as incident 1.
$(reminders 1)
END
expect_restored 1 <<END
  PUT BACK    number: 2 | name: Bob Okafor
  PUT BACK    number: 3 | name: Cy Lindqvist
END
