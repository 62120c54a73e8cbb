#!/bin/sh
# Runs sessions whose second save misses a file, and mustn't be mixed with the first.
set -eu
. "$(dirname "$0")/helpers.sh"

echo "after a finished save, a second misses the roll"
adopt_counted_dues
session 1 "$(saving "${roll}4,Dee\n" "$offices" "$payments"); sleep 3
  save offices.dat 'Chair,3\nBugler,2\nClerk,1\n'; save dues.dat '3\n1,25.00\n3,25.00\n4,40.00\n'
  exit 1"
expect_output <<END
CUT SHORT: the save didn't finish.
The program ended with error 1.
The save never began members.dat.
  members.dat: 4 records
  offices.dat: 3 records
  dues.dat: 3 records
Kept during this session: 1 save.
The good copy is back in place. What it replaced is kept as incident 1.
$(reminders 1)
END
printf "$offices" | cmp - data/offices.dat
grep -qxF '  CHANGED     office: Chair | holder: 3' store/incidents/000001/retype.txt
grep -qxF '  NEW         member: 4 | amount: 40.00' store/incidents/000001/retype.txt

echo "after a save that changed no byte, a second misses the roll"
adopt_counted_dues
session 1 "$(saving "$roll" "$offices" "$payments"); sleep 3
  save offices.dat '$offices'; save dues.dat '3\n1,25.00\n3,25.00\n2,40.00\n'"
expect_output <<END
CUT SHORT: the save didn't finish.
The save never began members.dat.
  members.dat: 3 records
  offices.dat: 3 records
  dues.dat: 3 records
The good copy is back in place. What it replaced is kept as incident 1.
$(reminders 1)
END
expect_restored 1 <<END
  NEW         member: 2 | amount: 40.00
END
