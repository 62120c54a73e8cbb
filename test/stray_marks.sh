#!/bin/sh
# Runs saves that have a Ctrl-Z among their records. It's \032 to printf.
set -eu
. "$(dirname "$0")/helpers.sh"

echo "a name has a Ctrl-Z in it, and another member follows"
adopt_counted_dues
session 1 "$(saving "${roll}5,Fa\032y\n6,Eli\n\032q#7" "$offices" "$payments")"
expect_output <<END
CUT SHORT: the save didn't finish.
The save stopped in members.dat, after 3 complete records.
  members.dat: 3 records
    it ends partway through a record
  offices.dat: 3 records
  dues.dat: 2 records
The good copy is back in place. What it replaced is kept as incident 1.
$(reminders 1)
END
expect_listed 1 <<END
  UNFINISHED  5,Fa
  AFTER MARK  number: 5 | name: Fa y
  AFTER MARK  number: 6 | name: Eli
END
grep -q '^AFTER MARK  .*may be stale padding' store/incidents/000001/retype.txt

echo "a Ctrl-Z comes just before an old record, and the exit code is 0"
adopt_counted_dues
session 1 "$(saving "$roll" 'Chair,1\nBugler,2\n\032Clerk,1\nScribe,3\nx,y\n' "$payments")"
expect_output <<END
CUT SHORT: the save didn't finish.
The save stopped in offices.dat, after 2 complete records.
  members.dat: 3 records
  offices.dat: 2 records
  dues.dat: 2 records
The good copy is back in place. What it replaced is kept as incident 1.
$(reminders 1)
END
expect_listed 1 <<END
  AFTER MARK  office: Scribe | holder: 3
  PUT BACK    office: Clerk | holder: 1
END
