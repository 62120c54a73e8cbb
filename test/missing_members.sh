#!/bin/sh
# Runs sessions that mustn't cost a member or a payment, each on a fresh set. It runs in an empty
# folder.
set -eu
. "$(dirname "$0")/helpers.sh"

roll='1,Ann\n2,Bob\n3,Cy\n'
offices='Chair,1\nBugler,2\nClerk,1\n'
payments='2\n1,25.00\n3,25.00\n'

# Says what's tried, and moves to a new folder that has a good copy.
scene() {
  echo "$1"
  use_layout "$(members_file)" "$(offices_file)" "$(dues_file starts_with_count)"
  put_files "$roll" "$offices" "$payments"
  muster 0 adopt
}

restored="The good copy is back in place. What it replaced is kept as incident 1.
$(reminders 1)"

scene "the program is killed just after the 0 that stands in for its last file's count"
session 1 "$(saving "$roll" "$offices" '0\n'); kill -9 \$\$"
expect_output <<END
CUT SHORT: the save didn't finish.
The program crashed or was killed (signal 9).
The save stopped in dues.dat, after 0 complete records.
  members.dat: 3 records
  offices.dat: 3 records
  dues.dat: 0 records
$restored
END
expect_restored 1 <<END
  PUT BACK    member: 1 | amount: 25.00
  PUT BACK    member: 3 | amount: 25.00
END

# If a helper is slow to die, muster says that it's waiting.
drop_waiting_note() { sed -i '1{/^muster: waiting for what the program left running$/d}' out; }

scene "a script stops its helper, after a write to the roll has failed"
session 1 "sleep 8 & $(saving '1,Ann\n2,Bob\n' "$offices" "$payments"); kill \$!"
drop_waiting_note
expect_output <<END
CUT SHORT: the save didn't finish.
The save stopped in members.dat, after 2 complete records.
  members.dat: 2 records
  offices.dat: 3 records
  dues.dat: 2 records
    record 2: its member isn't in members.dat
$restored
END
expect_restored 1 <<END
  PUT BACK    number: 3 | name: Cy
END

scene "a script stops its helper, after a finished save that removed the last office"
session 0 "sleep 8 & $(saving "$roll" 'Chair,1\nBugler,2\n' "$payments"); kill \$!"
drop_waiting_note
expect_output <<END
SMALLER: the files are in order, and some records were removed on purpose.
  members.dat: 3 records
  offices.dat: 2 records
  dues.dat: 2 records
Removed from offices.dat: office: Clerk | holder: 1
END

scene "after a finished save, a second misses the roll"
session 1 "$(saving "${roll}4,Dee\n" "$offices" "$payments"); sleep 3
  save offices.dat 'Chair,3\nBugler,2\nClerk,1\n'; save dues.dat '3\n1,25.00\n3,25.00\n4,40.00\n'
  exit 1"
expect_output <<END
CUT SHORT: the save didn't finish.
The program ended with error 1.
The save never began members.dat.
  members.dat: 4 records
  offices.dat: 3 records
  dues.dat: 3 records
Kept during this session: 1 save.
$restored
END
printf "$offices" | cmp - data/offices.dat
grep -qxF '  CHANGED     office: Chair | holder: 3' store/incidents/000001/retype.txt
grep -qxF '  NEW         member: 4 | amount: 40.00' store/incidents/000001/retype.txt

scene "so does one after a save that changed no byte"
session 1 "$(saving "$roll" "$offices" "$payments"); sleep 3
  save offices.dat '$offices'; save dues.dat '3\n1,25.00\n3,25.00\n2,40.00\n'"
expect_output <<END
CUT SHORT: the save didn't finish.
The save never began members.dat.
  members.dat: 3 records
  offices.dat: 3 records
  dues.dat: 3 records
$restored
END
expect_restored 1 <<END
  NEW         member: 2 | amount: 40.00
END

scene "a name has a Ctrl-Z in it, and another member follows"
session 1 "$(saving "${roll}5,Fa\032y\n6,Eli\n\032q#7" "$offices" "$payments")"
expect_output <<END
CUT SHORT: the save didn't finish.
The save stopped in members.dat, after 3 complete records.
  members.dat: 3 records
    it ends partway through a record
  offices.dat: 3 records
  dues.dat: 2 records
$restored
END
expect_listed 1 <<END
  UNFINISHED  5,Fa
  AFTER MARK  number: 5 | name: Fa y
  AFTER MARK  number: 6 | name: Eli
END
grep -q '^AFTER MARK  .*may be stale padding' store/incidents/000001/retype.txt

scene "a Ctrl-Z comes just before an old record, and the exit code is 0"
session 1 "$(saving "$roll" 'Chair,1\nBugler,2\n\032Clerk,1\nScribe,3\nx,y\n' "$payments")"
expect_output <<END
CUT SHORT: the save didn't finish.
The save stopped in offices.dat, after 2 complete records.
  members.dat: 3 records
  offices.dat: 2 records
  dues.dat: 2 records
$restored
END
expect_listed 1 <<END
  AFTER MARK  office: Scribe | holder: 3
  PUT BACK    office: Clerk | holder: 1
END
