#!/bin/sh
# Runs sessions of several saves with pauses between them, on files that have no counts. It runs in
# an empty folder.
set -eu
. "$(dirname "$0")/helpers.sh"

offices='Chair,1\nClerk,2\n'
use_layout "$(members_file)" "$(dues_file)" "$(offices_file)"
put_files '1,Ann\n2,Bob\n3,Cy\n' '1,25.00\n' "$offices"
muster 0 adopt
expect_output <<END
The files are now the good copy.
  members.dat: 3 records
  dues.dat: 1 record
  offices.dat: 2 records
END

echo "two members are enrolled in two saves, and a third save dies"
payments='1,25.00\n4,25.00\n5,25.00\n'
session 1 "$(saving '1,Ann\n2,Bob\n3,Cy\n4,Dee\n' '1,25.00\n4,25.00\n' "$offices"); sleep 3
  $(saving '1,Ann\n2,Bob\n3,Cy\n4,Dee\n5,Eli\n' "$payments" "$offices"); sleep 3
  : > members.dat; kill -9 \$\$"
expect_output <<END
CUT SHORT: the save didn't finish.
The program crashed or was killed (signal 9).
The save stopped in members.dat, after 0 complete records.
  members.dat: 0 records
  dues.dat: 3 records
    record 1: its member isn't in members.dat
    record 2: its member isn't in members.dat
    record 3: its member isn't in members.dat
  offices.dat: 2 records
    record 1: its holder isn't in members.dat
    record 2: its holder isn't in members.dat
Kept during this session: 2 saves.
The good copy is back in place. What it replaced is kept as incident 1.
$(reminders 1)
END

echo "both are back, in one copy, and a removal is saved before the session ends"
roll='1,Ann\n2,Bob\n4,Dee\n5,Eli\n'
session 0 "cat members.dat; ls ../store/copies | grep -c ^0
  $(saving "$roll" "$payments" "$offices"); sleep 3; grep ^Removed ../store/removed.txt"
expect_output <<END
1,Ann
2,Bob
3,Cy
4,Dee
5,Eli
2
Removed from members.dat: number: 3 | name: Cy
SMALLER: the files are in order, and some records were removed on purpose.
  members.dat: 4 records
  dues.dat: 3 records
  offices.dat: 2 records
Kept during this session: 1 save.
Removed from members.dat: number: 3 | name: Cy
$(reminders 1)
END

echo "a save that lacks a file's end waits for the session to finish"
session 1 "$(saving "$roll" '1,25.00\n4,25.00\n' "$offices"); sleep 3; exit 1"
expect_output <<END
CUT SHORT: the save didn't finish.
The program ended with error 1.
The save stopped in dues.dat, after 2 complete records.
  members.dat: 4 records
  dues.dat: 2 records
  offices.dat: 2 records
The good copy is back in place. What it replaced is kept as incident 2.
$(reminders 2)
END

echo "a save pauses twice, and is kept during the second pause"
session 0 "save members.dat '${roll}6,Fay\n7,Gus\n8,Hal\n'; sleep 3
  save dues.dat '$payments'; save offices.dat '$offices'; sleep 3
  echo Bugler,5 >> offices.dat"
expect_output <<END
WHOLE: the files are in order.
  members.dat: 7 records
  dues.dat: 3 records
  offices.dat: 3 records
Kept during this session: 1 save.
$(reminders 2)
END

echo "a save whose removal can't be saved isn't kept"
offices="${offices}Bugler,5\n"
session 0 "mv ../store/removed.txt ../store/aside; mkdir ../store/removed.txt
  $(saving "${roll}7,Gus\n8,Hal\n" "$payments" "$offices"); sleep 3
  $(saving "${roll}7,Gus\n8,Hal\n" "${payments}8,25.00\n" "$offices")
  rmdir ../store/removed.txt; mv ../store/aside ../store/removed.txt"
expect_output <<END
SMALLER: the files are in order, and some records were removed on purpose.
  members.dat: 6 records
  dues.dat: 4 records
  offices.dat: 3 records
A save couldn't be kept during this session.
Removed from members.dat: number: 6 | name: Fay
$(reminders 2)
END

echo "a kept save's removal is named even if the session ends in a restore"
session 1 "$(saving "${roll}8,Hal\n" "${payments}8,25.00\n2,25.00\n" "$offices"); sleep 3
  save members.dat '${roll}8,Hal\n9,Ida\n'"
expect_output <<END
CUT SHORT: the save didn't finish.
The save got as far as members.dat, and never began dues.dat.
  members.dat: 6 records
  dues.dat: 5 records
  offices.dat: 3 records
Kept during this session: 1 save.
Removed from members.dat: number: 7 | name: Gus
The good copy is back in place. What it replaced is kept as incident 3.
$(reminders 3)
END

echo "each session took one place, each removal is saved once, and no kept work is listed"
session 0 "cat members.dat; ls ../store/copies | grep -c ^0; grep ^Removed ../store/removed.txt
  grep -h '^  [A-Z].* | ' ../store/incidents/00000[123]/retype.txt"
expect_output <<END
1,Ann
2,Bob
4,Dee
5,Eli
8,Hal
6
Removed from members.dat: number: 3 | name: Cy
Removed from members.dat: number: 6 | name: Fay
Removed from members.dat: number: 7 | name: Gus
  PUT BACK    number: 1 | name: Ann
  PUT BACK    number: 2 | name: Bob
  PUT BACK    number: 3 | name: Cy
  PUT BACK    number: 4 | name: Dee
  PUT BACK    number: 5 | name: Eli
  PUT BACK    member: 5 | amount: 25.00
  NEW         number: 9 | name: Ida
WHOLE: the files are in order.
  members.dat: 5 records
  dues.dat: 5 records
  offices.dat: 3 records
$(reminders 3)
END
