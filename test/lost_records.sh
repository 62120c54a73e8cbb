#!/bin/sh
# Runs sessions that lose records from files with no counts, some of which the program reorders. It
# runs in an empty folder.
set -eu
. "$(dirname "$0")/helpers.sh"

payments='2,25.00\n3,25.00\n2,30.00\n3,30.00\n'
offices='Chair,2\nClerk,3\nBugler,2\n'
roll='1,Adams\n2,Brown\n3,Clark\n'
use_layout "$(dues_file records_may_move)" "$(offices_file)" "$(members_file records_may_move)"
put_files "$payments" "$offices" "$roll"
muster 0 adopt
expect_output <<END
The files are now the good copy.
  dues.dat: 4 records
  offices.dat: 3 records
  members.dat: 3 records
END

echo "Adams becomes Young, and the save is killed after Clark"
session 1 "save dues.dat '$payments'; save offices.dat '$offices'
  save members.dat '2,Brown\n3,Clark\n'; kill -9 \$\$"
expect_output <<END
CUT SHORT: the save didn't finish.
The program crashed or was killed (signal 9).
The save stopped in members.dat, after 2 complete records.
  dues.dat: 4 records
  offices.dat: 3 records
  members.dat: 2 records
The good copy is back in place. What it replaced is kept as incident 1.
$(reminders 1)
END
expect_restored 1 <<END
  PUT BACK    number: 1 | name: Adams
END

echo "a payment is corrected to equal a later one, and the save is killed there"
session 1 "save dues.dat '2,30.00\n'; kill -9 \$\$"
expect_output <<END
CUT SHORT: the save didn't finish.
The program crashed or was killed (signal 9).
The save stopped in dues.dat, after 1 complete record.
  dues.dat: 1 record
  offices.dat: 3 records
  members.dat: 3 records
The good copy is back in place. What it replaced is kept as incident 2.
$(reminders 2)
END
expect_restored 2 <<END
  PUT BACK    member: 2 | amount: 25.00
  PUT BACK    member: 3 | amount: 25.00
  PUT BACK    member: 3 | amount: 30.00
END

echo "a middle file loses its last record, and the program goes on and exits with 1"
without_bugler="save dues.dat '$payments'; save offices.dat 'Chair,2\nClerk,3\n'"
session 1 "$without_bugler; save members.dat '$roll'; exit 1"
expect_output <<END
CUT SHORT: the save didn't finish.
The program ended with error 1.
The save stopped in offices.dat, after 2 complete records.
  dues.dat: 4 records
  offices.dat: 2 records
  members.dat: 3 records
The good copy is back in place. What it replaced is kept as incident 3.
$(reminders 3)
END
expect_restored 3 <<END
  PUT BACK    office: Bugler | holder: 2
END

echo "the same save is kept if the program is killed"
session 0 "$without_bugler; save members.dat '$roll'; kill -9 \$\$"
expect_output <<END
SMALLER: the files are in order, and some records were removed on purpose.
The program crashed or was killed (signal 9).
The save reached the last file.
  dues.dat: 4 records
  offices.dat: 2 records
  members.dat: 3 records
Removed from offices.dat: office: Bugler | holder: 2
$(reminders 3)
END

echo "a 0 that's believed still removes a member from a roll that's reordered"
session 0 "$without_bugler; save members.dat '3,Clark\n2,Young\n'"
expect_output <<END
SMALLER: the files are in order, and some records were removed on purpose.
  dues.dat: 4 records
  offices.dat: 2 records
  members.dat: 2 records
Removed from members.dat: number: 1 | name: Adams
$(reminders 3)
END

echo "a deleted file comes back private, and another keeps its mode"
umask 022
session 1 "chmod 640 offices.dat; rm dues.dat; exit 1"
expect_output <<END
CUT SHORT: the save didn't finish.
The program ended with error 1.
The save stopped in dues.dat, after 0 complete records.
  dues.dat: 0 records
    the file is missing
  offices.dat: 2 records
  members.dat: 2 records
The good copy is back in place. What it replaced is kept as incident 4.
$(reminders 4)
END
session 0 "stat -c %a dues.dat offices.dat"
expect_output <<END
600
640
WHOLE: the files are in order.
  dues.dat: 4 records
  offices.dat: 2 records
  members.dat: 2 records
$(reminders 4)
END

echo "the removals of both sets that were kept are saved, and those of no other"
[ "$(stat -c %a store/removed.txt)" = 600 ]
sed -E 's/^[0-9]+ [A-Z][a-z]+ [0-9]{4}, [0-9]{2}:[0-9]{2} UTC$/DATE/' store/removed.txt > saved
diff - saved <<END
DATE
Removed from offices.dat: office: Bugler | holder: 2
DATE
Removed from members.dat: number: 1 | name: Adams
END
