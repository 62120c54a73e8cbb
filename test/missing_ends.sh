#!/bin/sh
# Runs sessions that leave a file without its last records, and end in an error or a kill.
set -eu
. "$(dirname "$0")/helpers.sh"

echo "the program is killed just after the 0 that stands in for its last file's count"
adopt_counted_dues
session 1 "$(saving "$roll" "$offices" '0\n'); kill -9 \$\$"
expect_output <<END
CUT SHORT: the save didn't finish.
The program crashed or was killed (signal 9).
The save stopped in dues.dat, after 0 complete records.
  members.dat: 3 records
  offices.dat: 3 records
  dues.dat: 0 records
The good copy is back in place. What it replaced is kept as incident 1.
$(reminders 1)
END
expect_restored 1 <<END
  PUT BACK    member: 1 | amount: 25.00
  PUT BACK    member: 3 | amount: 25.00
END

echo "a middle file loses its last record, and the program goes on and exits with 1"
adopt_moving_records
without_bugler='Chair,2\nClerk,3\n'
session 1 "$(saving "$payments" "$without_bugler" "$roll"); exit 1"
expect_output <<END
CUT SHORT: the save didn't finish.
The program ended with error 1.
The save stopped in offices.dat, after 2 complete records.
  dues.dat: 4 records
  offices.dat: 2 records
  members.dat: 3 records
The good copy is back in place. What it replaced is kept as incident 1.
$(reminders 1)
END
expect_restored 1 <<END
  PUT BACK    office: Bugler | holder: 2
END

echo "the same save is kept if the program is killed"
session 0 "$(saving "$payments" "$without_bugler" "$roll"); kill -9 \$\$"
expect_output <<END
SMALLER: the files are in order, and some records were removed on purpose.
The program crashed or was killed (signal 9).
The save reached the last file.
  dues.dat: 4 records
  offices.dat: 2 records
  members.dat: 3 records
Removed from offices.dat: office: Bugler | holder: 2
$(reminders 1)
END
