#!/bin/sh
# Runs sessions on files with `records_may_move`, where a record's old place shows nothing.
set -eu
. "$(dirname "$0")/helpers.sh"

adopt_moving_records
expect_output <<END
The files are now the good copy.
  dues.dat: 4 records
  offices.dat: 3 records
  members.dat: 3 records
END

echo "Adams becomes Young, and the save is killed after Clark"
session 1 "save dues.dat '$payments'; save offices.dat '$offices'
  save members.dat '2,Brown\n3,Clark\n'; kill -9 \$\$"
expect_output <<END
CUT SHORT: the save didn't finish.
The program crashed or was killed (signal 9).
The save stopped in members.dat, after 2 complete records.
  dues.dat: 4 records
  offices.dat: 3 records
  members.dat: 2 records
The good copy is back in place. What it replaced is kept as incident 1.
$(reminders 1)
END
expect_restored 1 <<END
  PUT BACK    number: 1 | name: Adams
END

echo "a payment is corrected to equal a later one, and the save is killed there"
session 1 "save dues.dat '2,30.00\n'; kill -9 \$\$"
expect_output <<END
CUT SHORT: the save didn't finish.
The program crashed or was killed (signal 9).
The save stopped in dues.dat, after 1 complete record.
  dues.dat: 1 record
  offices.dat: 3 records
  members.dat: 3 records
The good copy is back in place. What it replaced is kept as incident 2.
$(reminders 2)
END
expect_restored 2 <<END
  PUT BACK    member: 2 | amount: 25.00
  PUT BACK    member: 3 | amount: 25.00
  PUT BACK    member: 3 | amount: 30.00
END

echo "a 0 that's believed still removes a member from a roll that's reordered"
session 0 "$(saving "$payments" "$offices" '3,Clark\n2,Young\n')"
expect_output <<END
SMALLER: the files are in order, and some records were removed on purpose.
  dues.dat: 4 records
  offices.dat: 3 records
  members.dat: 2 records
Removed from members.dat: number: 1 | name: Adams
$(reminders 2)
END
