#!/bin/sh
# Checks the modes that a restore leaves.
set -eu
. "$(dirname "$0")/helpers.sh"

echo "a deleted file comes back private, and another keeps its mode"
adopt_moving_records
umask 022
session 1 "chmod 640 offices.dat; rm dues.dat; exit 1"
expect_output <<END
CUT SHORT: the save didn't finish.
The program ended with error 1.
The save stopped in dues.dat, after 0 complete records.
  dues.dat: 0 records
    the file is missing
  offices.dat: 3 records
  members.dat: 3 records
The good copy is back in place. What it replaced is kept as incident 1.
$(reminders 1)
END
session 0 "stat -c %a dues.dat offices.dat"
expect_output <<END
600
640
WHOLE: the files are in order.
  dues.dat: 4 records
  offices.dat: 3 records
  members.dat: 3 records
$(reminders 1)
END
