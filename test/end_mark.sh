#!/bin/sh
# Runs the sessions of a program that ends its files with Ctrl-Z, which is \032 to printf. It runs
# in an empty folder.
set -eu
. "$(dirname "$0")/helpers.sh"

use_layout "$(members_file starts_with_count)" "$(dues_file)" \
  '{"name": "offices.dat", "format": "packed", "key": ["office"],
    "fields": [{"name": "office", "width": 6},
      {"name": "holder", "kind": "number", "width": 2, "refers_to": "members.dat"}]}'

expect_bytes() { printf "$2" | cmp - "$1"; }

three='1,Ann\r\n2,Bob\r\n3,Cy\r\n'
four="${three}4,Dee\r\n"
two_dues='1,25.00\r\n2,25.00\r\n'
three_dues="${two_dues}4,25.00\r\n"
offices='Chair  1Clerk  2'

echo "a sound roll is adopted, whatever its padding"
put_files "3\r\n$three\032" "$two_dues\032q#7" "$offices$(printf '\032%.0s' $(seq 16))"
muster 0 adopt
expect_output <<END
The files are now the good copy.
  members.dat: 3 records
  dues.dat: 2 records
  offices.dat: 2 records
END
expect_good_copy 000001

echo "a file may lack the mark in the next save"
session 0 "$(saving "4\r\n$four\032" "$three_dues\032\000\000\000x" "$offices")"
expect_output <<END
WHOLE: the files are in order.
  members.dat: 4 records
  dues.dat: 3 records
  offices.dat: 2 records
END

echo "the mark comes partway through a record"
session 1 "save members.dat '5\r\n${four}5,Eli\r\n\032'; save dues.dat '${three_dues}5,2\032\032\032'
  kill -9 \$\$"
expect_output <<END
CUT SHORT: the save didn't finish.
The program crashed or was killed (signal 9).
The save stopped in dues.dat, after 3 complete records.
  members.dat: 5 records
  dues.dat: 3 records
    it ends partway through a record
  offices.dat: 2 records
The good copy is back in place. What it replaced is kept as incident 1.
$(reminders 1)
END
expect_listed 1 <<END
  NEW         number: 5 | name: Eli
  UNFINISHED  5,2
END
expect_bytes data/dues.dat "$three_dues\032\000\000\000x"
expect_bytes store/incidents/000001/files/dues.dat "${three_dues}5,2\032\032\032"

echo "a session saves nothing"
session 0 :
expect_output <<END
WHOLE: the files are in order.
  members.dat: 4 records
  dues.dat: 3 records
  offices.dat: 2 records
$(reminders 1)
END

echo "a file with only the mark has been emptied"
session 1 "$(saving "4\r\n$four\032" '\032' "$offices\032")"
expect_output <<END
CUT SHORT: the save didn't finish.
The save stopped in dues.dat, after 0 complete records.
  members.dat: 4 records
  dues.dat: 0 records
  offices.dat: 2 records
The good copy is back in place. What it replaced is kept as incident 2.
$(reminders 2)
END

echo "the mark doesn't show that a file was finished"
session 1 "$(saving "4\r\n$four\032" "$two_dues\032" "$offices\032"); exit 1"
expect_output <<END
CUT SHORT: the save didn't finish.
The program ended with error 1.
The save stopped in dues.dat, after 2 complete records.
  members.dat: 4 records
  dues.dat: 2 records
  offices.dat: 2 records
The good copy is back in place. What it replaced is kept as incident 3.
$(reminders 3)
END

echo "a save that changes only marks and padding is kept during its session"
zeros='\000\000\000\000\000\000\000\000\000'
session 0 "$(saving "4\r\n$four\032\032\032" "$three_dues\032" "$offices\032$zeros"); sleep 3"
expect_output <<END
WHOLE: the files are in order.
  members.dat: 4 records
  dues.dat: 3 records
  offices.dat: 2 records
Kept during this session: 1 save.
$(reminders 3)
END
expect_bytes data/offices.dat "$offices\032$zeros"
expect_good_copy 000003

echo "a count is checked against the fixed records before the mark"
use_layout '{"name": "members.dat", "format": "fixed", "starts_with_count": true, "key": ["number"],
  "fields": [{"name": "number", "kind": "number", "width": 2}, {"name": "name", "width": 4}]}'
put_files '3\n01Ann \n02Bob \n\032  '
muster 1 check
expect_output <<END
The files fail their checks.
  members.dat: 2 records
    the count in members.dat says 3
END
