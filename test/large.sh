#!/bin/sh
# Takes a roll far larger than any association's through a kept session, crashes and removals.
set -eu
. "$(dirname "$0")/helpers.sh"
use_example
awk 'BEGIN { print 100000; for (n = 1; n <= 100000; n++) printf "%06d%-20s19990131\n", n, "M" n }' \
  > data/members.dat
awk 'BEGIN { for (n = 0; n < 500000; n++) print n % 100000 + 1 "|" 2020 + n % 7 "0105|25.00" }' \
  > data/dues.dat
echo 'Chair|1' > data/offices.dat

muster 0 adopt
session 0 'enroll Dee'
grep -q WHOLE out

# Two saves are kept while the session goes on, and take one place between them.
mkdir watched
cp -r data store watched
(
  cd watched
  session 1 'enroll Eli; kept Eli; enroll Fay; kept Fay; : > members.dat'
  grep -q 'Kept during this session: 2 saves.' out
  [ "$(ls store/copies | xargs)" = '000001 000002 000004' ]
  grep -q Fay data/members.dat
)

# Every member is changed, and all but 1,000 payments are cut off.
session 1 'sed -i s/M/N/ members.dat; sed -i 1000q dues.dat; exit 1'
[ "$(grep -c '^  CHANGED  *number' store/incidents/000001/retype.txt)" = 100000 ]
[ "$(grep -c '^  PUT BACK  *member' store/incidents/000001/retype.txt)" = 499001 ]
expect_good_copy 000002

# Payments may move, and a cut save has only the last 1,000. Then a finished one removes the rest.
sed -i 's/"name": "dues.dat",/& "records_may_move": true,/' store/layout.json
save='sleep 0.05; touch members.dat; tail -n 1000 dues.dat | tac > new; mv new dues.dat
  touch offices.dat'
session 1 "$save; exit 1"
[ "$(grep -c '^  PUT BACK  *member' store/incidents/000002/retype.txt)" = 499001 ]
session 0 "$save"
[ "$(grep -c '^Removed from dues.dat' store/removed.txt)" = 499001 ]

# One more removal goes on the end of that long file.
session 0 'sleep 0.05; touch members.dat; sed -i 1d dues.dat; touch offices.dat'
[ "$(grep -c '^Removed from dues.dat' store/removed.txt)" = 499002 ]

# The whole roll gains end marks, with all its old payments as padding. That removes and adds nothing.
session 0 'for file in members.dat dues.dat offices.dat; do
    sleep 0.05
    { printf "\032"; cat ../store/copies/000002/files/dues.dat; } >> $file
  done'
grep -q WHOLE out
grep -q 'members.dat: 100,001 records' out
grep -q 'dues.dat: 999 records' out
expect_good_copy 000005

# A stray mark hides all but 1,000 members. A crash then lists the payments in the padding too.
session 1 'sed -i "1002s/^0/\x1a/" members.dat; exit 1'
[ "$(grep -c '^  PUT BACK  *number' store/incidents/000003/retype.txt)" = 99001 ]
[ "$(grep -c '^  AFTER MARK  *number' store/incidents/000003/retype.txt)" = 0 ]
[ "$(grep -c '^  AFTER MARK  *member' store/incidents/000003/retype.txt)" = 500001 ]
expect_good_copy 000005
