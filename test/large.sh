#!/bin/sh
# Takes a roll far larger than any association's through a kept session, crashes and removals.
set -eu
members=$(cd "$(dirname "$0")/../example" && pwd)/members
mkdir data store
cp "$(dirname "$0")/../example/layout.json" store
awk 'BEGIN { print 100000; for (n = 1; n <= 100000; n++) printf "%06d%-20s19990131\n", n, "M" n }' \
  > data/members.dat
awk 'BEGIN { for (n = 0; n < 500000; n++) print n % 100000 + 1 "|" 2020 + n % 7 "0105|25.00" }' \
  > data/dues.dat
echo 'Chair|1' > data/offices.dat

muster() { "$PROGRAM" --data data --store store "$@" > out; }

muster adopt
muster run "$members" Dee
grep -q WHOLE out

# Two saves are kept while the session goes on, and take one place between them.
mkdir watched
cp -r data store watched
(
  cd watched
  muster run sh -c 'for name in Eli Fay; do
      "$0" $name
      for _ in $(seq 600); do grep -qs $name ../store/copies/0*/files/members.dat && break; sleep 0.1; done
    done
    : > members.dat' "$members" || [ $? = 1 ]
  grep -q 'Kept during this session: 2 saves.' out
  [ "$(ls store/copies | xargs)" = '000001 000002 000004' ]
  grep -q Fay data/members.dat
)

# Every member is changed, and all but 1,000 payments are cut off.
muster run sh -c 'sed -i s/M/N/ members.dat; sed -i 1000q dues.dat; exit 1' || [ $? = 1 ]
[ "$(grep -c '^  CHANGED  *number' store/incidents/000001/retype.txt)" = 100000 ]
[ "$(grep -c '^  PUT BACK  *member' store/incidents/000001/retype.txt)" = 499001 ]
diff -r data store/copies/000002/files

# Payments may move, and a cut save has only the last 1,000. Then a finished one removes the rest.
sed -i 's/"name": "dues.dat",/& "records_may_move": true,/' store/layout.json
save='sleep 0.05; touch members.dat; tail -n 1000 dues.dat | tac > new; mv new dues.dat
  touch offices.dat'
muster run sh -c "$save; exit 1" || [ $? = 1 ]
[ "$(grep -c '^  PUT BACK  *member' store/incidents/000002/retype.txt)" = 499001 ]
muster run sh -c "$save"
[ "$(grep -c '^Removed from dues.dat' store/removed.txt)" = 499001 ]

# One more removal goes on the end of that long file.
muster run sh -c 'sleep 0.05; touch members.dat; sed -i 1d dues.dat; touch offices.dat'
[ "$(grep -c '^Removed from dues.dat' store/removed.txt)" = 499002 ]

# The whole roll gains end marks, with all its old payments as padding. That removes and adds nothing.
muster run sh -c 'for file in members.dat dues.dat offices.dat; do
    sleep 0.05
    { printf "\032"; cat ../store/copies/000002/files/dues.dat; } >> $file
  done'
grep -q WHOLE out
grep -q 'members.dat: 100,001 records' out
grep -q 'dues.dat: 999 records' out
diff -r data store/copies/000005/files

# A stray mark hides all but 1,000 members. A crash then lists the payments in the padding too.
muster run sh -c 'sed -i "1002s/^0/\x1a/" members.dat; exit 1' || [ $? = 1 ]
[ "$(grep -c '^  PUT BACK  *number' store/incidents/000003/retype.txt)" = 99001 ]
[ "$(grep -c '^  AFTER MARK  *number' store/incidents/000003/retype.txt)" = 0 ]
[ "$(grep -c '^  AFTER MARK  *member' store/incidents/000003/retype.txt)" = 500001 ]
diff -r data store/copies/000005/files
