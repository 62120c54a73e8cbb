#!/bin/sh
# Tries the built launcher, $PROGRAM, on real files and processes. It runs in an empty folder.
set -eu
. "$(dirname "$0")/helpers.sh"
use_example

echo "a session is kept"
muster 0 adopt
muster 0 run "$example/members" "Dee Marsh"
expect_text out WHOLE
expect_good_copy 000002
(cd store/copies/000002 && sha256sum --quiet -c SHA256SUMS)

echo "a crash is undone, and the file keeps its mode"
chmod 640 data/dues.dat
muster 1 run "$example/members" "Eli Novak" crash
expect_text out "The save stopped in dues.dat, after 1 complete record."
expect_text store/incidents/000001/retype.txt "Eli Novak"
expect_good_copy 000002
[ "$(stat -c %a data/dues.dat)" = 640 ]

echo "a program that can't start leaves no session"
muster 2 run ./nothing
[ ! -e store/session.json ]

echo "a script's background program is waited for, and its crash is noticed"
muster 1 run sh -c '(sleep 0.5; exec "$0" Fay crash) &' "$example/members"
expect_text out "signal 9"
expect_good_copy 000002

echo "a request to stop reaches the program and its orphans, and then the files are judged"
for signal in TERM HUP; do
  rm -f ready
  "$PROGRAM" --data data --store store run \
    sh -c 'trap "exit 0" TERM HUP; sleep 60 & : > members.dat; : > ../ready; wait' > out 2>&1 &
  wait_until test -e ready
  kill -s "$signal" $!
  wait $! || [ $? = 1 ]
  expect_text out "The program was interrupted."
  expect_good_copy 000002
done

echo "a program that outlives a killed launcher keeps other launchers out"
rm ready
"$PROGRAM" --data data --store store run sh -c ': > dues.dat
  (: > ../ready; for _ in $(seq 300); do [ -e ../done ] || sleep 0.1; done) & wait' > /dev/null &
wait_until test -e ready
kill -s KILL $!
wait $! || true
muster 3 recover
expect_text out "another session is still running"
: > done
wait_until flock -n store true
muster 1 recover
expect_good_copy 000002

echo "a file that's open for writing is left alone"
exec 5> data/dues.dat
muster 3 recover 5>&-
expect_text out "another program is writing dues.dat"
exec 5>&-
muster 1 recover
expect_good_copy 000002

echo "a shortcut that logs muster's output, as by bash's \`> >(tee log)\`, still gets its verdict"
mkfifo pipe
timeout -s KILL 10 sh -c 'cat pipe > log & exec "$@" > pipe' sh \
  "$PROGRAM" --data data --store store run sh -c ': > dues.dat' || [ $? = 1 ]
wait_until grep -q "CUT SHORT" log
expect_good_copy 000002

echo "what a power cut took is still on the screen after the next session has cleared it"
muster 137 run sh -c 'sleep 0.05; touch members.dat; sed -i 1d dues.dat; touch offices.dat
  kill -s KILL $PPID'
wait_until flock -n store true
muster 0 run echo CLEAR
sed '1,/^CLEAR$/d' out > screen
expect_text screen "Removed from dues.dat: member: 1"

echo "whatever a recovery has to say is on the screen when run ends"
for change in '"$0" Dee' '"$0" Dee crash' 'touch members.dat; sed -i 1d dues.dat; touch offices.dat'; do
  for where in outside unseen; do
    use_example
    muster 0 adopt
    if [ $where = outside ]; then
      (cd data && sh -c "$change" "$example/members") || [ $? = 137 ]
    else
      muster 137 run sh -c "$change; kill -s KILL \$PPID" "$example/members"
      wait_until flock -n store true
    fi

    mkdir twin
    cp -a data store twin
    code=0
    (cd twin && "$PROGRAM" --data data --store store recover) > said || code=$?
    muster $code run echo CLEAR
    tac out | sed '/^CLEAR$/,$d' > screen
    while IFS= read -r line; do expect_text screen "$line"; done < said
  done
done
