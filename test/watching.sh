#!/bin/sh
# Tries the watcher on real files and processes. It runs in an empty folder.
set -eu
. "$(dirname "$0")/helpers.sh"
use_example
muster 0 adopt

# Checks that the session printed this first, so the watcher had printed nothing. A development
# build's runtime names some failed calls. A release's doesn't, and nor does that of `stet build`.
expect_first() {
  first=$(grep -Ev '^Disk\.[a-z_]+ failed: [a-z_]+ \(said once an hour\)$' out | head -n 1)
  [ "$first" = "$1" ] || { cat out; exit 1; }
}

echo "a save is kept, and its files are left as they were"
session 0 'enroll Dee; stat -c "%i %a %y %z" *.dat > ../before; kept Dee
  stat -c "%i %a %y %z" *.dat | cmp ../before && ls -A | tr "\n" " " && echo'
expect_first "dues.dat members.dat offices.dat "
expect_text out "Kept during this session: 1 save."

echo "so is a save by what the program left running"
session 1 '(sleep 0.3; enroll Eli; kept Eli; : > members.dat) &'
expect_text out "Kept during this session: 1 save."
expect_text data/members.dat Eli

echo "a save waits for its files to be closed"
session 0 'enroll Fay; exec 5>> dues.dat; sleep 2; grep -rc Fay ../store/copies | grep -c :1
  exec 5>&-; kept Fay'
expect_first 0
expect_text out "Kept during this session: 1 save."

# The records are padded, since a development build prints a note if judging takes 100 ms.
echo "an unfit save is read once"
session 1 'yes "1|20260105|25$(printf %100s)" | head -c 1000000 > dues.dat
  read_so_far() { sed -n "s/^rchar: //p" /proc/$PPID/io; }
  for _ in $(seq 300); do [ $(read_so_far) -gt 2000000 ] && break; sleep 0.1; done
  before=$(read_so_far); sleep 2; echo $((($(read_so_far) - before) / 1000000))'
expect_first 0

echo "a pipe in a file's place isn't read"
session 0 'mv dues.dat aside; mkfifo dues.dat; sleep 2.5; rm dues.dat; mv aside dues.dat; echo on'
expect_first on
expect_text out "A save couldn't be kept during this session."

echo "a copy that's over the limit on a file's size doesn't end the program"
(
  ulimit -S -f 100
  session 0 'ulimit -S -f unlimited; cp dues.dat aside
    yes "1|20260105|25" | head -n 20000 >> dues.dat; enroll Gus; sleep 2.5
    ls ../store/copies | grep -vc ^0; mv aside dues.dat; enroll Hal'
)
expect_first 0
expect_text out "A save couldn't be kept during this session."

echo "nor does a save that's too large for the memory"
(
  export STET_MEMORY=50000000
  session 0 'cp dues.dat aside; truncate -s 200M dues.dat; sleep 2.5; echo on
    mv aside dues.dat; enroll Ida; kept Ida'
)
expect_first on
expect_text out "A save couldn't be kept during this session."

echo "a failed flush, of a file or of a folder, prints nothing during the session"
if ! strace -o /dev/null true 2> /dev/null; then
  echo "(left out, since strace can't run here)"
  exit 0
fi

# Runs a session in which every flush of $1 fails, and checks that it exits with $2.
fail_to_flush() {
  code=0
  strace -f -o /dev/null -P "$PWD/$1" -e trace=fsync -e inject=fsync:error=EIO \
    "$PROGRAM" --data data --store store run \
    sh -c 'sleep 0.05; "$0" Joe; sleep 2.5; echo on' "$example/members" > out 2>&1 || code=$?
  expect_first on
  [ "$code" = "$2" ]
}

fail_to_flush data/members.dat 0
expect_text out "A save couldn't be kept during this session."

# The session's end needs the folder too.
fail_to_flush data 3
