# What the scripts that use the example association share.
example=$(cd "$(dirname "$0")/../example" && pwd)

# Gives the working folder the example's files and layout.
set_up() {
  mkdir data store
  cp "$example/layout.json" store
  cp "$example"/data/* data
}

# Runs muster, saves what it prints in the file out, and checks its exit code.
muster() {
  expected_code=$1
  shift
  code=0
  "$PROGRAM" --data data --store store "$@" > out 2>&1 || code=$?
  [ "$code" = "$expected_code" ] || { echo "$*: exit code $code: $(cat out)"; exit 1; }
}

expect_text() {
  grep -qF -- "$2" "$1" || { echo "expected '$2' in $1, but got: $(cat "$1")"; exit 1; }
}

expect_good_copy() { diff -r data "store/copies/$1/files"; }

wait_until() {
  for _ in $(seq 300); do
    if "$@"; then return; fi
    sleep 0.1
  done
  echo "gave up waiting for: $*"
  exit 1
}
