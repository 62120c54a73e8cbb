# What the shell scripts share. Each starts in an empty folder, with the built muster in $PROGRAM.
example=$(cd "$(dirname "$0")/../example" && pwd)
top=$PWD

# Moves to a new folder, with nothing in its data folder or its store.
new_folder() {
  cd "$(mktemp -d "$top/case.XXXXXX")"
  mkdir data store
}

# Moves to a new folder, with the example's files and layout.
use_example() {
  new_folder
  cp "$example/layout.json" store
  cp "$example"/data/* data
}

# Moves to a new folder, whose layout has these files, each given as JSON.
use_layout() {
  new_folder
  (IFS=,; echo "{\"files\": [$*]}") > store/layout.json
  file_names=$(grep -o '[a-z]*\.dat", "format"' store/layout.json | cut -d '"' -f 1)
}

# These print the JSON of the usual files. Each argument is an option to turn on.
members_file() {
  separated_file members.dat '"key": ["number"],
    "fields": [{"name": "number", "kind": "number"}, {"name": "name"}]' "$@"
}

dues_file() {
  separated_file dues.dat '"fields": [{"name": "member", "kind": "number", "refers_to": "members.dat"},
    {"name": "amount", "kind": "amount"}]' "$@"
}

offices_file() {
  separated_file offices.dat '"key": ["office"],
    "fields": [{"name": "office"}, {"name": "holder", "kind": "number", "refers_to": "members.dat"}]' "$@"
}

separated_file() {
  printf '{"name": "%s", "format": "separated", %s' "$1" "$2"
  shift 2
  for option; do printf ', "%s": true' "$option"; done
  printf '}'
}

# Writes these texts to the files of `use_layout`, in its order. Each is a format for printf.
put_files() {
  for name in $file_names; do
    printf "$1" > "data/$name"
    shift
  done
}

# Prints the commands with which a session saves those same files.
saving() {
  for name in $file_names; do
    printf "save %s '%s'" "$name" "$1"
    shift
    [ $# = 0 ] || printf '; '
  done
}

# Runs muster, saves what it prints in the file out, and checks that its exit code is $1.
muster() {
  expected_code=$1
  shift
  code=0
  "$PROGRAM" --data data --store store "$@" < /dev/null > out 2>&1 || code=$?
  [ "$code" = "$expected_code" ] || { echo "$*: exit code $code: $(cat out)"; exit 1; }
}

# The same, for a session of the commands in $2. They can use these:
#   save FILE TEXT  rewrites a file
#   enroll NAME     runs the example's program
#   kept NAME       waits until that member is in a good copy
session() {
  muster "$1" run sh -c '
    save() { sleep 0.05; printf "$2" > "$1"; }
    enroll() { sleep 0.05; "$0" "$@"; }
    kept() {
      for _ in $(seq 600); do
        grep -qs "$1" ../store/copies/0*/files/members.dat && return
        sleep 0.1
      done
      echo "$1 was never kept"
      exit 9
    }
    '"$2" "$example/members"
}

# These two move to a new folder, and adopt a set whose texts are then in $roll, $offices and
# $payments. In this one, the payments are saved last, and start with their count.
adopt_counted_dues() {
  roll='1,Ann\n2,Bob\n3,Cy\n'
  offices='Chair,1\nBugler,2\nClerk,1\n'
  payments='2\n1,25.00\n3,25.00\n'
  use_layout "$(members_file)" "$(offices_file)" "$(dues_file starts_with_count)"
  put_files "$roll" "$offices" "$payments"
  muster 0 adopt
}

# In this one, the roll is saved last, nothing has a count, and only the offices keep their order.
adopt_moving_records() {
  payments='2,25.00\n3,25.00\n2,30.00\n3,30.00\n'
  offices='Chair,2\nClerk,3\nBugler,2\n'
  roll='1,Adams\n2,Brown\n3,Clark\n'
  use_layout "$(dues_file records_may_move)" "$(offices_file)" "$(members_file records_may_move)"
  put_files "$payments" "$offices" "$roll"
  muster 0 adopt
}

# Checks that muster printed just what's on standard input.
expect_output() { diff - out; }

expect_text() {
  grep -qF -- "$2" "$1" || { echo "expected '$2' in $1, but got: $(cat "$1")"; exit 1; }
}

# Checks that the data folder has the files of copy $1.
expect_files() {
  for copied in "store/copies/$1/files"/*; do cmp "$copied" "data/${copied##*/}"; done
}

# The same, and that it has nothing else.
expect_good_copy() { diff -r data "store/copies/$1/files"; }

# Checks that the records on the list of incident $1 are just those on standard input.
expect_listed() {
  grep '^  [A-Z]' "store/incidents/00000$1/retype.txt" > listed
  diff - listed
}

# The same, and that the files are back as they were adopted, in what's still the only good copy.
expect_restored() {
  expect_listed "$1"
  [ "$(ls store/copies)" = 000001 ]
  expect_files 000001
}

# Prints muster's reminders of the lists up to that of incident $1.
reminders() {
  for number in $(seq "$1"); do
    echo "To retype: store/incidents/00000$number/retype.txt (then use \`retyped $number\`)"
  done
}

wait_until() {
  for _ in $(seq 300); do
    if "$@"; then return; fi
    sleep 0.1
  done
  echo "gave up waiting for: $*"
  exit 1
}
