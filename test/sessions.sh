# What the scripts that check all of a session's output share.

# Runs muster, and checks its exit code, and that it prints what's on standard input.
muster() {
  expected_code=$1
  shift
  code=0
  "$PROGRAM" --data data --store store "$@" < /dev/null > out 2>&1 || code=$?
  diff - out
  [ "$code" = "$expected_code" ] || { echo "$*: exit code $code"; exit 1; }
}

# Runs a session of these commands, in which `save FILE TEXT` rewrites a file.
session() {
  muster "$1" run sh -c "save() { sleep 0.05; printf \"\$2\" > \"\$1\"; }; $2; exit 0"
}

# Checks that an incident's list has the records on standard input, and that it was restored.
expect_restored() {
  grep -E '^  [A-Z]' "store/incidents/00000$1/retype.txt" | grep ': ' > listed
  diff - listed
  [ "$(ls store/copies)" = 000001 ]
  for file in store/copies/000001/files/*; do cmp "$file" "data/${file##*/}"; done
}

reminders() {
  for number in $(seq "$1"); do
    echo "To retype: store/incidents/00000$number/retype.txt (then use \`retyped $number\`)"
  done
}
