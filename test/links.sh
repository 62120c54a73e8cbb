#!/bin/sh
# Tries the built launcher on files that are reached through links. It runs in an empty folder.
set -eu
. "$(dirname "$0")/helpers.sh"

echo "a roll that's a link to the name that DOS gives it is restored"
use_example
mv data/members.dat data/MEMBERS.DAT
ln -s MEMBERS.DAT data/members.dat
muster 0 adopt
muster 1 run sh -c ': > members.dat; exit 1'
cmp "$example/data/members.dat" data/MEMBERS.DAT

# Moves the file $2 in the data folder, so that it's reached in the way $1.
reach() {
  case $1 in
    beside) mv "$2" moved; ln -s moved "$2" ;;
    below) mkdir sub; mv "$2" sub/moved; ln -s sub/moved "$2" ;;
    chain) mv "$2" moved; ln -s moved middle; ln -s middle "$2" ;;
    hard) ln "$2" other ;;
    folder) mv ../data ../moved; ln -s moved ../data ;;
    absolute) mv "$2" moved; ln -s "$PWD/moved" "$2" ;;
    outside) mv "$2" ../moved; ln -s ../moved "$2" ;;
  esac
}

# Moves to a new folder, which has a good copy, and then the file $2 reached in the way $1.
use_link() {
  echo "$2: $1"
  use_example
  muster 0 adopt
  (cd data && reach "$1" "$2")
}

expect_refusal() { echo "muster: $1 is a link that leads out of the data folder" | expect_output; }

echo "however a file is reached, muster either guards it in full or doesn't start the program"
for file in members.dat dues.dat offices.dat; do
  for way in beside below chain absolute hard folder; do
    use_link $way $file
    place=$(realpath data/$file)
    chmod 664 "$place"
    for damage in ": > $file" "echo 1 >> $file" "rm '$place'"; do
      muster 1 run sh -c "$damage; exit 1"
      expect_files 000001
      [ "$(realpath data/$file)" = "$place" ]
      case $damage in rm*) mode=600 ;; *) mode=664 ;; esac
      [ "$(stat -c %a "$place")" = $mode ]
    done

    # A finished save that muster didn't see end is kept, and written afresh.
    session 137 'enroll Dee; kill -s KILL $PPID'
    wait_until flock -n store true
    muster 0 recover
    expect_files 000002

    exec 5>> data/$file
    muster 3 recover 5>&-
    expect_text out "another program is writing $file"
    exec 5>&-
  done

  use_link outside $file
  muster 2 run touch started
  expect_refusal $file
  [ ! -e data/started ]
done

echo "however a link leads out, every command says just that"
use_example
muster 0 adopt
mv data/dues.dat moved
ln -s ../moved data/middle
ln -s .. data/up
mkdir -p backup/data
cp moved backup/data/moved
for target in ../moved "$PWD/moved" "$PWD/backup/data/moved" ../nothing ../store/layout.json \
  /dev/null middle up/moved; do
  ln -sfn "$target" data/dues.dat
  for command in check adopt recover "run true"; do
    muster 2 $command
    expect_refusal dues.dat
  done
done

echo "a link that stays inside is still followed, even by way of the folder's other name"
ln -s data alias
mkdir data/sub
cp moved data/inner
for target in sub/../inner .//inner "$PWD/data/sub/../inner" "$PWD/alias/inner"; do
  ln -sfn "$target" data/dues.dat
  for data in alias "$PWD/alias"; do "$PROGRAM" --data "$data" --store store check > out; done
done

echo "a session that links a file out of the folder is told so only at its end"
rm data/dues.dat
cp moved data/dues.dat
muster 2 run sh -c 'ln -sf ../moved dues.dat; sleep 1.5'
expect_refusal dues.dat
