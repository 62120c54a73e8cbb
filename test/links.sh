#!/bin/sh
# Tries the built launcher on files that are reached through links. It runs in an empty folder.
set -eu
. "$(dirname "$0")/helpers.sh"

echo "a roll that's a link to the name that DOS gives it is restored"
set_up
mv data/members.dat data/MEMBERS.DAT
ln -s MEMBERS.DAT data/members.dat
muster 0 adopt
muster 1 run sh -c ': > members.dat; exit 1'
cmp "$example/data/members.dat" data/MEMBERS.DAT
