#!/bin/sh
# A stand-in for the old program. It enrolls one member, and saves as carelessly as the real one.
#   members NAME        saves all three files
#   members NAME crash  dies partway through dues.dat
set -eu
members=$(tail -n +2 members.dat)
dues=$(cat dues.dat)
offices=$(cat offices.dat)
number=$(($(head -n 1 members.dat) + 1))
today=$(date +%Y%m%d)

printf '%s\n%s\n%06d%-20.20s%s\n' "$number" "$members" "$number" "$1" "$today" > members.dat
if [ "${2-}" = crash ]; then
  printf '%.20s' "$dues" > dues.dat
  kill -KILL $$
fi

printf '%s\n%s|%s|25.00\n' "$dues" "$number" "$today" > dues.dat
printf '%s\n' "$offices" > offices.dat
