#!/bin/sh
# Checks the store's removed.txt, after sessions that are kept and sessions that are undone.
set -eu
. "$(dirname "$0")/helpers.sh"

adopt_moving_records
without_bugler='Chair,2\nClerk,3\n'
session 1 "$(saving "$payments" "$without_bugler" "$roll"); exit 1"
session 0 "$(saving "$payments" "$without_bugler" "$roll"); kill -9 \$\$"
session 0 "$(saving "$payments" "$without_bugler" '3,Clark\n2,Young\n')"
session 1 "rm dues.dat; exit 1"
session 0 :

echo "the removals of both sets that were kept are saved, and those of no other"
[ "$(stat -c %a store/removed.txt)" = 600 ]
sed -E 's/^[0-9]+ [A-Z][a-z]+ [0-9]{4}, [0-9]{2}:[0-9]{2} UTC$/DATE/' store/removed.txt > saved
diff - saved <<END
DATE
Removed from offices.dat: office: Bugler | holder: 2
DATE
Removed from members.dat: number: 1 | name: Adams
END
