#!/bin/sh
# Tries the built launcher, $PROGRAM, on real files.
set -eu
mkdir data store
cp "$(dirname "$0")"/../example/layout.json store
cp "$(dirname "$0")"/../example/data/* data

"$PROGRAM" --data data --store store adopt
(cd store/copies/000001 && sha256sum -c SHA256SUMS)
