#!/bin/sh
# Runs test/largest.py with the largest orders too, on an empty database. Run it from the project's top.
set -eu
stet build
top=$PWD
scratch=$(mktemp -d)
trap 'rm -rf "$scratch"' EXIT
cd "$scratch"
unset DATABASE_URL DATA
PROGRAM=$top/tmp/main PORT=${PORT:-8091} "$top/kit/bin/with-database" "$top/test/largest.py" --order
echo passed
