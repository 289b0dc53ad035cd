#!/bin/sh
# Runs the checks that take too long for the gate, on a new database. Run it from the project's top.
set -e
stet build
top=$PWD
scratch=$(mktemp -d)
cd "$scratch"
echo "The servers' log is $scratch/server.log"
unset DATABASE_URL
PROGRAM=$top/tmp/main PORT=${PORT:-8180} DATA=data \
  "$top/kit/bin/with-database" env PYTHONPATH="$top/test" python3 -B "$top/slow/busy_merge.py"
