#!/bin/sh
# Runs the checks that take too long for the gate, each on a new database. Run it from the project's top.
set -e
stet build
top=$PWD
unset DATABASE_URL
for script in stalled_hold busy_merge many_pulls long_lists restored_depot early_counts journals; do
  cd "$(mktemp -d)"
  echo "The servers' log is $PWD/server.log"
  PROGRAM=$top/tmp/main PORT=${PORT:-8180} DATA=data \
    "$top/kit/bin/with-database" env PYTHONPATH="$top/test" python3 -B "$top/slow/$script.py"
done
