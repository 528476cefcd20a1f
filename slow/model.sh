#!/bin/sh
# Runs test/model.py for five rounds, which takes too long for the gate.
set -eu
cd "$(dirname "$0")/.."
stet build

DATA=$(mktemp -d)
trap 'rm -rf "$DATA"' EXIT
export DATA PROGRAM=tmp/main PORT="${PORT:-8080}"
unset DATABASE_URL  # The model needs an empty database.
kit/bin/with-database test/model.py 5
