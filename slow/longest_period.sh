#!/bin/sh
# The longest period, with 10,000 calls a day in one queue.
# Run it from the project's top, after `stet build`.
set -e
PORT=${PORT:-8099}
DATA=$(mktemp -d)
trap 'rm -rf "$DATA"' EXIT
export PORT DATA
PROGRAM=tmp/main URL=http://127.0.0.1:$PORT CALLS_A_DAY=10000 test/busy_period.py
