#!/bin/sh
# A busy night on which every agent is on as many queues as a status may name.
# Run it from the project's top, after `stet build`.
set -e
PORT=${PORT:-8099}
DATA=$(mktemp -d)
trap 'rm -rf "$DATA"' EXIT
export PORT DATA
PROGRAM=tmp/main URL=http://127.0.0.1:$PORT CALLS=50000 QUEUES=200 QUEUES_EACH=200 test/busy_night.py
