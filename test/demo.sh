#!/bin/sh
# Runs README.md's demo against the built server.
set -e
mkfifo ready
"$PROGRAM" --listen "127.0.0.1:$PORT" --calm 5 > ready &
server=$!
trap 'kill "$server"' EXIT
read -r _ < ready

python3 -B "$(dirname "$0")/../demo/play.py" "127.0.0.1:$PORT" treehouse.svg > told.txt
grep -qx 'Bob builds a hut of 118 blocks, and takes back 0.' told.txt
test "$(grep -c 'unsupported, built on move 2$' told.txt)" = 3
grep -q '</svg>$' treehouse.svg
