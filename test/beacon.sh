#!/bin/sh
# Runs the built program, $PROGRAM, on three million spots of one beacon, where one in 20 is a bust.
set -eu

awk 'BEGIN {
  letters = "ABCDEFGHIJKLMNOPQRSTUVWXYZ0123456789"; call = "DK0WCY"
  for (i = 0; i < 3000000; i++) {
    j = int(i / 20) % 432; at = j % 6; wrong = substr(letters, int(j / 6) % 36 + 1, 1)
    printf "2026-11-%02dT%02d:%02d:00Z %d %s 20 0\n", 1 + int(i / 100000),
      int(i % 100000 / 4167), i % 60, 10144000 + i % 199,
      i % 20 ? call : substr(call, 1, at) wrong substr(call, at + 1 + (j < 216))
  }
}' | "$PROGRAM" pack - -o beacon.spots

# Knowing the beacon saves judging its spots, but changes no row. The limit leaves room for a slow
# machine.
echo DK0WCY > known.txt
"$PROGRAM" find beacon.spots -t 30d -k known.txt > expected
timeout 60 "$PROGRAM" find beacon.spots -t 30d > table
cmp expected table
