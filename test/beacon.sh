#!/bin/sh
# Runs the built program, $PROGRAM, on three million spots of one beacon, where one in 20 is a bust.
set -eu

awk 'BEGIN {
  letters = "ABCDEFGHIJKLMNOPQRSTUVWXYZ0123456789"; call = "DK0WCY"
  for (i = 0; i < 3000000; i++) {
    j = int(i / 20) % 432; at = j % 6; wrong = substr(letters, int(j / 6) % 36 + 1, 1)
    printf "2026-11-%02dT%02d:%02d:00Z %d %s 20 0\n", 1 + int(i / 100000),
      int(i % 100000 / 4167), i % 60, 10144000 + i % 199,
      i % 20 ? call : substr(call, 1, at) wrong substr(call, at + 1 + (j < 216))
  }
}' | "$PROGRAM" pack - -o beacon.spots

# Knowing the beacon saves judging its spots, but changes no row. The limit leaves room for a slow
# machine.
echo DK0WCY > known.txt
"$PROGRAM" find beacon.spots -t 30d -k known.txt > expected
timeout 60 "$PROGRAM" find beacon.spots -t 30d > table
cmp expected table

# Strays don't slow it down, in `fix` either. The first is alone, and the second is a bust.
{
  "$PROGRAM" list beacon.spots
  echo '2026-11-03T12:00:00Z 3579000 DK0WCY 20 0'
  echo '2026-11-20T12:00:00Z 7039000 DK0WCY 20 0'
  for i in 1 2 3 4 5; do echo '2026-11-20T12:00:00Z 7039000 DK0WCX 20 0'; done
} | "$PROGRAM" pack - -o strays.spots
timeout 60 "$PROGRAM" fix strays.spots -t 30d -o /dev/null > table 2> summary
echo 'fixed 147,916 of 147,916 suspected busts in 3,000,007 spots' | diff - summary
test "$(awk '$4 == "DK0WCY" { print $2, $6, $7 }' table)" = '7039000 DK0WCX 5'
