#!/bin/sh
# Runs the built program, $PROGRAM, on files of a million spots whose busts are known.
set -eu

# Expects the call, the likely call and their counts to be those in the file `expected`.
expect_busts() {
  "$PROGRAM" find "$@" > table
  awk 'NR > 1 { print $4, $5, $6, $7 }' table | sort > found
  sort expected | diff - found
}

# Expects these counts in the summary of `fix`, and lists its output in the file `fixed.txt`.
expect_fixed() {
  counts=$1
  shift
  "$PROGRAM" fix "$@" -o fixed.spots > table 2> summary
  echo "fixed $counts spots" | diff - summary
  "$PROGRAM" list fixed.spots > fixed.txt
}

# A contest of 20,000 stations, with the latest first. Each is heard 49 times in eight minutes, and
# once more with an E on the end. Stations with similar calls are at least a kilohertz apart.
awk 'BEGIN {
  for (station = 19999; station >= 0; station--) {
    for (i = 0; i < 50; i++) {
      printf "2026-11-28T%02d:%02d:%02dZ %d K%dA%s %d -0.5\n", int(station / 1000), int(i / 6),
        i % 6 * 10, 14000000 + station % 1000 * 1000 + i, station, (i == 25 ? "E" : ""), i
    }
    printf "K%dAE 1 K%dA 49\n", station, station > "expected"
  }
}' > contest.txt
"$PROGRAM" pack contest.txt -o contest.spots
"$PROGRAM" list contest.spots | cmp - contest.txt
expect_busts contest.spots

# Of 50,000 known calls, 10,000 are busts that have to stay. The other 10,000 busts lose their E.
awk 'BEGIN {
  for (station = 0; station < 40000; station++) printf "k%da\n", station
  for (station = 0; station < 20000; station += 2) printf "K%dAE\n", station
}' > known.txt
expect_fixed '10,000 of 10,000 suspected busts in 1,000,000' contest.spots --known known.txt
sed 's/\([13579]A\)E /\1 /' contest.txt | cmp - fixed.txt

# Every spot in one time window, which would take minutes if each spot scanned it. There are two
# frequencies, and one spot in a thousand on each is misheard.
awk 'BEGIN {
  for (i = 0; i < 1000000; i++) {
    is_bust = i % 2000 < 2
    printf "2026-11-28T14:00:%02dZ %d %s 20 0\n", i % 60, 7000000 + i % 2 * 501,
      (is_bust ? "K1ABD" : "K1ABC")
    if (is_bust) print "K1ABD 500 K1ABC 499500" > "expected"
  }
}' | "$PROGRAM" pack - -o crowd.spots
expect_busts crowd.spots
expect_fixed '1,000 of 1,000 suspected busts in 1,000,000' crowd.spots
"$PROGRAM" list crowd.spots | sed s/K1ABD/K1ABC/ | cmp - fixed.txt

# On each frequency, a known call is heard just five times as often as the bust. It's still written
# ahead of K1ABC, which is heard far more.
"$PROGRAM" list crowd.spots | awk '$3 == "K1ABC" && n[$2]++ < 2500 { $3 = "K1ABE" } 1' > rival.txt
"$PROGRAM" pack rival.txt -o rival.spots
echo K1ABE >> known.txt
awk 'BEGIN { for (i = 0; i < 1000; i++) print "K1ABD 500 K1ABE 2500" }' > expected
expect_busts rival.spots --known known.txt
expect_fixed '1,000 of 1,000 suspected busts in 1,000,000' rival.spots --known known.txt
sed s/K1ABD/K1ABE/ rival.txt | cmp - fixed.txt
