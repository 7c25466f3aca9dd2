#!/bin/sh
# Runs the built program, $PROGRAM, on three million spots of one call and its busts, in several
# shapes and with windows from none to everything. Each run has to take seconds. The gate doesn't
# run this. Run it in an empty folder, where it should take about two minutes.
set -eu

# Packs a month in which DK0WCY wanders over $1 Hz. One spot in 20 is a bust, and each bust is
# reported $2 times over. The call also has $3 strays, each alone beside five spots of DK0WCX.
pack_month() {
  awk -v spread="$1" -v copies="$2" -v strays="$3" '
    function pick(limit) { return int(rand() * limit) }
    function report(times, hertz, call,    second) {
      second = pick(30 * 86400)
      for (n = 0; n < times; n++) line(second, hertz, call)
      return second
    }
    function line(second, hertz, call) {
      printf "2026-11-%02dT%02d:%02d:%02dZ %d %s 20 0\n", 1 + second / 86400,
        second % 86400 / 3600, second % 3600 / 60, second % 60, hertz, call
    }
    BEGIN {
      srand(1); letters = "ABCDEFGHIJKLMNOPQRSTUVWXYZ0123456789"; beacon = "DK0WCY"
      for (i = 0; i < 2850000; i++) report(1, 10144000 + pick(spread), beacon)
      for (i = 0; i < 150000; i += copies) {
        at = pick(6)
        bust = substr(beacon, 1, at) substr(letters, 1 + pick(36), 1) substr(beacon, at + 1 + pick(2))
        report(copies, 10144000 + pick(spread), bust)
      }
      for (i = 0; i < strays; i++) {
        line(report(5, 3500000 + 2000 * i, "DK0WCX"), 3500000 + 2000 * i, beacon)
      }
    }' | "$PROGRAM" pack - -o month.spots
}

for shape in '200 1 0' '200 1 10' '200 5 1000' '1000000 5 10'; do
  set -- $shape
  pack_month "$@"
  for window in '-f 0 -t 0s' '-f 0 -t 30d' '-f 50 -t 10s' '-f 500 -t 10m' '-f 500 -t 30d'; do
    for command in find 'fix -o /dev/null'; do
      start=$(date +%s)
      timeout 20 "$PROGRAM" $command month.spots $window > table 2> summary ||
        { echo "failed, or took over 20 s: $shape: $command $window"; exit 1; }
      echo "$(($(date +%s) - start)) s: $shape: $command $window"

      # The strays are still flagged.
      test "$(awk '$2 < 10144000 && $4 $5 $6 $7 == "DK0WCY1DK0WCX5"' table | wc -l)" -eq "$3"
    done
  done
done
