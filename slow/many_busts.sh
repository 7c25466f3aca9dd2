#!/bin/sh
# Runs the built program, $PROGRAM, on a million spots that are nearly all busts. The gate doesn't
# run this. Run it in an empty folder, where it should take some ten seconds.
set -eu

# In each of 2,500 bands, a call is heard 16 times, and 384 calls one edit from it once each.
# Counting all of those around every bust, to look for a chain, would be slow.
awk 'BEGIN {
  call = "VP2E/W1ABCDE/QRP"
  for (band = 0; band < 2500; band++) {
    for (i = 0; i < 400; i++) {
      wrong = substr("FGHIJKLMNOSTUXYZ03456789", int(i / 16) + 1, 1)
      other = substr(call, 1, i % 16) wrong substr(call, i % 16 + 2)
      printf "2026-11-28T14:00:00Z %d %s 20 0\n", 7000000 + band * 2000, (i < 384 ? other : call)
    }
  }
}' | "$PROGRAM" pack - -o halo.spots
"$PROGRAM" fix halo.spots -o fixed.spots > table 2> summary
echo 'fixed 960,000 of 960,000 suspected busts in 1,000,000 spots' | diff - summary
test "$("$PROGRAM" list fixed.spots | cut -d ' ' -f 3 | uniq)" = VP2E/W1ABCDE/QRP
