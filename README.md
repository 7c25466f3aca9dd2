# Skimmer Spot Bust Finder
`bustfinder` reads a binary file of receiver spots, and lists those whose callsign was probably misheard, because a call one character away was heard much more often close by.

    stet release -o out/bustfinder
    out/bustfinder pack samples/contest.txt -o out/contest.spots
    out/bustfinder find out/contest.spots --hertz 500 --time 10m --ratio 5

That prints:

    TIME                     HERTZ  SIGNAL  CALL    HEARD  LIKELY  HEARD
    2026-11-28T14:00:05Z  14025200       4  K1ABD       1  K1ABC       6
    2026-11-28T14:01:44Z  14025100     6.5  EK1ABC      1  K1ABC       6
    2 suspected busts in 12 spots

## Commands
- `find FILE` counts the calls within `--hertz` above or below each spot, and within `--time` before or after it. It flags the spot if a call with one character changed, added or dropped was heard there at least `--ratio` times as often as the spot's own. The values above are the defaults. A ratio has to be more than 1, and may have two decimal places.
- `pack LINES -o FILE` makes a spot file from text. A line such as `2026-11-28T14:00:02Z 14025100 K1ABC 24 -0.3` has the time, the frequency in hertz, the call, the signal strength and the offset. Blank lines and those that begin with `#` are skipped.
- `list FILE` prints a spot file as such lines.

An input of `-` is standard input. The exit code is 0 whether or not there are busts, 1 for a damaged file or a bad line, and 2 for a bad option or a file that can't be read or written.

The whole file is held in memory. On four cores, `find` took under two seconds and about 720 MB for a simulated contest of six million spots.

## The spot file
It begins with `SKIMSPT1` and the number of spots, in 8 bytes. A record of 32 bytes follows for each spot, in any order. Numbers are little-endian.

| Bytes | Field |
|-|-|
| 0-15 | The call: 1 to 16 of `A`-`Z`, `0`-`9` and `/`, followed by zeros |
| 16-23 | The frequency in hertz |
| 24-27 | The time in seconds since 1970, in UTC |
| 28-29 | The signal strength in decibels, as an IEEE 754 16-bit float |
| 30-31 | The offset in hertz, as another |

## What's proved
- A spot is only flagged in favour of a different call that's exactly one edit away.
- A bust's two counts are the true numbers of those calls' spots in the windows around it, and the suggested call's is at least the ratio times the flagged one's.
- The sliding window's counts equal those from counting each spot's neighbours one by one.
- Reading a record and writing it back gives the same bytes, and every spot that's written reads back the same.
- A file is only accepted if it holds exactly as many records as its header says, and each spot that's read is its record's. No file can make the reader panic, short of running out of memory.

## What's only tested
- That no bust is missed or listed twice, and that the best of several calls is suggested. Those are compared with a plain model on generated spots, and with known answers on a million.
- That a whole file reads back as it was written.
- Reading the options and lines of text, and printing the results.
