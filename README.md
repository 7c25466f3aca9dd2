# Skimmer Spot Bust Finder
`bustfinder` reads a binary file of receiver spots, and lists those whose callsign was probably misheard, because a call one character away was heard much more often close by.

    stet release -o out/bustfinder
    out/bustfinder pack samples/contest.txt -o out/contest.spots
    out/bustfinder find out/contest.spots --hertz 500 --time 10m --ratio 5

That prints:

    TIME                     HERTZ  SIGNAL  CALL    HEARD  LIKELY  HEARD
    2026-11-28T14:00:05Z  14025200       4  K1ABD       1  K1ABC       6
    2026-11-28T14:01:44Z  14025100     6.5  EK1ABC      1  K1ABC       6
    2 suspected busts in 12 spots

## Commands
- `find FILE` counts the calls within `--hertz` above or below each spot, and within `--time` before or after it. It flags the spot if a call with one character changed, added or dropped was heard there at least `--ratio` times as often as the spot's own. The values above are the defaults. A ratio has to be more than 1, and may have two decimal places.
- `pack LINES -o FILE` makes a spot file from text. A line such as `2026-11-28T14:00:02Z 14025100 K1ABC 24 -0.3` has the time, the frequency in hertz, the call, the signal strength and the offset. Lines may end in LF, CR LF or CR. Blank lines and those that begin with `#` are skipped. Text with no spots is refused, and the output is left as it was.
- `list FILE` prints a spot file as such lines, one for each record, in the file's order.

To edit a spot file, list it, filter the lines and pack them again:

    out/bustfinder list a.spots | grep -v DL5XZ | out/bustfinder pack - -o a.spots

If `list` refuses the file, `pack` gets no spots and leaves it alone. But `pack` can't tell text that's cut short partway from a shorter log. If `list` or the filter is killed midway, `pack` may save just the spots that arrived, and exit with 0. To be safe from that, pack to a new name, and check that every command succeeded before you replace the old file.

An input of `-` is standard input. The exit code is 0 whether or not there are busts, 1 for a damaged file, a bad line or text with no spots, and 2 for a bad option or a file that can't be read or written. A closed pipe, as after `| head`, ends it quietly with 141.

The whole file is held in memory. On four cores, `find` took under two seconds and about 720 MB for a simulated contest of six million spots. It's slower when a busy call has many neighbours: a million spots of one call, with 767 similar calls in the file, took about ten seconds.

## The spot file
It begins with `SKIMSPT1` and the number of spots, in 8 bytes. A record of 32 bytes follows for each spot, in any order. Numbers are little-endian.

| Bytes | Field |
|-|-|
| 0-15 | The call: 1 to 16 of `A`-`Z`, `0`-`9` and `/`, followed by zeros |
| 16-23 | The frequency in hertz |
| 24-27 | The time in seconds since 1970, in UTC |
| 28-29 | The signal strength in decibels, as an IEEE 754 16-bit float |
| 30-31 | The offset in hertz, as another |

## What's proved
The proofs cover every input, as long as memory doesn't run out.

**The search,** for any spots, windows and ratio:
- A spot is only flagged in favour of a different call that's exactly one edit away.
- A bust's two counts are the true numbers of those calls' spots in the windows around it, and the suggested call's is at least the ratio times the flagged one's.
- Every spot that has such a call nearby is reported, once. Identical records are each reported.
- If several calls qualify, the one that was heard most is suggested, and a tie goes to the first in ASCII order.
- Busts come in order of time, then frequency, then call.
- The sliding window's counts equal those from counting each spot's neighbours one by one.
- The search always finishes, and never panics.

**The spot file:**
- The writer lays out the header and each record as described above. The reader accepts every such file, and nothing else.
- Reading a record or a whole file and writing it back gives the same bytes, and any spots that are written read back the same, in the same order.
- A valid file that's cut short anywhere is refused.
- Decoding a file always finishes, and never panics.

**The commands:**
- `find` searches all the spots in the bytes that it read, with the settings that it was passed. If it succeeds, it has printed the table of just those busts. Reading the settings and laying out the table are only tested.
- If `list` succeeds, it has printed the text of each record in the bytes that it read, followed by a line end, in the file's order and with nothing else. Identical records are each printed. What a record's text says, and that it's a single line, are only tested.
- The reader of callsigns that `pack` uses accepts just those described above, in either case, and gives them in capitals. Picking the call out of its line is only tested.
- `pack` writes nothing once a line has failed to parse, and only writes after finding that the output isn't its input file, whether that's named or redirected with `<`. Telling whether two files are one is only tested, and the file behind a pipe isn't protected.
- Unless a line has parsed as a spot, `pack` writes nothing and fails. It always gives the writer at least one spot. That it saves just what the writer returns is only tested.

## What's only tested
- Reading the command line. Each default is tested on both sides of its edge.
- Splitting `pack`'s input into lines and fields, reading their times and numbers, and passing every line's spot to the writer.
- The text of `find`'s table and summary, of `list`'s lines and of the messages, and the exit codes.
- That `pack` leaves the old file or the new one after a kill, a power cut or a disk failure.
- That a million spots give their known busts. Nothing is proved about speed or memory.

The search is also compared with a plain model on generated spots, in case its claims misstate the rules.

## What's checked at run time
A ratio of 1 or less, or a window below zero, is refused as the options are read. The proofs rely on that.
