# Skimmer Spot Bust Finder
`bustfinder` reads a binary file of receiver spots, and lists those whose callsign was probably misheard, because a call one character away was heard much more often close by. It can also write a copy of the file with those calls corrected.

    stet release -o out/bustfinder
    out/bustfinder pack samples/contest.txt -o out/contest.spots
    out/bustfinder find out/contest.spots --hertz 500 --time 10m --ratio 5

That prints:

    TIME                     HERTZ  SIGNAL  CALL    HEARD  LIKELY  HEARD
    2026-11-28T14:00:05Z  14025200       4  K1ABD       1  K1ABC       6
    2026-11-28T14:01:44Z  14025100     6.5  EK1ABC      1  K1ABC       6
    2 suspected busts in 12 spots

## Commands
- `find FILE` counts the calls within `--hertz` above or below each spot, and within `--time` before or after it. It flags the spot if a call with one character changed, added or dropped was heard there at least `--ratio` times as often as the spot's own. Such a call *qualifies*. The values above are the defaults. A ratio has to be more than 1, and may have two decimal places.
- `find FILE --known LIST`, or `-k`, never flags the calls in LIST. That's a text file of real calls, one to a line, in either case, with line ends, blank lines and comments as in `pack`. Spaces and tabs around a call don't matter, nor do repeats. The other spots are flagged just as they are without the list. **A bust that happens to spell a known call goes unreported.**
  - If a known call qualifies, it's suggested ahead of any call that isn't known, even one that was heard more often. Of several known calls, the one that was heard most is suggested, and then the first in ASCII order.
  - **A known call has to meet the ratio too.** If none does, the spot gets the row and the action that it would without the list, so a suggested call needn't be known.
- `fix FILE -o OUT` takes all of `find`'s options, flags the same spots with the same suggestions, and saves a corrected spot file. See below.
- `pack LINES -o FILE` makes a spot file from text. A line such as `2026-11-28T14:00:02Z 14025100 K1ABC 24 -0.3` has the time, the frequency in hertz, the call, the signal strength and the offset. Lines may end in LF, CR LF or CR. Blank lines and those that begin with `#` are skipped. Text with no spots is refused, and the output is left as it was.
- `list FILE` prints a spot file as such lines, one for each record, in the file's order.

`fix` gives each flagged spot the first of these actions that applies. All counts are of the file as it was read, in the windows around the flagged spot.

| Action | When | The spot |
|-|-|-|
| `tie` | Another call qualifies, and was heard just as often as the suggested one. If the suggested call is known, the other has to be known too | is left |
| `chain` | The suggested call isn't known, and a call one edit from it was heard at least the ratio times as often as it | is left |
| `fixed` | Otherwise | gets the suggested call |

OUT has all of FILE's records, in the same order, and only the calls of the `fixed` spots differ. It's saved whole or not at all, and can't be FILE or LIST. `fix` then prints `find`'s table with an `ACTION` column, and a summary such as `fixed 2 of 4 suspected busts in 13 spots`.

To edit a spot file in other ways, list it, filter the lines and pack them again:

    out/bustfinder list a.spots | grep -v DL5XZ | out/bustfinder pack - -o a.spots

If `list` refuses the file, `pack` gets no spots and leaves it alone. But `pack` can't tell text that's cut short partway from a shorter log. If `list` or the filter is killed midway, `pack` may save just the spots that arrived, and exit with 0. To be safe from that, pack to a new name, and check that every command succeeded before you replace the old file.

An input of `-` is standard input, which FILE and LIST can't both be. The exit code is 0 whether or not there are busts, and even if `fix` leaves some. It's 1 for a damaged file, a bad line, a list with no calls, or no spots to pack or fix. It's 2 for a bad option, an output that would overwrite an input, or a file that can't be read or written. A closed pipe, as after `| head`, ends it quietly with 141.

The whole file is held in memory. On four cores, `find` took under two seconds and about 720 MB for a simulated contest of six million spots. It's slower when a busy call has many neighbours: a million spots of one call, with 767 similar calls in the file, took about ten seconds. `fix` does the same search and a little more. It took under a second for a contest of a million spots with 50,000 known calls, and about four seconds for six million.

## The spot file
It begins with `SKIMSPT1` and the number of spots, in 8 bytes. A record of 32 bytes follows for each spot, in any order. Numbers are little-endian.

| Bytes | Field |
|-|-|
| 0-15 | The call: 1 to 16 of `A`-`Z`, `0`-`9` and `/`, followed by zeros |
| 16-23 | The frequency in hertz |
| 24-27 | The time in seconds since 1970, in UTC |
| 28-29 | The signal strength in decibels, as an IEEE 754 16-bit float |
| 30-31 | The offset in hertz, as another |

## What's proved
The proofs cover every input, as long as memory doesn't run out.

**The search,** for any spots, windows, ratio and known calls:
- A spot is only flagged in favour of a different call that's exactly one edit away.
- A bust's two counts are the true numbers of those calls' spots in the windows around it, and the suggested call's is at least the ratio times the flagged one's.
- A known call is never flagged. Every other spot that has such a call nearby is reported, once. Identical records are each reported.
- If several calls qualify, a known one goes ahead of any that isn't. After that, the one that was heard most is suggested, and then the first in ASCII order.
- Busts come in order of time, then frequency, then call.
- The sliding window's counts equal those from counting each spot's neighbours one by one.
- The search always finishes, and never panics.

**The corrections,** for the same inputs:
- `fix` flags the same spots as `find`, with the same suggestions and counts, in the same order.
- Each gets the action that the table above gives. Deciding that always finishes, and never panics.
- Unless a known call is suggested for it, a flagged spot gets the suggestion, the counts and the action that it would with no list.
- A spot that's ruled `fixed` gets the call that its ruling suggests. No other spot changes, so a tie, a chain or a known call never does.
- In a file of the corrected spots, every byte but those of the fixed spots' calls is as it was.

**The spot file:**
- The writer lays out the header and each record as described above. The reader accepts every such file, and nothing else.
- Reading a record or a whole file and writing it back gives the same bytes, and any spots that are written read back the same, in the same order.
- A valid file that's cut short anywhere is refused.
- Decoding a file always finishes, and never panics.

**The commands:**
- `find` searches all the spots in the bytes that it read, with the settings that it was passed and the known calls that it read. If it succeeds, it has printed the table of just those busts. Reading the settings and the list of calls, and laying out the table, are only tested.
- `fix` searches in the same way, and gives the writer just the corrected spots, and at least one. It only prints its table once the save has succeeded, and the table is of the rulings that it carried out. That it saves just what the writer returns is only tested.
- `fix` writes only its output, and only after finding that it's neither FILE nor LIST, with the same limits as for `pack` below.
- If `list` succeeds, it has printed the text of each record in the bytes that it read, followed by a line end, in the file's order and with nothing else. Identical records are each printed. What a record's text says, and that it's a single line, are only tested.
- The reader of callsigns that `pack` uses accepts just those described above, in either case, and gives them in capitals. Picking the call out of its line is only tested.
- `pack` writes nothing once a line has failed to parse, and only writes after finding that the output isn't its input file, whether that's named or redirected with `<`. Telling whether two files are one is only tested, and the file behind a pipe isn't protected.
- Unless a line has parsed as a spot, `pack` writes nothing and fails. It always gives the writer at least one spot. That it saves just what the writer returns is only tested.

## What's only tested
- Reading the command line. Each default is tested on both sides of its edge.
- Splitting `pack`'s input into lines and fields, reading their times and numbers, and passing every line's spot to the writer.
- Reading the list of known calls, and refusing one that has a bad line.
- The text of the tables and summaries of `find` and `fix`, of `list`'s lines and of the messages, and the exit codes.
- That `pack` and `fix` leave the old file or the new one after a kill, a power cut or a disk failure.
- That a million spots give the expected busts and corrections. slow/many_busts.sh, which is run by hand, tries a file that's nearly all busts. Nothing is proved about speed or memory.

The search and the actions are also compared with a plain model on generated spots, in case their claims misstate the rules.

## What's checked at run time
A ratio of 1 or less, or a window below zero, is refused as the options are read. The proofs rely on that.
