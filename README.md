# Skimmer Spot Bust Finder
`bustfinder` reads a binary file of receiver spots, and lists those whose callsign was probably misheard, because a call one character away was heard much more often close by. It can also write a copy of the file with those calls corrected.

    stet release -o out/bustfinder
    out/bustfinder pack samples/contest.txt -o out/contest.spots
    out/bustfinder find out/contest.spots --hertz 500 --time 10m --ratio 5

That prints:

    TIME                     HERTZ  SIGNAL  CALL    HEARD  LIKELY  HEARD
    2026-11-28T14:00:05Z  14025200       4  K1ABD       1  K1ABC       6
    2026-11-28T14:01:44Z  14025100     6.5  EK1ABC      1  K1ABC       6
    2 suspected busts in 12 spots

## Commands
- `find FILE` counts the calls within `--hertz` above or below each spot, and within `--time` before or after it. It flags the spot if a call with one character changed, added or dropped was heard there at least `--ratio` times as often as the spot's own. Such a call *qualifies*. The values above are the defaults. A ratio has to be more than 1, and may have two decimal places.
- `find FILE --known LIST`, or `-k`, never flags the calls in LIST. That's a text file of real calls, one to a line, in either case, with line ends, blank lines and comments as in `pack`. Spaces and tabs around a call don't matter, nor do repeats. The other spots are flagged just as they are without the list. **A bust that happens to spell a known call goes unreported.**
  - `--known` can be repeated, and a call on any of the lists is known. Each list needs at least one call, and a message about a list names it.
  - If a known call qualifies, it's suggested ahead of any call that isn't known, even one that was heard more often. Of several known calls, the one that was heard most is suggested, and then the first in ASCII order.
  - **A known call has to meet the ratio too.** If none does, the spot gets the row and the action that it would without the list, so a suggested call needn't be known.
- `fix FILE -o OUT` takes all of `find`'s options, flags the same spots with the same suggestions, and saves a corrected spot file. See below.
- `pack LINES -o FILE` makes a spot file from text. A line such as `2026-11-28T14:00:02Z 14025100 K1ABC 24 -0.3` has the time, the frequency in hertz, the call, the signal strength and the offset. Lines may end in LF, CR LF or CR. Blank lines and those that begin with `#` are skipped. Text with no spots is refused, and the output is left as it was.
- `list FILE` prints a spot file as such lines, one for each record, in the file's order.

`fix` gives each flagged spot the first of these actions that applies. All counts are of the file as it was read, in the windows around the flagged spot.

| Action | When | The spot |
|-|-|-|
| `tie` | Another call qualifies, and was heard just as often as the suggested one. If the suggested call is known, the other has to be known too | is left |
| `chain` | The suggested call isn't known, and a call one edit from it was heard at least the ratio times as often as it. Or every spot of the suggested call in those windows is itself flagged | is left |
| `fixed` | Otherwise | gets the suggested call |

OUT has all of FILE's records, in the same order, and only the calls of the `fixed` spots differ. It's saved whole or not at all. `fix` then prints `find`'s table with an `ACTION` column, and a summary such as `fixed 2 of 4 suspected busts in 13 spots`. So OUT can't be where standard output or standard error goes, under any name. `-o /dev/null` always works, as a dry run.

`pack` and `fix` refuse an output that's one of their inputs. They only replace a regular file if it's empty or begins with `SKIMSPT1`, which they check before reading any input, and again before saving. **A spot file that arrives by a pipe, by `<>` or partly read may still be replaced,** as in `cat a.spots | out/bustfinder fix - -o a.spots`.

To edit a spot file in other ways, list it, filter the lines and pack them again:

    out/bustfinder list a.spots | grep -v DL5XZ | out/bustfinder pack - -o a.spots

If `list` refuses the file, `pack` gets no spots and leaves it alone. But `pack` can't tell text that's cut short partway from a shorter log. If `list` or the filter is killed midway, `pack` may save just the spots that arrived, and exit with 0. To be safe from that, pack to a new name, and check that every command succeeded before you replace the old file.

An input of `-` is standard input, and only one input can be that. The exit code is 0 whether or not there are busts, and even if `fix` leaves some. It's 1 for a damaged file, a bad line, a list with no calls, or no spots to pack or fix. It's 2 for a bad option, an output that's refused, or a file that can't be read or written. A closed pipe, as after `| head`, ends it quietly with 141.

The whole file is held in memory. These times are on four cores.

| File | `find` | `fix` |
|-|-|-|
| A simulated contest of six million spots, which needs about 730 MB | 1 s | 2 s |
| A million spots of one call, with some 800 similar calls in the file | 1 s | 1 s |
| Three million spots of a beacon over 30 days, one in 20 misheard, with the defaults or `-t 30d` | 3 s | 3 s |
| The slowest such beacon and windows in slow/busy_call.sh | 8 s | 8 s |

It's slower if hundreds of similar calls are all about as busy as each other.

## The spot file
It begins with `SKIMSPT1` and the number of spots, in 8 bytes. A record of 32 bytes follows for each spot, in any order. Numbers are little-endian. A file with no spots is valid, and `find` and `list` open it, though `pack` doesn't make one and `fix` refuses one.

| Bytes | Field |
|-|-|
| 0-15 | The call: 1 to 16 of `A`-`Z`, `0`-`9` and `/`, followed by zeros |
| 16-23 | The frequency in hertz |
| 24-27 | The time in seconds since 1970, in UTC |
| 28-29 | The signal strength in decibels, as an IEEE 754 16-bit float |
| 30-31 | The offset in hertz, as another |

## What's proved
The proofs cover every input, as long as memory doesn't run out.

**The search,** for any spots, windows, ratio and known calls:
- A spot is only flagged in favour of a different call that's exactly one edit away.
- A bust's two counts are how often each call was really heard in the windows around the spot. The suggested call was heard at least the ratio times as often as the flagged one.
- A known call is never flagged. Every other spot is flagged, once, if some call qualifies for it. Identical records are each flagged.
- If several calls qualify, a known one goes ahead of any that isn't. After that, the one that was heard most is suggested, and then the first in ASCII order.
- Busts come in order of time, then frequency, then call.
- The sliding window's counts equal those from counting each spot's neighbours one by one.
- The search always finishes, and never panics.

**The corrections,** for the same inputs:
- `fix` flags the same spots as `find`, with the same suggestions and counts, in the same order.
- Each gets the action that the table above gives. Deciding that always finishes, and never panics.
- A spot is only ruled `fixed` if the suggested call has a spot in its windows that isn't flagged.
- Unless a known call is suggested for it, a flagged spot gets the suggestion, the counts and the action that it would with no list.
- A spot that's ruled `fixed` gets the call that its ruling suggests. No other spot changes, so a tie, a chain or a known call never does.
- In a file of the corrected spots, every byte but those of the fixed spots' calls is as it was.

**The spot file:**
- Spots are encoded with the header and records described above. Every such file can be read, and any other is refused.
- Reading a record or a whole file and writing it back gives the same bytes, and any spots that are written read back the same, in the same order.
- A valid file that's cut short anywhere is refused.
- Decoding a file always finishes, and never panics.

**The commands:**
- `find` and `fix` search every spot that they read, with the settings that they were passed. They read every list that they were passed, and each call that they read there counts as known.
- If `find` succeeds, it has printed a table made from just the busts that it found.
- `fix` passes just the corrected spots to be saved. It only prints its table once the save has succeeded, and makes it from the actions that it carried out.
- If `list` succeeds, it has printed each record's text and a line end, in the file's order and with nothing else. Identical records are each printed.
- A call that's given as text is accepted just if it's 1 to 16 letters, digits and slashes, and is turned into capitals. Picking the call out of its line is only tested.
- `pack` writes nothing after a bad line. Neither `pack` nor `fix` saves a file with no spots, and `pack` fails if it has read none.
- `pack` and `fix` write no file but their output, and only after checking that it isn't one of their inputs. That covers an input that's named, or redirected with `<` and not yet read from.
- They only save after seeing that the output is missing, empty or not a regular file, or that it begins with `SKIMSPT1`. The exception is a link to standard output or standard error, which is written to and not replaced. Recognizing one is only tested.

## What's only tested
- Reading the command line, and opening the files that it names. Each default is tested on both sides of its edge.
- Splitting `pack`'s input into lines and fields, reading their times and numbers, and keeping every line's spot.
- That every call in a list of known calls is read, and that a list with a bad line is refused. What's proved about known calls relies on that.
- That the tables of `find` and `fix` have a row for each bust, with the right values, and that `list`'s text for a record is right and is a single line.
- The summaries, the messages and the exit codes.
- Telling whether two names lead to the same file, and that `fix` refuses an OUT that it prints to.
- That the output is looked at both before reading and before saving. What another program puts there during the save itself is lost.
- That `pack` and `fix` save just the bytes that their spots were encoded to.
- That `pack` and `fix` leave the old file or the new one after a kill, a power cut or a disk failure.
- That a million spots give the expected busts and corrections. So does a beacon of three million, within a time limit. The scripts in slow/ are run by hand, and try a file that's nearly all busts, and beacons of many shapes. Nothing is proved about speed or memory.

The search and the actions are also compared with a plain model on generated spots, in case their claims misstate the rules.

## What's checked at run time
A ratio of 1 or less, or a window below zero, is refused as the options are read. The proofs rely on that.
