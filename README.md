# Skimmer Spot Bust Finder
`bustfinder` finds the callsigns that a radio receiver probably misheard, and can correct them. It's for people who check contest logs or run automatic receiving stations, which are known as skimmers.

A *spot* is one report that a callsign, or *call*, was heard at some time and frequency. A *bust* is a spot whose call was misheard. A weak or fast signal is often decoded with one character wrong, so if K1ABD is heard once where K1ABC is heard six times, that spot is probably a bust.

## From text to a corrected file
Run these commands from the top of the project. The first builds the program, which takes a minute or two. The second packs a text log into a binary *spot file*, which is what the other commands read.

    stet release -o out/bustfinder
    out/bustfinder pack samples/contest.txt -o out/contest.spots

Each line of the text is a spot, such as `2026-11-28T14:00:02Z 14025100 K1ABC 24 -0.3`. It gives the time, the frequency in hertz, the call, the signal strength in decibels and the receiver's offset in hertz.

`find` prints the suspected busts. Each row has the spot, how often its call was heard nearby, the likely true call and how often that was heard.

    out/bustfinder find out/contest.spots

    TIME                     HERTZ  SIGNAL  CALL    HEARD  LIKELY  HEARD
    2026-11-28T14:00:05Z  14025200       4  K1ABD       1  K1ABC       6
    2026-11-28T14:01:44Z  14025100     6.5  EK1ABC      1  K1ABC       6
    2 suspected busts in 12 spots

`fix` saves a copy of the file with the busts corrected. Suppose you know that K1ABD is a real station. Put it on a list of known calls, and it's left alone.

    echo K1ABD > out/known.txt
    out/bustfinder fix out/contest.spots --known out/known.txt -o out/fixed.spots

    TIME                     HERTZ  SIGNAL  CALL    HEARD  LIKELY  HEARD  ACTION
    2026-11-28T14:01:44Z  14025100     6.5  EK1ABC      1  K1ABC       6  fixed
    fixed 1 of 1 suspected bust in 12 spots

`list` prints a spot file as text, with one line for each record, in the file's order. The spot that was EK1ABC is now K1ABC.

    out/bustfinder list out/fixed.spots | grep 14:01:44

    2026-11-28T14:01:44Z 14025100 K1ABC 6.5 3

## What's flagged
`find` and `fix` count the calls in a frequency window and a time window around each spot. They flag the spot if a call one *edit* away, with one character changed, added or dropped, was heard there at least the ratio times as often as the spot's own. Such a call *qualifies*. If several do, the one that was heard most is suggested, and then the first in ASCII order.

| Option | Default | What it sets |
|-|-|-|
| `--hertz`, `-f` | `500` | How far to look above and below the spot's frequency |
| `--time`, `-t` | `10m` | How far to look before and after its time |
| `--ratio`, `-r` | `5` | The ratio, which has to be more than 1, and may have two decimal places |
| `--known`, `-k` | None | A list of known calls, as described below |

Identical records each count, since several receivers may report one call in the same second. **So joining logs that overlap counts the shared spots twice, which can make a bust.** Three spots of K1ABC don't flag one of K1ABD, but if two joined logs both have those three, they do.

## What's corrected
`fix FILE -o OUT` flags the same spots as `find`, with the same suggestions, and gives each the first of these actions that applies. All counts are of the file as it was read, in the windows around the flagged spot.

| Action | When | The spot |
|-|-|-|
| `tie` | Another call qualifies, and was heard just as often as the suggested one. If the suggested call is known, the other has to be known too | is left |
| `chain` | The suggested call isn't known, and a call one edit from it was heard at least the ratio times as often as it. Or every spot of the suggested call in those windows is itself flagged | is left |
| `fixed` | Otherwise | gets the suggested call |

OUT has all of FILE's records, in the same order, and only the calls of the `fixed` spots differ. `fix` prints its table and its summary once OUT is saved. For a dry run, use `-o /dev/null`, which always works.

Running `fix` again on its own output may find and fix more. **A second `fix` can settle a tie by the first one's corrections,** since it counts each of them as a hearing of the new call. So look at the ties before you run it again.

## Known calls
`--known LIST` names a text file of real calls, one to a line, in either case. Spaces and tabs around a call don't matter, nor do repeats. The option can be repeated, and a call on any of the lists is known. Each list needs at least one call, and a message about a list names it.

- A known call is never flagged, and the other spots are flagged just as they are without the list. **A bust that happens to spell a known call goes unreported.**
- If a known call qualifies, it's suggested ahead of any call that isn't known, even one that was heard more often. Of several known calls, the one that was heard most is suggested, and then the first in ASCII order.
- **A known call has to meet the ratio too.** If none does, the spot gets the row and the action that it would without the list, so a suggested call needn't be known.

## Inputs and outputs
In a text log or a list, lines may end in LF, CR LF or CR. Blank lines and those that begin with `#` are skipped. An input of `-` is standard input, and only one input can be that.

`pack` and `fix` save their output whole or not at all. If they're given no spots, they fail and leave it as it was. They refuse an output for the first of these reasons that applies, before they read any input.

1. It's one of their inputs. **A spot file that arrives by a pipe, by `<>` or partly read may still be replaced,** as in `cat a.spots | out/bustfinder fix - -o a.spots`.
2. The command is `fix`, and its standard output or standard error goes there, under any name. /dev/null is allowed.
3. It's a regular file that isn't empty and doesn't begin with `SKIMSPT1`. They check this again before saving. The exception is `pack -o /dev/stdout`, which writes wherever the shell has sent that stream, even to a file of text.

The exit code is 0 whether or not there are busts, and even if `fix` leaves some. It's 1 for a damaged file, a bad line, a list with no calls, or no spots to pack or fix. It's 2 for a bad option, an output that's refused, or a file that can't be read or written. A closed pipe, as after `| head`, ends the program quietly with 141.

## Editing a spot file
To edit a spot file in other ways, list it, filter the lines and pack them again:

    out/bustfinder list a.spots | grep -v DL5XZ | out/bustfinder pack - -o a.spots

If `list` refuses the file, `pack` gets no spots and leaves it alone. But `pack` can't tell text that's cut short partway from a shorter log. If `list` or the filter is killed midway, `pack` may save just the spots that arrived, and exit with 0. To be safe from that, pack to a new name, and check that every command succeeded before you replace the old file.

## Speed and memory
The whole file is held in memory. These times are on four cores.

| File | `find` | `fix` |
|-|-|-|
| A simulated contest of six million spots, which needs about 730 MB | 1 s | 2 s |
| A million spots of one call, with some 800 similar calls in the file | 1 s | 1 s |
| Three million spots of a beacon over 30 days, one in 20 misheard, with the defaults or `-t 30d` | 3 s | 3 s |
| The slowest such beacon and windows in slow/busy_call.sh | 8 s | 8 s |

It's slower if hundreds of similar calls are all about as busy as each other.

## The spot file
It begins with `SKIMSPT1` and the number of spots, in 8 bytes. A record of 32 bytes follows for each spot, in any order. Numbers are little-endian. A file with no spots is valid, and `find` and `list` open it, though `pack` doesn't make one and `fix` refuses one.

| Bytes | Field |
|-|-|
| 0-15 | The call: 1 to 16 of `A`-`Z`, `0`-`9` and `/`, followed by zeros |
| 16-23 | The frequency in hertz |
| 24-27 | The time in seconds since 1970, in UTC |
| 28-29 | The signal strength in decibels, as an IEEE 754 16-bit float |
| 30-31 | The offset in hertz, as another |

## What's proved
Stet's compiler proves each statement in this section. The proofs cover every input, as long as memory doesn't run out.

**The search,** for any spots, windows, ratio and known calls:
- A spot is only flagged in favour of a different call that's exactly one edit away.
- A bust's two counts are how often each call was really heard in the windows around the spot. The suggested call was heard at least the ratio times as often as the flagged one.
- A known call is never flagged. Every other spot is flagged, once, if some call qualifies for it. Identical records are each flagged.
- If several calls qualify, a known one goes ahead of any that isn't. After that, the one that was heard most is suggested, and then the first in ASCII order.
- Busts come in order of time, then frequency, then call.
- The sliding window's counts equal those from counting each spot's neighbours one by one.
- The search always finishes, and never panics.

**The corrections,** for the same inputs:
- `fix` flags the same spots as `find`, with the same suggestions and counts, in the same order.
- Each gets the action that the table of actions gives. Deciding that always finishes, and never panics.
- A spot is only ruled `fixed` if the suggested call has a spot in its windows that isn't flagged.
- Unless a known call is suggested for it, a flagged spot gets the suggestion, the counts and the action that it would with no list.
- A spot that's ruled `fixed` gets the call that its ruling suggests. No other spot changes, so a tie, a chain or a known call never does.
- In a file of the corrected spots, every byte but those of the fixed spots' calls is as it was.

**The spot file:**
- Spots are encoded with the header and records described above. Every such file can be read, and any other is refused.
- Reading a record or a whole file and writing it back gives the same bytes, and any spots that are written read back the same, in the same order.
- A valid file that's cut short anywhere is refused.
- Decoding a file always finishes, and never panics.

**The commands:**
- `find` and `fix` search every spot that they read, with the settings that they were passed. They read every list that they were passed, and each call that they read there counts as known.
- If `find` succeeds, it has printed a table made from just the busts that it found.
- `fix` passes just the corrected spots to be saved. It only prints its table once the save has succeeded, and makes it from the actions that it carried out.
- If `list` succeeds, it has printed each record's text and a line end, in the file's order and with nothing else. Identical records are each printed.
- A call that's given as text is accepted just if it's 1 to 16 letters, digits and slashes, and is turned into capitals. Picking the call out of its line is only tested.
- `pack` writes nothing after a bad line. Neither `pack` nor `fix` saves a file with no spots, and `pack` fails if it has read none.
- `pack` and `fix` write no file but their output, and only after checking that it isn't one of their inputs. That covers an input that's named, or redirected with `<` and not yet read from.
- They only save after seeing that the output is missing, empty or not a regular file, or that it begins with `SKIMSPT1`. The exception is a link to standard output or standard error, which is written to and not replaced. Recognizing one is only tested.

## What's only tested
These statements have tests, but no proof.
- The command line is read rightly, and the files that it names are opened. Each default is tested on both sides of its edge.
- `pack`'s input is split into lines and fields, their times and numbers are read rightly, and every line's spot is kept.
- Every call in a list of known calls is read, and a list with a bad line is refused. What's proved about known calls relies on that.
- The tables of `find` and `fix` have a row for each bust, with the right values. `list`'s text for a record is right, and is a single line.
- The summaries, the messages and the exit codes are right.
- Two names that lead to the same file are recognized, and `fix` refuses an OUT that it prints to.
- The output is looked at both before reading and before saving. What another program puts there during the save itself is lost.
- `pack` and `fix` save just the bytes that their spots were encoded to.
- `pack` and `fix` leave the old file or the new one after a kill, a power cut or a disk failure.
- A million spots give the expected busts and corrections. So does a beacon of three million, within a time limit. The scripts in slow/ are run by hand, and try a file that's nearly all busts, and beacons of many shapes. Nothing is proved about speed or memory.

The search and the actions are also compared with a plain model on generated spots, in case their claims misstate the rules.

## What's checked at run time
A ratio of 1 or less, or a window below zero, is refused as the options are read. The proofs rely on that.
