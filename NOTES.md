# Notes
## Open questions
None.

## Rules that must always hold
1. A call is only ever flagged in favour of a different call exactly one edit away, never itself.
2. The suggested call was heard within the frequency and time windows at least the ratio times as often as the flagged one.
3. The counts are the ones that come from counting each spot's neighbours one by one.
4. A known call, which is one on any of the lists, is never flagged or changed. Every other spot is reported, once, if some call meets rules 1 and 2 for it.
5. Reading a spot record and writing it back gives the same bytes.
6. A spot file that's cut short is refused, and never read as a shorter log.
7. `list` prints one line for each record, in the file's order, identical records too.
8. `fix` changes only the calls of the spots that it reports as `fixed`, each to the call that its row suggests, and keeps every other byte of the file. A spot is never `fixed` where there's a tie or a chain, so its new call always has an unflagged spot in its windows.
9. `pack` and `fix` save all of their output or none. They fail, and leave it as it was, if:
   - they're given no spots, or one bad line or record.
   - it's an input that's named or redirected with `<`. A spot file that arrives by a pipe, by `<>` or partly read may still be replaced.
   - the command is `fix`, and its standard output or standard error goes there, unless that's /dev/null.
   - it's a file that isn't empty and doesn't begin as a spot file does. The exception is `pack -o /dev/stdout`, or another link to a standard stream. That writes to the stream wherever the shell has sent it, even after `>>` or `1<>` on a file of text.

## Other rules
### Finding busts
- The offset is the receiver's own tuning error in hertz. It's stored and listed, but it doesn't move a spot's frequency, and neither it nor the signal strength decides what's flagged.
- Each spot is judged in the windows around itself, and gets its own line. So a call can be a bust on one band and a real station on another.
- Two swapped characters are two edits.
- A window's edges are inside it, and a spot counts as one hearing of its own call.
- A suggested call that isn't known may itself be flagged in favour of a third.
- A flagged spot of the suggested call counts toward a `chain` whatever its own action, even if it's left as a `tie` or a `chain`.
- A known call's spots still count, so it can tie with another call or make a chain.

### Input
- `pack` takes RFC 3339 times in whole seconds, from 1970 to early 2106. A leap second is stored as the second after it.
- `pack` rounds a signal strength or an offset to the nearest 16-bit float, and refuses one beyond ±65504, an infinity or a NaN. Another program's file may hold those last two, and `find`, `fix` and `list` accept it.
- `pack` may round through a 64-bit float. So a number that's within about a part in 10^16 of halfway between two 16-bit floats may count as halfway, as 1.000488281250000000001 does, which is stored as 1 and not 1.001.
- A comment in a list of known calls needs a line of its own. `K1ABC # Bob` is a bad line.

### Output
- With no busts, standard output is empty. The summary always goes to standard error.
- An output that has bytes but can't be read is refused, since it may not be a spot file.
- The output may be a pipe or a device. After `> /dev/null`, `fix -o /dev/stdout` is a dry run.
- If `fix` can't print its table, the exit code isn't 0, but the output is already the new one.
