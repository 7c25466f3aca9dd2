# Notes
## Open questions
None.

## Rules that must always hold
1. A call is only ever flagged in favour of a different call exactly one edit away, never itself.
2. The suggested call was heard within the frequency and time windows at least the ratio times as often as the flagged one.
3. The counts are the ones that I'd get by counting each spot's neighbours one by one.
4. Reading a spot record and writing it back gives the same bytes.
5. A known call, which is one on any of the lists, is never flagged or changed. Every other spot that has such a call nearby is reported, once.
6. A spot file that's cut short is refused, and never read as a shorter log.
7. When `pack` or `fix` is given no spots, it fails and leaves its output as it was.
8. `list` prints one line for each record, in the file's order, identical records too.
9. `fix` changes only the calls of the spots that it reports as `fixed`, each to the call that its row suggests. Every other byte of the file is kept.
10. `fix` never changes a spot where there's a tie or a chain.
11. `fix` saves all of its output or none. Neither it nor `pack` saves over an input that's named or redirected with `<`. A spot file that arrives by a pipe, by `<>` or partly read may still be replaced.
12. `fix` never writes its spots where its standard output or standard error goes, unless that's /dev/null.
13. `pack` and `fix` never replace a file unless it's empty or begins as a spot file does.
14. `fix` only changes a spot to a call that has an unflagged spot in its windows.

## Other rules
- The offset is the receiver's own tuning error in hertz. It's stored and listed, but it doesn't move a spot's frequency, and neither it nor the signal strength decides what's flagged.
- Each spot is judged in the windows around itself, and gets its own line. So a call can be a bust on one band and a real station on another.
- Two swapped characters are two edits.
- A window's edges are inside it, and a spot counts as one hearing of its own call.
- Identical records each count, since several receivers may report one call in the same second.
- If several calls qualify, a known one goes ahead of any that isn't. After that, the one that was heard most is suggested, and then the first in ASCII order. A suggested call that isn't known may itself be flagged in favour of a third.
- Busts are listed by time, then frequency, then call. With none, standard output is empty. The summary always goes to standard error.
- `pack` takes calls in either case and stores capitals. It takes RFC 3339 times in whole seconds, from 1970 to early 2106. A leap second is stored as the second after it.
- `pack` rounds a signal strength or an offset to the nearest 16-bit float, and refuses one beyond ±65504, an infinity or a NaN. Another program's file may hold those last two, and `find`, `fix` and `list` accept it.
- `pack` may round through a 64-bit float. So a number that's within about a part in 10^16 of halfway between two 16-bit floats may count as halfway, as 1.000488281250000000001 does, which is stored as 1 and not 1.001.
- A spot file with a count of zero is valid, and `find` and `list` open it, though `pack` doesn't make one and `fix` refuses one.
- One bad line or record refuses the whole input. `pack` and `fix` then leave their output as it was.
- An output that's an input is refused as that, ahead of any other fault in it. One that has bytes but can't be read is refused too, since it may not be a spot file.
- `pack -o /dev/stdout` writes to the stream wherever the shell has sent it, even after `>>` or `1<>` on a file of text.
- A known call's spots still count, so it can be suggested, tie with another call or make a chain. When a known call is suggested, only another known call can tie with it. The list has no say in whether a call that isn't on it is flagged.
- A comment in a list of known calls needs a line of its own. `K1ABC # Bob` is a bad line.
- A flagged spot of the suggested call counts toward a `chain` whatever its own action, even if it's left as a `tie` or a `chain`.
- `fix` judges every spot on the file as it was read. So running it again on its own output may find and fix more.
- `fix` prints its table after it has saved its output. So if the table can't be printed, the exit code isn't 0, but the output is already the new one.
- `fix` writes to a pipe or a device as `pack` does, unless it prints there too. After `> /dev/null`, `-o /dev/stdout` is a dry run too.
