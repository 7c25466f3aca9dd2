# Reviews
## 2027-01-07, at f487d80
**No bug found.**

### For the owner to decide
I saw each of these in the built program, with the default settings. Each follows the documents, or could fairly be wanted, but could hurt a user. The worst is first.

1. **A second `--known` silently replaces the first.** K1ABD is heard once and K1ABC five times, `mine` lists K1ABD, and `master` lists W1AW. `fix a.spots -k mine -k master -o b.spots` changes K1ABD to K1ABC, and exits with 0. With `-k mine` alone, it's spared. It's usual for the last of a repeated option to win, but no document says so, and a user may expect both lists to count. Should the lists be joined, or a second one refused?
2. **An input can be overwritten if it isn't named or plainly redirected.** `cat known.txt | bustfinder fix a.spots -k - -o known.txt` replaces the list with a spot file. `cat a.spots | bustfinder fix - -o a.spots` and `fix - -o a.spots <> a.spots` replace the calls as they were heard. `pack` replaces its text in those two ways too, and after a header has been skipped, as in `(read header; bustfinder pack - -o log.txt) < log.txt`. None gives a warning. NOTES.md names the gap, though its rule 11 says "never".
3. **A known call that falls short of the ratio loses to an unknown one.** This is the open question in NOTES.md. With DL5X heard once, DL5XY five times and the known DL5XZ four times, `fix` writes DL5XY. The ticket's words ask for DL5XZ, but SPEC.md's ratio rules that out.
4. **`fix` can write a call that it corrects everywhere else in the same run.** In one second, K1ABE is heard once at 7000000 Hz, K1ABD 5 times at 7000400 and K1ABC 25 times at 7000800. Every K1ABD becomes K1ABC, but K1ABE becomes K1ABD and is reported as `fixed`. It isn't a `chain`, since K1ABC is outside its windows. OUT's only K1ABD is then one that `fix` wrote.
5. **A known call wins however far behind it is.** K1ABE is heard once, the known K1ABD 5 times and K1ABC 500 times. `fix` writes K1ABD, where with no list it writes K1ABC, and the row gives no sign of K1ABC. The ticket asks for this. But with a long list, a busy station's common bust may well spell a known call.
6. **Text that's cut short is packed as a shorter log.** `bustfinder list a.spots | head -n 3 | bustfinder pack - -o a.spots` leaves 3 of 12 spots, just as if the filter had been killed. README.md warns of it.
7. **`fix -o /dev/stdout` gives a damaged spot file whenever there's a bust,** since the table follows the spots. NOTES.md says so, and `list` refuses the result.

### What I tried
- `find` and `fix` against my own plain model, on 2,500 generated files of up to 4,000 spots. They had ties, chains, known calls, identical records, 16-character calls, NaNs, and frequencies, times and windows at both ends of their ranges. The calls, counts, actions and order of the rows agreed, and so did every byte of OUT.
- `list` and then `pack` on every finite 16-bit float, which gave the same bytes. `pack` on odd times, leap seconds, odd numbers, a byte-order mark and mixed line ends. Odd options and lists of known calls.
- A spot file cut at every byte, doubled, and with random bytes changed 1,500 times. Every cut was refused, and nothing panicked.
- Outputs through links, pipes and other descriptors, a full or closed output, a file size limit, an input replaced during a run, three runs saving to one name, and kills during the save. OUT was always the old file or the new one.
- A simulated contest of six million spots. `find` took about 1 s and `fix` 2 s, or up to 6 s with a window of 48 hours. The slowest case was a million spots of one call and its busts, at 16 s, and README.md warns of that kind of file.
