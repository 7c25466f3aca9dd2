# Reviews
## 2027-01-07, at f487d80
**No bug found.**

### For the owner to decide
I saw each of these in the built program, with the default settings. Each follows the documents, or could fairly be wanted, but could hurt a user. The worst is first.

1. **A second `--known` silently replaces the first.** K1ABD is heard once and K1ABC five times, `mine` lists K1ABD, and `master` lists W1AW. `fix a.spots -k mine -k master -o b.spots` changes K1ABD to K1ABC, and exits with 0. With `-k mine` alone, it's spared. It's usual for the last of a repeated option to win, but no document says so, and a user may expect both lists to count. Should the lists be joined, or a second one refused?
2. **An input can be overwritten if it isn't named or plainly redirected.** `cat known.txt | bustfinder fix a.spots -k - -o known.txt` replaces the list with a spot file. `cat a.spots | bustfinder fix - -o a.spots` and `fix - -o a.spots <> a.spots` replace the calls as they were heard. `pack` replaces its text in those two ways too, and after a header has been skipped, as in `(read header; bustfinder pack - -o log.txt) < log.txt`. None gives a warning. NOTES.md names the gap, though its rule 11 says "never".
3. **A known call that falls short of the ratio loses to an unknown one.** This is the open question in NOTES.md. With DL5X heard once, DL5XY five times and the known DL5XZ four times, `fix` writes DL5XY. The ticket's words ask for DL5XZ, but SPEC.md's ratio rules that out.
4. **`fix` can write a call that it corrects everywhere else in the same run.** In one second, K1ABE is heard once at 7000000 Hz, K1ABD 5 times at 7000400 and K1ABC 25 times at 7000800. Every K1ABD becomes K1ABC, but K1ABE becomes K1ABD and is reported as `fixed`. It isn't a `chain`, since K1ABC is outside its windows. OUT's only K1ABD is then one that `fix` wrote.
5. **A known call wins however far behind it is.** K1ABE is heard once, the known K1ABD 5 times and K1ABC 500 times. `fix` writes K1ABD, where with no list it writes K1ABC, and the row gives no sign of K1ABC. The ticket asks for this. But with a long list, a busy station's common bust may well spell a known call.
6. **Text that's cut short is packed as a shorter log.** `bustfinder list a.spots | head -n 3 | bustfinder pack - -o a.spots` leaves 3 of 12 spots, just as if the filter had been killed. README.md warns of it.
7. **`fix -o /dev/stdout` gives a damaged spot file whenever there's a bust,** since the table follows the spots. NOTES.md says so, and `list` refuses the result.

### What I tried
- `find` and `fix` against my own plain model, on 2,500 generated files of up to 4,000 spots. They had ties, chains, known calls, identical records, 16-character calls, NaNs, and frequencies, times and windows at both ends of their ranges. The calls, counts, actions and order of the rows agreed, and so did every byte of OUT.
- `list` and then `pack` on every finite 16-bit float, which gave the same bytes. `pack` on odd times, leap seconds, odd numbers, a byte-order mark and mixed line ends. Odd options and lists of known calls.
- A spot file cut at every byte, doubled, and with random bytes changed 1,500 times. Every cut was refused, and nothing panicked.
- Outputs through links, pipes and other descriptors, a full or closed output, a file size limit, an input replaced during a run, three runs saving to one name, and kills during the save. OUT was always the old file or the new one.
- A simulated contest of six million spots. `find` took about 1 s and `fix` 2 s, or up to 6 s with a window of 48 hours. The slowest case was a million spots of one call and its busts, at 16 s, and README.md warns of that kind of file.

## 2027-01-07, second review, at 7b362d4
**No bug found.** This one looked where the review above didn't. That review's seven cases are still for the owner.

### For the owner to decide
I saw each of these in the release build. The worst is first.

1. **A very busy call and a very wide time window take minutes.** The file below has three million spots over 30 days: DK0WCY, with one spot in 20 misheard. `find` took 31 s with the defaults, 42 s with `-t 1d`, and **4 min 19 s** with `-t 30d`, nearly all on one core. With DK0WCY in a `--known` list, the last printed the same table in 1.4 s, so seconds would do. README.md warns of a busy call, but speaks of ten seconds for a million spots, and doesn't say that the window matters. I didn't count it as a bug, since it takes millions of spots of one call and a window of weeks. A year of 18 beacons, also three million spots, took 13 s with `-t 1y`.

       awk 'BEGIN {
         a = "ABCDEFGHIJKLMNOPQRSTUVWXYZ0123456789"; c = "DK0WCY"
         for (i = 0; i < 3000000; i++) {
           j = int(i / 20) % 432; p = j % 6; x = substr(a, int(j / 6) % 36 + 1, 1)
           printf "2026-11-%02dT%02d:%02d:00Z %d %s 20 0\n", 1 + int(i / 100000),
             int(i % 100000 / 4167), i % 60, 10144000 + i % 199,
             i % 20 ? c : substr(c, 1, p) x substr(c, p + 1 + (j < 216))
         }
       }' | bustfinder pack - -o one.spots

2. **A second `fix` can settle a tie by the first one's corrections.** At one time and frequency, DL5X and DL5AY are heard once each, and DL5XY and DL5XZ five times each. `fix` leaves DL5X as a `tie`, and changes DL5AY to DL5XY. Run on that output, it changes DL5X to DL5XY, as heard 6 times. NOTES.md says that a second run may fix more, but not that this includes ties that were left to be settled by hand.
3. **Logs that overlap can make a bust.** K1ABD is heard once and K1ABC three times, which flags nothing. If two joined logs both have those three lines, K1ABD is flagged, 1 against 6. That follows from the settled rule that identical records each count, but README.md doesn't warn against joining such logs.
4. **A bust that spells a known call is kept, however lopsided the counts.** With K1ABD known and heard once, and K1ABC heard 500 times, `fix` reports no bust. A ticket asked for this, and README.md warns of it.
5. **A spot file with a NaN can't be edited as README.md describes.** `list` prints `NaN`, and `pack` refuses that line, until it's changed or filtered out. The file is left as it was. NOTES.md gives both rules.

### What I tried
- `pack` against independent answers: a time on each of 49,710 days from 1970 to 2106, in random zones, and numbers at or just beside every halfway point between two 16-bit floats. All bytes agreed, and so did `list`'s times. Also impossible dates, frequencies past 64 bits, huge exponents and numbers of 100,000 digits.
- Input a byte at a time, non-blocking pipes in and out, and line numbers with five kinds of line end at the edges of likely buffer sizes.
- Signals, a terminal that hangs up and a connection that's reset while `pack` is reading. None saved a shorter log.
- Reaching an input by `..`, a trailing slash, a linked folder or another descriptor, which never overwrote it. Names of 255 bytes or not in UTF-8, dangling and looping links, folders, closed standard streams, swapped arguments, and some 40 spellings of the options.
- A file of 70 million spots, over 2 GiB. `fix` took 34 s and 7.5 GB, and changed just the 70,000 bytes that were due. `list` and then `pack`, with CR line ends alone, gave the same file back.
- Twelve shapes of three million spots, chosen to upset hashing, sorting or the index of calls. None took over 35 s with the defaults. Besides case 1's kind, only one took minutes with other settings: all 1,369 two-character calls within a kilohertz and 20 minutes, at `-r 1.01`, which no real log is like. A simulated contest of six million spots took 7 s with that ratio and windows that held all of it.
- `fix` on one, two and four cores, which gave the same table and bytes. README.md's opening commands, from a fresh clone.
