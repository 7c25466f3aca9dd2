// Tests of what each command does with good input. See also inputs.tests, known.tests and
// output.tests.
import server/scenarios { CommandResult, run_command }
import ./logs { contest, four_band_log, mixed_log, short_log, three_lists }
import ./machine { bytes_of, with_log }

// pack and list

test "list prints what was packed" with scenarios {
  with_log(short_log, () => {
    expect run_command("list log.spots") == CommandResult { stdout: short_log }
  })
}

test "identical records are each packed and listed" with scenarios {
  repeated = "2026-11-28T14:00:02Z 14025100 K1ABC 24 -0.3\n"
  earlier = "2026-11-28T13:59:00Z 7011000 DL5XY 17 0\n"
  log = each(repeated.repeat(2), "{repeated}{repeated}{earlier}{repeated}")
  with_log(log, () => {
    expect run_command("list log.spots") == CommandResult { stdout: log }
  })
}

// With so few spots, a generated file often repeats one, and is often out of order.
table SampleSpot | line: Str {
  strong         | "2026-11-28T14:00:02Z 14025100 K1ABC 24 -0.3"
  weak           | "2026-11-28T14:00:02Z 14025100 K1ABC 3 -0.3"
  earlier        | "2026-11-28T13:59:00Z 7011000 DL5XY 17 0"
}

test "list prints a line for each record, in the file's order" (records: List<SampleSpot>)
    with scenarios {
  file = spot_file.encode(records.map(record => spot_text.parse(record.line)))
  stdout = records.map(record => "{record.line}\n").join("")
  with_log(short_log, () => {
    expect run_command("list -", input: file) == CommandResult { stdout }
  })
}

test "list prints a spot as it was stored, and not as it was given" with scenarios {
  given = "2026-11-28T15:03:10+01:00\t14025100  vp2e/w1abc 21.50 -0\r"
    + "2016-12-31T23:59:60Z 7000000 G4X 2049 2051\r\n"
  stdout = """
    2026-11-28T14:03:10Z 14025100 VP2E/W1ABC 21.5 -0
    2017-01-01T00:00:00Z 7000000 G4X 2048 2052

    """
  with_log(short_log, () => {
    expect run_command("pack - -o log.spots", input: given) == CommandResult {}
    expect run_command("list log.spots") == CommandResult { stdout }
  })
}

// find

test "find prints each bust with the likely call and both counts" with scenarios {
  stdout = """
    TIME                     HERTZ  SIGNAL  CALL    HEARD  LIKELY  HEARD
    2026-11-28T14:00:05Z  14025200       4  K1ABD       1  K1ABC       6
    2026-11-28T14:01:44Z  14025100     6.5  EK1ABC      1  K1ABC       6

    """
  with_log(contest, () => {
    expect run_command("find log.spots")
      == CommandResult { stdout, stderr: "2 suspected busts in 12 spots\n" }
  })
}

test "find prints only a summary if there are no busts" with scenarios {
  with_log(short_log, () => {
    expect run_command("find log.spots")
      == CommandResult { stderr: "0 suspected busts in 2 spots\n" }
  })
}

// K1ABC is heard at two corners of K1ABD's default window, and K1ACB is two edits from both. DL5X
// is one edit from two calls that are heard equally often, and DL5AY from just one of them.
fn edge_log() -> Text {
  "2026-11-28T13:50:00Z 6999500 K1ABC 20 0\n"
    + "2026-11-28T14:00:00Z 7000000 K1ABC 21 0\n".repeat(3)
    + "2026-11-28T14:10:00Z 7000500 K1ABC 22 0\n"
    + "2026-11-28T14:00:00Z 7000000 K1ABD 4 0\n"
    + "2026-11-28T14:00:00Z 7000000 K1ACB 5 0\n"
    + "2026-11-28T14:03:00Z 21030000 DL5X 3 0\n"
    + "2026-11-28T14:03:00Z 21030000 DL5AY 6.5 0\n"
    + "2026-11-28T14:03:00Z 21030000 DL5XY 20 0\n".repeat(5)
    + "2026-11-28T14:03:00Z 21030000 DL5XZ 17 0\n".repeat(5)
}

test "find counts the window's corners, and sorts the busts of one place by call" with scenarios {
  stdout = """
    TIME                     HERTZ  SIGNAL  CALL   HEARD  LIKELY  HEARD
    2026-11-28T14:00:00Z   7000000       4  K1ABD      1  K1ABC       5
    2026-11-28T14:03:00Z  21030000     6.5  DL5AY      1  DL5XY       5
    2026-11-28T14:03:00Z  21030000       3  DL5X       1  DL5XY       5

    """
  with_log(edge_log(), () => {
    expect run_command("find log.spots")
      == CommandResult { stdout, stderr: "3 suspected busts in 19 spots\n" }
  })
}

test "joining logs that overlap can make a bust" with scenarios {
  both_have = "2026-11-28T14:00:00Z 7000000 K1ABC 20 0\n".repeat(3)
  first = "2026-11-28T14:00:00Z 7000000 K1ABD 4 0\n" + both_have
  (log, stderr) = each(
    (first, "0 suspected busts in 4 spots\n"),
    (first + both_have, "1 suspected bust in 7 spots\n"),
  )
  with_log(log, () => { expect run_command("find log.spots").stderr == stderr })
}

// The windows and the ratio

fn flagged_calls(options: Str) -> List<Text> {
  run = run_command("find log.spots {options}")
  expect run.exit_code == 0
  run.stdout.lines()[1..].map(row => Text(row.words().list()[3]))
}

test "each of find's options changes what's flagged" with scenarios {
  with_log(contest, () => {
    expect flagged_calls("--hertz 199") == ["EK1ABC"]
    expect flagged_calls("--time 95s") == ["K1ABD"]
    expect flagged_calls("--ratio 1.5") == ["K1ABD", "EK1ABC", "DL5XZ"]
    expect flagged_calls("-f 18446744073709551615 -t 1000000h -r 3") == ["K1ABD", "EK1ABC", "K1ABD"]
  })
}

// Some spots of K1ABD at 7 MHz and 14:00:00, and some of K1ABC at another time and frequency.
fn rivals_log(own_count: Size, rival_count: Size, rival_place: Str) -> Text {
  "2026-11-28T14:00:00Z 7000000 K1ABD 4 0\n".repeat(own_count)
    + "2026-11-28T{rival_place} K1ABC 20 0\n".repeat(rival_count)
}

// Returns the summary of `find` for such a log.
fn summary(own_count: Size, rival_count: Size, rival_place: Str, options: Str = "") -> Text {
  log = rivals_log(own_count, rival_count, rival_place)
  expect run_command("pack - -o rivals.spots", input: log) == CommandResult {}
  run = run_command("find rivals.spots {options}")
  expect run.exit_code == 0
  run.stderr
}

test "the default window reaches 500 Hz and 10 minutes each way, and no further" with scenarios {
  with_log(short_log, () => {
    for corner in ["13:50:00Z 6999500", "14:10:00Z 7000500"] {
      expect summary(1, 5, corner) == "1 suspected bust in 6 spots\n"
    }

    for hertz in [6_999_499, 7_000_501] {
      expect summary(1, 5, "14:00:00Z {hertz}") == "0 suspected busts in 6 spots\n"
    }

    for time in ["13:49:59Z", "14:10:01Z"] {
      expect summary(1, 5, "{time} 7000000") == "0 suspected busts in 6 spots\n"
    }
  })
}

test "the default ratio is 5, to the hundredth" with scenarios {
  with_log(short_log, () => {
    expect summary(100, 500, "14:00:00Z 7000000") == "100 suspected busts in 600 spots\n"
    expect summary(100, 499, "14:00:00Z 7000000") == "0 suspected busts in 599 spots\n"
  })
}

test "a window is as wide as its options say, even at zero or part of a second" with scenarios {
  with_log(short_log, () => {
    (flagged, spared) = ("1 suspected bust in 6 spots\n", "0 suspected busts in 6 spots\n")
    expect summary(1, 5, "14:00:00Z 7000000", "--hertz 0 --time 0s") == flagged
    expect summary(1, 5, "14:00:00Z 7000001", "--hertz 0") == spared
    expect summary(1, 5, "14:00:02Z 7000000", "--time 2s") == flagged
    expect summary(1, 5, "14:00:02Z 7000000", "--time 1999ms") == spared
  })
}

test "a window below zero or a ratio of 1 or less is refused" with scenarios {
  option = each("--hertz=-1", "--time=-1s", "--ratio=1", "--ratio=0.5", "--ratio=2.125")
  with_log(short_log, () => {
    run = run_command("find log.spots {option}")
    expect run.exit_code == 2 and run.stdout == "" and run.stderr.contains(option.cut('=').0)
  })
}

// fix

test "README.md's example corrects one bust, and spares a known call" with scenarios {
  stdout = """
    TIME                     HERTZ  SIGNAL  CALL    HEARD  LIKELY  HEARD  ACTION
    2026-11-28T14:01:44Z  14025100     6.5  EK1ABC      1  K1ABC       6  fixed

    """
  with_log(contest, [("known.txt", "K1ABD\n")], () => {
    expect run_command("fix log.spots --known known.txt -o fixed.spots")
      == CommandResult { stdout, stderr: "fixed 1 of 1 suspected bust in 12 spots\n" }
    expect run_command("list fixed.spots").stdout
      == run_command("list log.spots").stdout.replace("EK1ABC", "K1ABC")
  })
}

test "fix corrects the busts that have no tie or chain, and says which" with scenarios {
  stdout = """
    TIME                     HERTZ  SIGNAL  CALL   HEARD  LIKELY  HEARD  ACTION
    2026-11-28T14:00:05Z  14025200       4  K1ABD      2  K1ABC       4  fixed
    2026-11-28T14:00:05Z  14025200       4  K1ABD      2  K1ABC       4  fixed
    2026-11-28T14:01:44Z  14025100     6.5  K1AXD      1  K1ABD       2  chain
    2026-11-28T14:03:02Z  21030100       3  DL5X       1  DL5XY       2  tie

    """
  input = each("log.spots", "-")
  with_log(mixed_log, () => {
    expect run_command("fix {input} -r 2 -o b.spots", input: bytes_of("log.spots"))
      == CommandResult { stdout, stderr: "fixed 2 of 4 suspected busts in 13 spots\n" }
    expect run_command("list b.spots").stdout == mixed_log.replace("K1ABD 4", "K1ABC 4")
    expect run_command("list log.spots").stdout == mixed_log
  })
}

test "fix doesn't write a call that it's removing" with scenarios {
  log = "2026-11-28T14:00:00Z 7000000 K1ABE 4 0\n"
    + "2026-11-28T14:00:00Z 7000400 K1ABD 9 0\n".repeat(5)
    + "2026-11-28T14:00:00Z 7000800 K1ABC 20 0\n".repeat(25)
  with_log(log, () => {
    run = run_command("fix log.spots -o b.spots")
    expect run.stdout.lines()[1]
      == "2026-11-28T14:00:00Z  7000000       4  K1ABE      1  K1ABD       5  chain"
    expect run_command("list b.spots").stdout == log.replace("K1ABD", "K1ABC")
  })
}

test "one unflagged spot of the suggested call is enough for a correction" with scenarios {
  stdout = """
    TIME                     HERTZ  SIGNAL  CALL   HEARD  LIKELY  HEARD  ACTION
    2026-11-28T14:00:20Z  21030000       3  DL5XA      1  DL5XB       2  chain
    2026-11-28T14:00:21Z  21030400       7  DL5XB      2  DL5XC       4  fixed
    2026-11-28T14:00:22Z  21030400       8  DL5XB      2  DL5XC       4  fixed
    2026-11-28T14:00:30Z  28020000       5  OK1RA      1  OK1RB       2  fixed
    2026-11-28T14:00:32Z  28020300       9  OK1RB      2  OK1RC       4  fixed

    """
  with_log(four_band_log, three_lists(), () => {
    expect run_command("fix log.spots -r 2 -k mine -k master -o b.spots")
      == CommandResult { stdout, stderr: "fixed 4 of 5 suspected busts in 20 spots\n" }
    expect run_command("list b.spots").stdout
      == four_band_log
        .replace("DL5XB", "DL5XC")
        .replace("OK1RB 9", "OK1RC 9")
        .replace("OK1RA", "OK1RB")
  })
}

test "a second fix can settle a tie by the first one's corrections" with scenarios {
  first = """
    TIME                     HERTZ  SIGNAL  CALL   HEARD  LIKELY  HEARD  ACTION
    2026-11-28T14:03:00Z  21030000     6.5  DL5AY      1  DL5XY       5  fixed
    2026-11-28T14:03:00Z  21030000       3  DL5X       1  DL5XY       5  tie

    """
  second = """
    TIME                     HERTZ  SIGNAL  CALL   HEARD  LIKELY  HEARD  ACTION
    2026-11-28T14:00:00Z   7000000       4  K1ABD      1  K1ABC       5  fixed
    2026-11-28T14:03:00Z  21030000       3  DL5X       1  DL5XY       6  fixed

    """
  with_log(edge_log(), () => {
    expect run_command("fix log.spots --hertz 499 -o b.spots")
      == CommandResult { stdout: first, stderr: "fixed 1 of 2 suspected busts in 19 spots\n" }
    expect run_command("fix b.spots -o /dev/null")
      == CommandResult { stdout: second, stderr: "fixed 2 of 2 suspected busts in 19 spots\n" }
  })
}

test "with nothing to fix, the output is an exact copy" with scenarios {
  with_log(mixed_log, () => {
    expect run_command("fix log.spots -o b.spots")
      == CommandResult { stderr: "fixed 0 of 0 suspected busts in 13 spots\n" }
    expect bytes_of("b.spots") == bytes_of("log.spots")

    tied = run_command("fix log.spots -r 2 -k - -o c.spots", input: "K1ABD\nK1AXD")
    expect tied.exit_code == 0 and tied.stderr == "fixed 0 of 1 suspected bust in 13 spots\n"
    expect bytes_of("c.spots") == bytes_of("log.spots")
  })
}

test "fix's summary writes large numbers as find's does" with scenarios {
  with_log(rivals_log(1000, 5000, "14:00:00Z 7000000"), () => {
    found = run_command("find log.spots")
    expect found.exit_code == 0 and found.stderr == "1,000 suspected busts in 6,000 spots\n"
    expect run_command("fix log.spots -o b.spots").stderr
      == "fixed 1,000 of 1,000 suspected busts in 6,000 spots\n"
  })
}

test "fix flags what find does, with each of find's options" with scenarios {
  options = each("", "--hertz 199", "--time 95s", "--ratio 1.5", "-f 99999999 -t 9h -r 3")
  with_log(contest, () => {
    found = run_command("find log.spots {options}")
    fixed = run_command("fix log.spots {options} -o b.spots")
    expect fixed.stdout.lines().map(row => Text(row.cut_last(' ').0.trim_end()))
      == found.stdout.lines().map(row => Text(row))
    expect fixed.exit_code == 0 and fixed.stderr.ends_with(" of {found.stderr}")
  })
}

type CallNumber = Int where 0 <= it < 4
const similar_calls: List<Text> = ["K1A", "K1AB", "K1AC", "K1ABC"]

// Each record's frequency is its position, so a row of the table says which record it's about.
test "fix changes the calls that it reports as fixed, and no other byte" (
  records: List<(CallNumber, u32)>,
) with scenarios {
  if records.is_empty() { return }
  var file = copy "SKIMSPT1".bytes
  file.put_le64(u64(records.size))
  for at, (number, signal_and_offset) in records {
    file.extend(similar_calls[number].pad_end(16, '\0'))
    file.put_le64(u64(at))
    file.put_le32(600)
    file.put_le32(signal_and_offset)
  }

  with_log(short_log, () => {
    run = run_command("fix - --hertz 4 --ratio 1.5 -o b.spots", input: file)
    var expected = copy file
    for row in run.stdout.lines() {
      [_, hertz, _, _, _, likely_call, _, "fixed"] = row.words().list() else continue
      start = 16 + 32 * (hertz.to_int() else panic("a frequency is a number"))
      expected[start..start + 16].copy_from(likely_call.pad_end(16, '\0').bytes)
    }

    expect run.exit_code == 0 and bytes_of("b.spots") == expected
  })
}
