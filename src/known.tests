// Tests of --known: how the lists are read, and what they change in find and fix.
import server/scenarios { CommandResult, run_command, write_file }
import ./logs { LineEnd, four_band_log, known_list, mixed_log, three_lists }
import ./machine { bytes_of, expect_nothing_saved, refusal, with_log }
import ./spot_text

// Reading a list

fn bad_known_call(line_number: Int) -> CommandResult {
  refusal(
    1,
    "--known -: line {line_number}: expected a call of 1 to 16 letters, digits and slashes",
  )
}

test "every known call is read and every line is counted, however the lines end" with scenarios {
  end = each(LineEnd.all).characters
  calls = "# real\nk1axd\n \t\n\n\tDL5X \n #K1ABD\nK1AXD".replace("\n", end)
  with_log(mixed_log, () => {
    expect run_command("find log.spots -r 2 -k -", input: calls).stdout.lines()[1..]
      == List.filled(2, "2026-11-28T14:00:05Z  14025200       4  K1ABD      2  K1ABC       4")
    expect run_command("find log.spots -k -", input: "{calls}{end}?") == bad_known_call(8)
  })
}

test "a line that isn't one valid call refuses the run" with scenarios {
  line = each("K1ABC K1ABD", "K1ABC # Bob", "K1-ABC", "VP2E/W1ABCDEF/QRP", "K1ABC\0", "K1ÄBC")
  with_log(mixed_log, () => {
    expect run_command("find log.spots -r 2 -k -", input: "# real stations\nW9XYZ\n{line}\nK1ABC\n")
      == bad_known_call(3)
  })
}

test "a list that has no calls, is missing or shares standard input is refused" with scenarios {
  with_log(mixed_log, () => {
    for calls in ["", "# real stations\r\n \t\n\n#K1ABC"] {
      expect run_command("find log.spots -k -", input: calls)
        == refusal(1, "--known -: the list has no calls")
    }

    expect run_command("find log.spots -k nothing")
      == refusal(2, "\"nothing\": no such file or folder")
    expect run_command("find - -k -", input: bytes_of("log.spots"))
      == refusal(2, "the spot file and --known can't both be standard input")
  })
}

test "fix writes nothing if it can't use the list of known calls" with scenarios {
  with_log(mixed_log, () => {
    expect_nothing_saved(
      "fix log.spots -r 2 --known -",
      bad_known_call(3),
      "# real stations\nW9XYZ\nK1ABC K1ABD\n",
    )
    expect_nothing_saved(
      "fix log.spots -k -",
      refusal(1, "--known -: the list has no calls"),
      "# none\n",
    )
    expect_nothing_saved(
      "fix log.spots -k nothing",
      refusal(2, "\"nothing\": no such file or folder"),
    )
    expect_nothing_saved(
      "fix - -k -",
      refusal(2, "the spot file and --known can't both be standard input"),
      bytes_of("log.spots"),
    )
  })
}

// Several lists

test "a second list doesn't drop the first" with scenarios {
  stdout = """
    TIME                     HERTZ  SIGNAL  CALL   HEARD  LIKELY  HEARD
    2026-11-28T14:00:20Z  21030000       3  DL5XA      1  DL5XB       2
    2026-11-28T14:00:21Z  21030400       7  DL5XB      2  DL5XC       4
    2026-11-28T14:00:22Z  21030400       8  DL5XB      2  DL5XC       4
    2026-11-28T14:00:30Z  28020000       5  OK1RA      1  OK1RB       2

    """
  with_log(four_band_log, three_lists(), () => {
    expect run_command("find log.spots -r 2 -k - --known mine", input: "W9XY\nOK1RB\n")
      == CommandResult { stdout, stderr: "4 suspected busts in 20 spots\n" }
  })
}

test "each list is checked, and the one at fault is named" with scenarios {
  (faulty, expected) = each(
    ("club", refusal(1, "--known club: the list has no calls")),
    ("log.txt", refusal(1, "--known log.txt: line 1: {spot_text.Problem.bad_call.message}")),
    ("nothing", refusal(2, "\"nothing\": no such file or folder")),
  )
  lists = each("-k {faulty} -k master", "-k master -k {faulty}")
  with_log(four_band_log, three_lists(), () => {
    expect run_command("find log.spots -r 2 {lists}") == expected
    expect_nothing_saved("fix log.spots -r 2 {lists}", expected)
  })
}

test "only one input can be standard input, which is checked before any list" with scenarios {
  (inputs, message) = each(
    ("log.spots -k - -k -", "only one --known list can be standard input"),
    ("log.spots -k club -k - -k mine -k -", "only one --known list can be standard input"),
    ("- -k club -k - -k mine", "the spot file and --known can't both be standard input"),
  )
  with_log(four_band_log, three_lists(), () => {
    expect run_command("find {inputs}", input: "K1ABD\n") == refusal(2, message)
    expect_nothing_saved("fix {inputs}", refusal(2, message), "K1ABD\n")
  })
}

// These are the calls that are flagged in `four_band_log`.
table ListedCall | call: Str {
  k1abd          | "K1ABD"
  w9xy           | "W9XY"
  dl5xa          | "DL5XA"
  dl5xb          | "DL5XB"
  ok1ra          | "OK1RA"
  ok1rb          | "OK1RB"
}

type FewCalls = List<ListedCall> where 1 <= it.size <= 3
type FewLists = List<FewCalls> where 1 <= it.size <= 4

// The list at this position, if there is one, comes on standard input.
type ListNumber = Int where 0 <= it < 4

test "a call on any list is spared, just as if the lists were joined" (
  lists: FewLists,
  piped: ListNumber,
) with scenarios {
  with_log(four_band_log, () => {
    var options = "", joined = "", input = ""
    for at, calls in lists {
      text = calls.map(listed => "{listed.call}\n").join("")
      write_file("list{at}", text)
      joined.add(text)
      if at == piped { input.add(text) }
      options.add(if at == piped { " --known -" } else { " -k list{at}" })
    }

    write_file("joined", joined)
    expect run_command("find log.spots -r 2 {options}", input)
      == run_command("find log.spots -r 2 -k joined")
    expect run_command("fix log.spots -r 2 {options} -o b.spots", input)
      == run_command("fix log.spots -r 2 -k joined -o c.spots")
    expect bytes_of("b.spots") == bytes_of("c.spots")

    after = run_command("list b.spots").stdout
    for call in joined.lines() {
      expect four_band_log.lines()
        .all(line => after.contains(line) or not line.contains(" {call} "))
    }
  })
}

// Sparing a known call

test "find spares the known calls, and still flags the other spots" with scenarios {
  stdout = """
    TIME                     HERTZ  SIGNAL  CALL   HEARD  LIKELY  HEARD
    2026-11-28T14:01:44Z  14025100     6.5  K1AXD      1  K1ABD       2
    2026-11-28T14:03:02Z  21030100       3  DL5X       1  DL5XY       2

    """
  expected = CommandResult { stdout, stderr: "2 suspected busts in 13 spots\n" }
  with_log(mixed_log, [("known.txt", known_list)], () => {
    expect run_command("find log.spots -r 2 -k known.txt") == expected
    expect run_command("find log.spots -r 2 --known -", input: known_list) == expected
    expect run_command("find - -r 2 -k known.txt", input: bytes_of("log.spots")) == expected
  })
}

test "fix spares a known call, and trusts it as a suggestion" with scenarios {
  stdout = """
    TIME                     HERTZ  SIGNAL  CALL   HEARD  LIKELY  HEARD  ACTION
    2026-11-28T14:01:44Z  14025100     6.5  K1AXD      1  K1ABD       2  fixed
    2026-11-28T14:03:02Z  21030100       3  DL5X       1  DL5XY       2  tie

    """
  calls = each("known.txt", "-")
  with_log(mixed_log, [("known.txt", known_list)], () => {
    write_file("b.spots", "SKIMSPT1 and an older file")
    expect run_command("fix log.spots -r 2 --known {calls} -o b.spots", input: known_list)
      == CommandResult { stdout, stderr: "fixed 1 of 2 suspected busts in 13 spots\n" }
    expect run_command("list b.spots").stdout == mixed_log.replace("K1AXD", "K1ABD")
  })
}

// Suggesting a known call

// At a ratio of 2, K1ABD and DL5X can each be read two ways. W9XYA is just outside W9XY's window.
const contested_log = """
  2026-11-28T14:00:02Z 14025100 K1ABC 24 -0.3
  2026-11-28T14:00:03Z 14025300 K1ABE 11 2
  2026-11-28T14:00:05Z 14025200 K1ABD 4 -8
  2026-11-28T14:00:07Z 14025300 K1ABE 9 0
  2026-11-28T14:00:09Z 14025100 K1ABC 15 0
  2026-11-28T14:00:12Z 14025300 K1ABE 10.5 2
  2026-11-28T14:03:00Z 21030000 DL5XZ 17 0
  2026-11-28T14:03:01Z 21030300 DL5XY 20 0
  2026-11-28T14:03:02Z 21030100 DL5X 3 0
  2026-11-28T14:03:04Z 21030000 DL5XZ 12 -8
  2026-11-28T14:03:05Z 21030300 DL5XY 19 0
  2026-11-28T14:05:00Z 7011000 W9XYZ 27 1.5
  2026-11-28T14:05:01Z 7011000 W9XY 6.5 3
  2026-11-28T14:05:02Z 7011100 W9XYZ 21 0
  2026-11-28T14:05:03Z 7011501 W9XYA 30 0
  2026-11-28T14:05:04Z 7011501 W9XYA 28 0

  """

const contested_list = "K1ABC\nDL5XZ\nW9XYA\n"

test "find suggests a known call ahead of one that was heard as often or more" with scenarios {
  stdout = """
    TIME                     HERTZ  SIGNAL  CALL   HEARD  LIKELY  HEARD
    2026-11-28T14:00:05Z  14025200       4  K1ABD      1  K1ABC       2
    2026-11-28T14:03:02Z  21030100       3  DL5X       1  DL5XZ       2
    2026-11-28T14:05:01Z   7011000     6.5  W9XY       1  W9XYZ       2

    """
  with_log(contested_log, [("known.txt", contested_list)], () => {
    expect run_command("find log.spots -r 2 -k known.txt")
      == CommandResult { stdout, stderr: "3 suspected busts in 16 spots\n" }
  })
}

test "fix writes the known call, which an unknown one can't tie with" with scenarios {
  stdout = """
    TIME                     HERTZ  SIGNAL  CALL   HEARD  LIKELY  HEARD  ACTION
    2026-11-28T14:00:05Z  14025200       4  K1ABD      1  K1ABC       2  fixed
    2026-11-28T14:03:02Z  21030100       3  DL5X       1  DL5XZ       2  fixed
    2026-11-28T14:05:01Z   7011000     6.5  W9XY       1  W9XYZ       2  fixed

    """
  with_log(contested_log, [("known.txt", contested_list)], () => {
    expect run_command("fix log.spots -r 2 -k known.txt -o b.spots")
      == CommandResult { stdout, stderr: "fixed 3 of 3 suspected busts in 16 spots\n" }
    expect run_command("list b.spots").stdout
      == contested_log
        .replace("K1ABD ", "K1ABC ")
        .replace("DL5X ", "DL5XZ ")
        .replace("W9XY ", "W9XYZ ")
  })
}

test "if both readings are known, or there's no list, the counts decide" with scenarios {
  stdout = """
    TIME                     HERTZ  SIGNAL  CALL   HEARD  LIKELY  HEARD  ACTION
    2026-11-28T14:00:05Z  14025200       4  K1ABD      1  K1ABE       3  fixed
    2026-11-28T14:03:02Z  21030100       3  DL5X       1  DL5XY       2  tie
    2026-11-28T14:05:01Z   7011000     6.5  W9XY       1  W9XYZ       2  fixed

    """
  options = each("-k -", "")
  with_log(contested_log, () => {
    expect run_command(
      "fix log.spots -r 2 {options} -o b.spots",
      input: "K1ABC\nK1ABE\nDL5XY\nDL5XZ\n",
    ) == CommandResult { stdout, stderr: "fixed 2 of 3 suspected busts in 16 spots\n" }
  })
}

test "fix doesn't write a known call that falls short of the ratio" with scenarios {
  stdout = """
    TIME                     HERTZ  SIGNAL  CALL   HEARD  LIKELY  HEARD  ACTION
    2026-11-28T14:00:05Z  14025200       4  K1ABD      1  K1ABE       3  fixed

    """
  with_log(contested_log, [("known.txt", contested_list)], () => {
    expect run_command("fix log.spots -r 2.01 -k known.txt -o b.spots")
      == CommandResult { stdout, stderr: "fixed 1 of 1 suspected bust in 16 spots\n" }
    expect run_command("list b.spots").stdout == contested_log.replace("K1ABD", "K1ABE")
  })
}
