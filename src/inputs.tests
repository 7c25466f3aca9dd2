// Tests of reading text and spot files. Those of lists are in known.tests.
import server/scenarios { CommandResult, run_command, write_file }
import ./logs { LineEnd, contest, mixed_log, short_log }
import ./machine { bytes_of, expect_nothing_saved, refusal, with_log }

// Text for pack

test "pack reads standard input, and skips comments and blank lines" with scenarios {
  with_log(short_log, () => {
    expect run_command("pack - -o other", input: "# 20 metres\n \n{short_log}") == CommandResult {}
    expect run_command("list other").stdout == short_log
  })
}

test "a comment that ends in a lone CR doesn't hide the spots after it" with scenarios {
  with_log(short_log, () => {
    log = "# 20 metres\n{short_log}".replace("\n", "\r")
    expect run_command("pack - -o other", input: log) == CommandResult {}
    expect run_command("list other").stdout == short_log
  })
}

type LineKind = spot | comment | commented_spot | blank | empty

test "every spot is packed and every line is counted, however the lines end" (
  layout: List<(LineKind, LineEnd)>,
) with scenarios {
  var log = "", listed = "", line_count = 0
  for at, (kind, end) in layout {
    spot = "2026-11-28T14:00:00Z {7_000_000 + at} K1ABC 20 0"
    line = match kind {
      :spot => spot
      :comment => " # 40 metres"
      :commented_spot => "#{spot}"
      :blank => " \t"
      :empty => ""
    }

    // An LF straight after a CR is part of the same line end.
    if not (log.ends_with("\r") and kind is :empty and end is :lf) { line_count += 1 }
    log.add("{line}{end.characters}")
    if kind is :spot { listed.add("{spot}\n") }
  }

  with_log(short_log, () => {
    for text in [log[..], log.trim_end()] {
      if listed.is_empty() {
        write_file("quiet.txt", text)
        for input in ["quiet.txt", "-"] {
          expect_nothing_saved("pack {input}", refusal(1, "the input has no spots"), text)
        }
      } else {
        expect run_command("pack - -o other", input: text) == CommandResult {}
        expect run_command("list other") == CommandResult { stdout: listed }
      }
    }

    expect run_command("pack - -o other", input: "{log}2026-11-28T14:00:05Z 7.1 K1A 4 0")
      == refusal(1, "line {line_count + 1}: expected a frequency in whole hertz")
  })
}

test "a bad line is named, and the old file is kept" with scenarios {
  with_log(short_log, () => {
    expect run_command(
      "pack - -o log.spots",
      input: "{short_log}\n2026-11-28T14:00:05Z 7.1 K1A 4 0",
    ) == refusal(1, "line 4: expected a frequency in whole hertz")
    expect run_command("list log.spots").stdout == short_log
  })
}

test "text with no spots is refused, and the old file is kept" with scenarios {
  log = each("", "# 20 metres\r\n \t\n\n#2026-11-28T14:00:02Z 14025100 K1ABC 24 -0.3\n")
  with_log(short_log, () => {
    expect run_command("pack - -o log.spots", input: log) == refusal(1, "the input has no spots")
    expect run_command("list log.spots") == CommandResult { stdout: short_log }
  })
}

test "text with no spots makes no file" with scenarios {
  with_log(short_log, () => {
    write_file("quiet.txt", "# nothing heard\n")
    expect run_command("pack quiet.txt -o new.spots") == refusal(1, "the input has no spots")
    expect run_command("list new.spots") == refusal(2, "\"new.spots\": no such file or folder")
  })
}

// Spot files

test "a spot file with a count of zero still opens" with scenarios {
  file = "SKIMSPT1\0\0\0\0\0\0\0\0"
  with_log(short_log, () => {
    expect run_command("list -", input: file) == CommandResult {}
    expect run_command("find -", input: file)
      == CommandResult { stderr: "0 suspected busts in 0 spots\n" }
  })
}

test "another program's NaNs and infinities are shown, and change no bust" with scenarios {
  stdout = """
    TIME                     HERTZ  SIGNAL  CALL    HEARD  LIKELY  HEARD
    2026-11-28T14:00:05Z  14025200     NaN  K1ABD       1  K1ABC       6
    2026-11-28T14:01:44Z  14025100     NaN  EK1ABC      1  K1ABC       6

    """
  with_log(contest, () => {
    var file = bytes_of("log.spots")
    for record in 16..file.size by 32 {
      file.store_le16(record + 28, 0x7e01)
      file.store_le16(record + 30, 0x7c00)
    }

    expect run_command("find -", input: file)
      == CommandResult { stdout, stderr: "2 suspected busts in 12 spots\n" }
    expect run_command("list -", input: file).stdout.lines()[0]
      == "2026-11-28T14:00:02Z 14025100 K1ABC NaN Infinity"
  })
}

test "a file that's missing, damaged or of another kind is refused" with scenarios {
  with_log(short_log, () => {
    write_file("short", "SKIMSPT1\u{2}\0\0\0\0\0\0\0K1ABC")
    expect run_command("list nothing") == refusal(2, "\"nothing\": no such file or folder")
    expect run_command("list log.txt") == refusal(1, "can't use this file: it isn't a spot file")
    expect run_command("list short") == refusal(
      1,
      "can't use this file: its header counts 2 spots of 32 bytes, but 5 bytes follow",
    )
  })
}

test "a file with fewer whole records than its header counts is refused" with scenarios {
  file = "SKIMSPT1\u{2}\0\0\0\0\0\0\0" + "K1ABC".pad_end(32, '\0')
  with_log(short_log, () => {
    expect run_command("find -", input: file) == refusal(
      1,
      "can't use this file: its header counts 2 spots of 32 bytes, but 32 bytes follow",
    )
  })
}

test "a file that's cut between records, or ends in a bad one, prints no spots" with scenarios {
  command = each("find", "list")
  with_log(contest, () => {
    var file = bytes_of("log.spots")
    last_record = file.size - 32
    expect run_command("{command} -", input: file[..last_record]) == refusal(
      1,
      "can't use this file: its header counts 12 spots of 32 bytes, but 352 bytes follow",
    )

    file[last_record] = '?'
    expect run_command("{command} -", input: file)
      == refusal(1, "can't use this file: spot 12 doesn't have a valid callsign")
  })
}

test "fix writes nothing if its spot file is damaged, empty or missing" with scenarios {
  with_log(mixed_log, () => {
    var file = bytes_of("log.spots")
    file[file.size - 32] = '?'
    expect_nothing_saved(
      "fix - -r 2",
      refusal(1, "can't use this file: spot 13 doesn't have a valid callsign"),
      file,
    )
    expect_nothing_saved("fix -", refusal(1, "the input has no spots"), "SKIMSPT1\0\0\0\0\0\0\0\0")
    expect_nothing_saved("fix nothing", refusal(2, "\"nothing\": no such file or folder"))
  })
}
