// Tests of when pack and fix refuse an output, and of saving it. test/run.sh tries links and pipes.
import server/scenarios {
  CommandResult, check_all_or_nothing, read_file, read_file_bytes, run_command, write_file,
}
import ./logs { four_band_log, known_list, mixed_log, short_log, three_lists }
import ./machine { bytes_of, refusal, with_log }

// An output that's an input

test "pack doesn't overwrite its input" with scenarios {
  with_log(short_log, () => {
    expect run_command("pack log.txt -o ./log.txt") == refusal(2, "--out would overwrite the input")
    expect read_file("log.txt") == short_log
  })
}

test "an output that is the input is refused as that, even if it has no spots" with scenarios {
  with_log(short_log, () => {
    write_file("quiet.txt", "# nothing heard\n")
    expect run_command("pack quiet.txt -o quiet.txt")
      == refusal(2, "--out would overwrite the input")
  })
}

test "fix doesn't overwrite either of its inputs" with scenarios {
  out = each("log.spots", "./log.spots", "known.txt", "./known.txt")
  with_log(mixed_log, [("known.txt", known_list)], () => {
    expect run_command("fix log.spots -r 2 -k known.txt -o {out}")
      == refusal(2, "--out would overwrite the input")
    expect run_command("list log.spots").stdout == mixed_log
      and read_file("known.txt") == known_list
  })
}

test "fix doesn't overwrite any of its lists" with scenarios {
  out = each("mine", "master")
  with_log(four_band_log, three_lists(), () => {
    before = bytes_of(out)
    expect run_command("fix log.spots -k mine -k master -o {out}")
      == refusal(2, "--out would overwrite the input")
    expect bytes_of(out) == before
  })
}

// An output that fix prints to

test "fix refuses to write its spots where its table or its summary goes" with scenarios {
  out = each("/dev/stdout", "/dev/stderr")
  with_log(four_band_log, () => {
    expect run_command("fix log.spots -r 2 -o {out}")
      == refusal(2, "--out can't be standard output or standard error")
  })
}

// An output that holds something else

fn not_a_spot_file() -> CommandResult {
  refusal(2, "--out would overwrite something that isn't a spot file")
}

test "text that arrives by a pipe isn't overwritten" with scenarios {
  (command, path) = each(("pack -", "log.txt"), ("pack -", "mine"), ("fix log.spots -k -", "mine"))
  with_log(four_band_log, three_lists(), () => {
    before = bytes_of(path)
    expect run_command("{command} -o {path}", input: before) == not_a_spot_file()
    expect bytes_of(path) == before
  })
}

test "an output that holds text is refused before any input is read" with scenarios {
  command = each("pack nothing", "pack club", "fix nothing", "fix log.txt", "fix log.spots -k club")
  with_log(four_band_log, three_lists(), () => {
    expect run_command("{command} -o mine") == not_a_spot_file()
  })
}

type MagicBytes = Int where 0 <= it <= 8

test "a file is replaced just if it's empty or begins as a spot file does" (
  shared_bytes: MagicBytes,
  rest: List<u8>,
) with scenarios {
  with_log(short_log, () => {
    for contents in [
      copy "SKIMSPT1".bytes[..shared_bytes],
      concat(["SKIMSPT1"[..shared_bytes], rest]),
    ] {
      for command in ["pack log.txt", "fix log.spots"] {
        write_file("out", contents)
        run = run_command("{command} -o out")
        if contents.is_empty() or contents.starts_with("SKIMSPT1") {
          expect run.exit_code == 0 and bytes_of("out") == bytes_of("log.spots")
        } else {
          expect run == not_a_spot_file() and bytes_of("out") == contents
        }
      }
    }
  })
}

// A save that fails

test "fix prints no table for a bad option, or an output that it can't write" with scenarios {
  (options, culprit) = each(
    ("", "--out"),
    ("-o -", "--out"),
    ("-o b.spots -r 1", "--ratio"),
    ("-o nowhere/b.spots", "nowhere"),
  )
  with_log(mixed_log, () => {
    run = run_command("fix log.spots -r 2 {options}")
    expect run.exit_code == 2 and run.stdout == "" and run.stderr.contains(culprit)
    expect read_file_bytes("b.spots") is none
  })
}

test "whatever fails, pack leaves the old file or the new one" with scenarios {
  with_log(short_log, () => {
    write_file("more.txt", short_log + short_log)
    check_all_or_nothing("pack more.txt -o log.spots", reads: ["list log.spots"])
  })
}

test "whatever fails, fix leaves the old file or the new one" with scenarios {
  with_log(mixed_log, [("known.txt", known_list)], () => {
    check_all_or_nothing("fix log.spots -r 2 -k known.txt -o older.spots", reads: [
      "list older.spots",
    ])
  })
}
