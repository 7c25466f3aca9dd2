// The `bustfinder` command. This is the only module that reads files or prints.
import cli
import io
import system { Disk, Stdin }
import unix { Terminal }
import ./busts { Ratio, Ruling, find_busts, rule_on_busts }
import ./callsign { Call }
import ./corrections { corrected, is_corrected }
import ./report { bust_summary, bust_table, ruling_table }
import ./spot { Spot }
import ./spot_file
import ./spot_text
import ./window { Window }

// Finds callsigns that were probably misheard, in a file of receiver spots.
data Options { command: Command }

type Command =
  | find(file: cli.FileOrDash, Find)         // print the suspected busts in a spot file
  | fix(file: cli.FileOrDash, Find, Output)  // write a spot file with its busts corrected
  | pack(lines: cli.FileOrDash, Output)      // make a spot file from lines of text
  | list(file: cli.FileOrDash)               // print a spot file as lines of text

data Find {
  hertz: u64 = 500,             // how far to look above and below a spot's frequency
  time: Duration = 10m,         // how far to look before and after it, such as 90s or 2h
  ratio: Ratio = 5,             // how many times as often the other call has to be heard
  known: List<cli.FileOrDash>,  // real calls, one to a line: never flagged, suggested first
}

// Spots are a whole number of seconds apart, so dropping a fraction changes nothing.
fn Find.window(self) -> Window { Window { hertz: @hertz, seconds: @time.seconds() } }

data Output {
  out: cli.File,  // the spot file to write
}

Options is cli.Cli { command as "COMMAND" }

Find is cli.Cli {
  hertz as "-f --hertz", time as "-t --time", ratio as "-r --ratio", known as "-k --known LIST"
}

Output is cli.Cli { out as "-o --out" }

// No command makes a spot file with no spots, since that could take the place of one that has some.
claim before spot_file.encode(spots) { spots.size > 0 }

// No command replaces a file unless it's empty or begins as a spot file does.
claim before io.save_or_print(out, _) { out is some(path) and is_known_replaceable(path) }
claim never uses files except [files.read, io.save_or_print]

// Whether the system has said that a save to this path would replace no file, or an empty one, or
// one that begins as a spot file does.
spec fn is_known_replaceable(path: Path) -> Bool {
  (any io.stat(asked) returned found {
    asked == path and if found is some(file) { file.kind != :file or file.size == 0 }
  })
    or (any io.File.read_exact(file, at, _) returned start {
      file.name == path.display() and at == 0 and start is some(bytes) and bytes == "SKIMSPT1".bytes
    })
    or (is_link_to_stream(path) returned true)
}

type Refusal =
  | bad_line(Int, spot_text.Problem)
  | no_spots
  | out_is_input
  | out_is_standard_stream
  | out_is_not_spots
  | bad_known_call(list_name: Text, line_number: Int)
  | no_known_calls(list_name: Text)
  | stdin_twice
  | stdin_for_two_lists

// Whether the system has said that this path doesn't lead to the input, however that arrives.
spec fn is_known_apart(path: Path, lines: cli.FileOrDash) -> Bool {
  if lines.path() is some(input) {
    io.is_same_file(input, path) returned false
  } else {
    Stdin.stat_file returned :stream
      or any Stdin.stat_file returned :ok(input) {
        any io.stat(asked) returned found {
          asked == path and if found is some(file) { not file.is_same_file(input) }
        }
      }
  }
}

// The input may be named, or redirected as in `pack - < FILE`. Where a pipe leads can't be told.
fn is_input(path: Path, lines: cli.FileOrDash) -> Bool {
  claim if succeeds and not result { is_known_apart(path, lines) }

  if lines.path() is some(input) { return io.is_same_file(input, path) }
  :ok(redirected) = Stdin.stat_file() else return false
  io.stat(path) is some(file) and file.is_same_file(redirected)
}

// Whether standard output or standard error goes to this file, pipe or device.
fn is_standard_stream(path: Path) -> Bool {
  // A save prints to these even on a machine that has no such files.
  if path.display() is "/dev/stdout" | "/dev/fd/1" | "/dev/stderr" { return true }
  if io.is_same_file(path, "/dev/stdout") or io.is_same_file(path, "/dev/stderr") { return true }

  // /dev/tty stands for the terminal, though it's a device of its own.
  (Terminal.is_terminal(:output) or Terminal.is_terminal(:error))
    and io.stat(path)?.kind == :char_device
    and io.real_path(path) == "/dev/tty"
}

// A save writes through such a link, as it does to /dev/stdout, and doesn't replace the file.
fn is_link_to_stream(path: Path) -> Bool {
  io.stat_no_follow(path)?.kind == :link
    and is_standard_stream(path)
    and Disk.save_target(path) is :same  // It isn't if the stream is only open for reading.
}

fn check_replaceable(path: Path) {
  claim if succeeds { is_known_replaceable(path) }

  file = io.stat(path) else return
  if file.kind != :file or file.size == 0 or is_link_to_stream(path) { return }
  start = io.open(path).read_exact(0, spot_file.magic.size) else fail Refusal.out_is_not_spots
  if start != spot_file.magic.bytes { fail Refusal.out_is_not_spots }
}

// Passes on each line that isn't blank or a comment, with its number in the file.
fn each_entry<E>(file: cli.FileOrDash, handle: fn(Int, [u8]) fails E) {
  var line_number = 0
  io.reader_or_stdin(file.path()).each_line(text => {
    // each_line stops at LF or CR LF, but a lone CR ends a line too.
    for line in text.split('\r') {
      line_number += 1
      if line.trim().is_empty() or line.trim().starts_with("#") { continue }
      handle(line_number, line)
    }
  })
}

fn save_spots(out: cli.File, spots: [Spot]) {
  claim before spot_file.encode(encoded) { encoded == spots }
  claim if succeeds { io.save_or_print returned _ }

  // The output may have been filled since the command began, as by `tee` in its pipeline.
  check_replaceable(out.path())
  io.save_or_print(out.path(), add => add(spot_file.encode(spots)))
}

fn pack(lines: cli.FileOrDash, out: cli.File) {
  // Nothing is written after a bad line, or over the input.
  claim before io.save_or_print(_, _) { spot_text.parse never failed }
  claim before io.save_or_print(path, _) {
    path == out.path() and is_known_apart(out.path(), lines)
  }

  claim never uses files except [files.read, io.save_or_print]

  // Unless it has read a spot, it writes nothing and fails.
  claim before io.save_or_print(_, _) { spot_text.parse returned _ }
  claim if succeeds { spot_text.parse returned _ }

  if is_input(out.path(), lines) { fail Refusal.out_is_input }
  check_replaceable(out.path())

  var spots = List<Spot>()
  each_entry(lines, (line_number, line) => {
    spot = spot_text.parse(line) catch problem { fail Refusal.bad_line(line_number, problem) }
    spots.push(spot)
  })

  // An earlier command in a pipe may have failed, and the output may be the file that it read.
  if spots.is_empty() { fail Refusal.no_spots }

  save_spots(out, spots)
}

fn read_spots(file: cli.FileOrDash) -> List<Spot> {
  claim if succeeds {
    any io.Reader.read_all(_) returned contents { spot_file.is_file_of(contents, result) }
  }

  spot_file.decode(io.reader_or_stdin(file.path()).read_all())
}

const spaces_and_tabs = ascii_set(" \t")

fn read_list(listed: cli.FileOrDash) -> Set<Call> {
  claim if succeeds { not result.is_empty() }

  var calls = Set<Call>()
  each_entry(listed, (line_number, line) => {
    call = Call.parse(line.trim_chars(spaces_and_tabs))
      else fail Refusal.bad_known_call(listed.text(), line_number)
    calls.add(call)
  })

  if calls.is_empty() { fail Refusal.no_known_calls(listed.text()) }
  calls
}

// Returns the calls that are on any of the operator's lists.
fn read_known(file: cli.FileOrDash, options: Find) -> Set<Call> {
  claim if succeeds { result.is_empty() == options.known.is_empty() }

  // Each list is read, and none of its calls is dropped.
  claim if succeeds {
    every listed in options.known {
      any read_list(asked) returned calls {
        identical(asked, listed) and every call in calls { result.has(call) }
      }
    }
  }

  dashes = options.known.count(listed => listed.path() is none)
  if dashes > 0 and file.path() is none { fail Refusal.stdin_twice }
  if dashes > 1 { fail Refusal.stdin_for_two_lists }

  var known = Set<Call>()
  for listed in options.known { known.add_all(read_list(listed)) }
  known
}

fn find(file: cli.FileOrDash, options: Find) {
  // All of the file's spots are searched, with the operator's settings, and every bust is printed.
  claim before find_busts(searched, within, times, spared) {
    (last read_spots(file) returned all and searched == all)
      and (last read_known(file, options) returned calls and identical(spared, calls))
      and within.hertz == options.hertz
      and within.seconds == options.time.seconds()
      and times == options.ratio
  }

  claim if succeeds {
    any find_busts(_, _, _, _) returned all { io.printed() == bust_table(all).bytes }
  }

  known = read_known(file, options)
  spots = read_spots(file)
  busts = find_busts(spots, options.window(), options.ratio, known)
  io.with_stdout(add => add(bust_table(busts)))
  io.print_error(bust_summary(busts.size, spots.size))
}

fn print_rulings(rulings: [Ruling]) {
  claim if succeeds { io.printed() == ruling_table(rulings).bytes }

  io.with_stdout(add => add(ruling_table(rulings)))
}

fn fix(file: cli.FileOrDash, options: Find, out: cli.File) {
  // It searches what `find` would, with the same settings.
  claim before rule_on_busts(searched, within, times, spared) {
    (last read_spots(file) returned all and searched == all)
      and (last read_known(file, options) returned calls and identical(spared, calls))
      and within.hertz == options.hertz
      and within.seconds == options.time.seconds()
      and times == options.ratio
  }

  // It writes just the output, which is none of its inputs.
  claim never uses files except [files.read, io.save_or_print]
  claim before io.save_or_print(path, _) {
    path == out.path()
      and is_known_apart(out.path(), file)
      and every listed in options.known { is_known_apart(out.path(), listed) }
  }

  // It saves the spots with the rulings carried out, and only then prints those same rulings.
  claim rule_on_busts.calls.size <= 1
  claim never uses io.save_or_print except [save_spots]
  claim before save_spots(_, after) {
    last rule_on_busts(searched, _, _, _) returned all and is_corrected(after, searched, all)
  }

  claim before print_rulings(shown) {
    (save_spots returned _) and (last rule_on_busts returned all and shown == all)
  }

  claim if succeeds { print_rulings returned _ }

  if is_input(out.path(), file) { fail Refusal.out_is_input }
  for at, listed in options.known {
    invariant every done in 0..at { is_known_apart(out.path(), options.known[done]) }

    if is_input(out.path(), listed) { fail Refusal.out_is_input }
  }

  // The table or the summary would be mixed in with the spots, which only a dry run can afford.
  if is_standard_stream(out.path()) and not io.is_same_file(out.path(), "/dev/null") {
    fail Refusal.out_is_standard_stream
  }

  check_replaceable(out.path())
  known = read_known(file, options)
  spots = read_spots(file)
  if spots.is_empty() { fail Refusal.no_spots }

  rulings = rule_on_busts(spots, options.window(), options.ratio, known)
  save_spots(out, corrected(spots, rulings))
  print_rulings(rulings)
  fixed_count = rulings.count(ruling => ruling.action is :fixed)
  io.print_error("fixed {fixed_count.with_commas()} of {bust_summary(rulings.size, spots.size)}")
}

spec fn listing(spots: [Spot]) -> [u8] { spots.flat_map(spot => "{spot_text.line(spot)}\n".bytes) }

// This is apart from `list` because the proof of its loop needs the spots as a parameter.
fn print_spots(spots: [Spot]) {
  claim if succeeds { io.printed() == listing(spots) }

  io.with_stdout(add => for spot in spots { add("{spot_text.line(spot)}\n") })
}

fn list(file: cli.FileOrDash) {
  // Each record gets its own line, in the file's order, even if it's the same as another.
  claim if succeeds {
    last read_spots(file) returned all and io.printed() == listing(all)
  }

  print_spots(read_spots(file))
}

fn run(command: Command) {
  match command {
    :find(file, options) => find(file, options)
    :fix(file, options, output) => fix(file, options, output.out)
    :pack(lines, output) => pack(lines, output.out)
    :list(file) => list(file)
  }
}

fn complain(exit_code: u8, message: Str) -> u8 {
  io.report(exit_code, "bustfinder: {system.unquoted_line(message)}")
}

fn main() -> u8 {
  options = cli.read<Options>("bustfinder") catch e { return cli.report(e) }
  run(options.command) catch failure {
    return match failure {
      spot_file.Damaged(damage) => complain(1, "can't use this file: {damage}")
      Refusal(:bad_line(number, problem)) => complain(1, "line {number}: {problem.message}")
      Refusal(:no_spots) => complain(1, "the input has no spots")
      Refusal(:out_is_input) => complain(2, "--out would overwrite the input")
      Refusal(:out_is_standard_stream) =>
        complain(2, "--out can't be standard output or standard error")
      Refusal(:out_is_not_spots) =>
        complain(2, "--out would overwrite something that isn't a spot file")
      Refusal(:bad_known_call(name, number)) =>
        complain(1, "--known {name}: line {number}: {spot_text.Problem.bad_call.message}")
      Refusal(:no_known_calls(name)) => complain(1, "--known {name}: the list has no calls")
      Refusal(:stdin_twice) => complain(2, "the spot file and --known can't both be standard input")
      Refusal(:stdin_for_two_lists) => complain(2, "only one --known list can be standard input")
      io.Error(e) => complain(2, "{e}")
    }
  }

  0
}
