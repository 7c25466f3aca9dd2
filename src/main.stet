// The `bustfinder` command line, and its four commands.
import cli
import io
import system
import ./busts { Ratio, Ruling, find_busts, rule_on_busts }
import ./callsign { Call }
import ./corrections { corrected, is_corrected }
import ./output { save_spots, was_seen_replaceable, was_seen_to_differ }
import ./report { bust_summary, bust_table, ruling_table }
import ./spot { Spot }
import ./spot_file
import ./spot_text
import ./window { Window }

// Finds callsigns that were probably misheard, in a file of receiver spots.
data Options { command: Command }

type Command =
  | find(file: cli.FileOrDash, Find)         // print the suspected busts in a spot file
  | fix(file: cli.FileOrDash, Find, Output)  // write a spot file with its busts corrected
  | pack(lines: cli.FileOrDash, Output)      // make a spot file from lines of text
  | list(file: cli.FileOrDash)               // print a spot file as lines of text

data Find {
  hertz: u64 = 500,             // how far to look above and below a spot's frequency
  time: Duration = 10m,         // how far to look before and after it, such as 90s or 2h
  ratio: Ratio = 5,             // how many times as often the other call has to be heard
  known: List<cli.FileOrDash>,  // real calls, one to a line: never flagged, suggested first
}

// Spots are a whole number of seconds apart, so dropping a fraction changes nothing.
fn Find.window(self) -> Window { Window { hertz: @hertz, seconds: @time.seconds() } }

data Output {
  out: cli.File,  // the spot file to write
}

Options is cli.Cli { command as "COMMAND" }

Find is cli.Cli {
  hertz as "-f --hertz", time as "-t --time", ratio as "-r --ratio", known as "-k --known LIST"
}

Output is cli.Cli { out as "-o --out" }

// No command makes a spot file with no spots, since that could take the place of one that has some.
claim before spot_file.encode(spots) { spots.size > 0 }

// No command replaces a file unless it's empty or begins as a spot file does.
claim before io.save_or_print(out, _) { out is some(path) and was_seen_replaceable(path) }

// No command changes a file in any other way.
claim never uses files except [files.read, io.save_or_print]

type Refusal =
  | bad_line(Int, spot_text.Problem)
  | no_spots
  | bad_known_call(list_name: Text, line_number: Int)
  | no_known_calls(list_name: Text)
  | stdin_twice
  | stdin_for_two_lists

// Passes on each line that isn't blank or a comment, with its number in the file.
fn each_entry<E>(file: cli.FileOrDash, handle: fn(Int, [u8]) fails E) {
  var line_number = 0
  io.reader_or_stdin(file.path()).each_line(text => {
    // each_line stops at LF or CR LF, but a lone CR ends a line too.
    for line in text.split('\r') {
      line_number += 1
      if line.trim().is_empty() or line.trim().starts_with("#") { continue }
      handle(line_number, line)
    }
  })
}

fn pack(lines: cli.FileOrDash, out: cli.File) {
  // Nothing is written after a bad line, or over the input.
  claim before io.save_or_print(_, _) { spot_text.parse never failed }
  claim before io.save_or_print(path, _) {
    path == out.path() and was_seen_to_differ(out.path(), lines)
  }

  // Unless it has read a spot, it writes nothing and fails.
  claim before io.save_or_print(_, _) { spot_text.parse returned _ }
  claim if succeeds { spot_text.parse returned _ }

  output.check(out.path(), [lines], will_print: false)

  var spots = List<Spot>()
  each_entry(lines, (line_number, line) => {
    spot = spot_text.parse(line) catch problem { fail Refusal.bad_line(line_number, problem) }
    spots.push(spot)
  })

  // An earlier command in a pipe may have failed, and the output may be the file that it read.
  if spots.is_empty() { fail Refusal.no_spots }

  save_spots(out.path(), spots)
}

fn read_spots(file: cli.FileOrDash) -> List<Spot> {
  claim if succeeds {
    any io.Reader.read_all(_) returned contents { spot_file.is_file_of(contents, result) }
  }

  spot_file.decode(io.reader_or_stdin(file.path()).read_all())
}

const spaces_and_tabs = ascii_set(" \t")

fn read_list(listed: cli.FileOrDash) -> Set<Call> {
  claim if succeeds { not result.is_empty() }

  var calls = Set<Call>()
  each_entry(listed, (line_number, line) => {
    call = Call.parse(line.trim_chars(spaces_and_tabs))
      else fail Refusal.bad_known_call(listed.text(), line_number)
    calls.add(call)
  })

  if calls.is_empty() { fail Refusal.no_known_calls(listed.text()) }
  calls
}

// Returns the calls that are on any of the operator's lists.
fn read_known(file: cli.FileOrDash, options: Find) -> Set<Call> {
  claim if succeeds { result.is_empty() == options.known.is_empty() }

  // Each list is read, and none of its calls is dropped.
  claim if succeeds {
    every listed in options.known {
      any read_list(asked) returned calls {
        identical(asked, listed) and every call in calls { result.has(call) }
      }
    }
  }

  dashes = options.known.count(listed => listed.path() is none)
  if dashes > 0 and file.path() is none { fail Refusal.stdin_twice }
  if dashes > 1 { fail Refusal.stdin_for_two_lists }

  var known = Set<Call>()
  for listed in options.known { known.add_all(read_list(listed)) }
  known
}

fn find(file: cli.FileOrDash, options: Find) {
  // All of the file's spots are searched, with the operator's settings, and every bust is printed.
  claim before find_busts(searched, within, times, spared) {
    (last read_spots(file) returned all and searched == all)
      and (last read_known(file, options) returned calls and identical(spared, calls))
      and within.hertz == options.hertz
      and within.seconds == options.time.seconds()
      and times == options.ratio
  }

  claim if succeeds {
    any find_busts(_, _, _, _) returned all { io.printed() == bust_table(all).bytes }
  }

  known = read_known(file, options)
  spots = read_spots(file)
  busts = find_busts(spots, options.window(), options.ratio, known)
  io.with_stdout(add => add(bust_table(busts)))
  io.print_error(bust_summary(busts.size, spots.size))
}

fn print_rulings(rulings: [Ruling]) {
  claim if succeeds { io.printed() == ruling_table(rulings).bytes }

  io.with_stdout(add => add(ruling_table(rulings)))
}

fn fix(file: cli.FileOrDash, options: Find, out: cli.File) {
  // It searches what `find` would, with the same settings.
  claim before rule_on_busts(searched, within, times, spared) {
    (last read_spots(file) returned all and searched == all)
      and (last read_known(file, options) returned calls and identical(spared, calls))
      and within.hertz == options.hertz
      and within.seconds == options.time.seconds()
      and times == options.ratio
  }

  // It writes just the output, which is none of its inputs.
  claim before io.save_or_print(path, _) {
    path == out.path()
      and was_seen_to_differ(out.path(), file)
      and every listed in options.known { was_seen_to_differ(out.path(), listed) }
  }

  // It saves the spots with the rulings carried out, and only then prints those same rulings.
  claim rule_on_busts.calls.size <= 1
  claim never uses io.save_or_print except [save_spots]
  claim before save_spots(_, after) {
    last rule_on_busts(searched, _, _, _) returned all and is_corrected(after, searched, all)
  }

  claim before print_rulings(shown) {
    (save_spots returned _) and (last rule_on_busts returned all and shown == all)
  }

  claim if succeeds { print_rulings returned _ }

  output.check(out.path(), [file] + options.known, will_print: true)
  known = read_known(file, options)
  spots = read_spots(file)
  if spots.is_empty() { fail Refusal.no_spots }

  rulings = rule_on_busts(spots, options.window(), options.ratio, known)
  save_spots(out.path(), corrected(spots, rulings))
  print_rulings(rulings)
  fixed_count = rulings.count(ruling => ruling.action is :fixed)
  io.print_error("fixed {fixed_count.with_commas()} of {bust_summary(rulings.size, spots.size)}")
}

spec fn listing(spots: [Spot]) -> [u8] { spots.flat_map(spot => "{spot_text.line(spot)}\n".bytes) }

// This is apart from `list` because the proof of its loop needs the spots as a parameter.
fn print_spots(spots: [Spot]) {
  claim if succeeds { io.printed() == listing(spots) }

  io.with_stdout(add => for spot in spots { add("{spot_text.line(spot)}\n") })
}

fn list(file: cli.FileOrDash) {
  // Each record gets its own line, in the file's order, even if it's the same as another.
  claim if succeeds {
    last read_spots(file) returned all and io.printed() == listing(all)
  }

  print_spots(read_spots(file))
}

fn run(command: Command) {
  match command {
    :find(file, options) => find(file, options)
    :fix(file, options, Output { out }) => fix(file, options, out)
    :pack(lines, Output { out }) => pack(lines, out)
    :list(file) => list(file)
  }
}

fn complain(exit_code: u8, message: Str) -> u8 {
  io.report(exit_code, "bustfinder: {system.unquoted_line(message)}")
}

fn main() -> u8 {
  options = cli.read<Options>("bustfinder") catch e { return cli.report(e) }
  run(options.command) catch failure {
    return match failure {
      spot_file.Damaged(damage) => complain(1, "can't use this file: {damage}")
      Refusal(:bad_line(number, problem)) => complain(1, "line {number}: {problem.message}")
      Refusal(:no_spots) => complain(1, "the input has no spots")
      Refusal(:bad_known_call(name, number)) =>
        complain(1, "--known {name}: line {number}: {spot_text.Problem.bad_call.message}")
      Refusal(:no_known_calls(name)) => complain(1, "--known {name}: the list has no calls")
      Refusal(:stdin_twice) => complain(2, "the spot file and --known can't both be standard input")
      Refusal(:stdin_for_two_lists) => complain(2, "only one --known list can be standard input")
      output.Refusal(refusal) => complain(2, refusal.message)
      io.Error(e) => complain(2, "{e}")
    }
  }

  0
}
