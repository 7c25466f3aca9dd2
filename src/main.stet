// The `bustfinder` command line, and its four commands.
import cli
import io
import system
import ./busts { Ratio, Ruling, Settings, find_busts, rule_on_busts }
import ./corrections { corrected, is_corrected }
import ./inputs { read_known, read_spots, read_text_spots }
import ./output { save_spots, was_seen_replaceable, was_seen_to_differ }
import ./report { bust_summary, bust_table, ruling_summary, ruling_table }
import ./spot { Spot }
import ./spot_file
import ./spot_text
import ./window { Window }

// Finds callsigns that were probably misheard, in a file of receiver spots.
data Options { command: Command }

type Command =
  | find(file: cli.FileOrDash, SearchOptions)         // print the suspected busts in a spot file
  | fix(file: cli.FileOrDash, SearchOptions, Output)  // write a spot file with its busts corrected
  | pack(lines: cli.FileOrDash, Output)               // make a spot file from lines of text
  | list(file: cli.FileOrDash)                        // print a spot file as lines of text

data SearchOptions {
  hertz: u64 = 500,             // how far to look above and below a spot's frequency
  time: Duration = 10m,         // how far to look before and after it, such as 90s or 2h
  ratio: Ratio = 5,             // how many times as often the other call has to be heard
  known: List<cli.FileOrDash>,  // real calls, one to a line: never flagged, suggested first
}

data Output {
  out: cli.File,  // the spot file to write
}

Options is cli.Cli { command as "COMMAND" }

SearchOptions is cli.Cli {
  hertz as "-f --hertz", time as "-t --time", ratio as "-r --ratio", known as "-k --known LIST"
}

Output is cli.Cli { out as "-o --out" }

// No command makes a spot file with no spots, since that could take the place of one that has some.
claim before spot_file.encode(spots) { spots.size > 0 }

// No command replaces a file unless it's empty or begins as a spot file does.
claim before io.save_or_print(out, _) { out is some(path) and was_seen_replaceable(path) }

// No command changes a file in any other way.
claim never uses files except [files.read, io.save_or_print]

fn pack(text: cli.FileOrDash, out: cli.File) {
  // Nothing is written after a bad line, or over the input.
  claim before io.save_or_print(_, _) { spot_text.parse never failed }
  claim before io.save_or_print(path, _) {
    path == out.path() and was_seen_to_differ(out.path(), text)
  }

  // Unless it has read a spot, it writes nothing and fails.
  claim before io.save_or_print(_, _) { spot_text.parse returned _ }
  claim if succeeds { spot_text.parse returned _ }

  output.check(out.path(), [text], will_print: false)
  spots = read_text_spots(text)

  // An earlier command in a pipe may have failed, and the output may be the file that it read.
  if spots.is_empty() { fail inputs.Unusable.no_spots }

  save_spots(out.path(), spots)
}

fn read_settings(options: SearchOptions) -> Settings {
  // Spots are a whole number of seconds apart, so dropping a fraction changes nothing.
  window = Window { hertz: options.hertz, seconds: options.time.seconds() }
  Settings { window, ratio: options.ratio, known: read_known(options.known) }
}

// Whether these are all of the file's spots, and the settings that the options give.
spec fn is_as_asked(
  spots: [Spot],
  settings: Settings,
  file: cli.FileOrDash,
  options: SearchOptions,
) -> Bool {
  (last read_spots(file) returned all and spots == all)
    and (last read_known(lists) returned calls
      and identical(lists, options.known)
      and identical(settings.known, calls))
    and settings.window.hertz == options.hertz
    and settings.window.seconds == options.time.seconds()
    and settings.ratio == options.ratio
}

fn find(file: cli.FileOrDash, options: SearchOptions) {
  // All of the file's spots are searched, with the operator's settings, and every bust is printed.
  claim before find_busts(searched, used) { is_as_asked(searched, used, file, options) }
  claim if succeeds {
    any find_busts(_, _) returned all { io.printed() == bust_table(all).bytes }
  }

  inputs.check_stdin(file, options.known)
  settings = read_settings(options)
  spots = read_spots(file)
  busts = find_busts(spots, settings)
  io.with_stdout(add => add(bust_table(busts)))
  io.print_error(bust_summary(busts.size, spots.size))
}

fn print_rulings(rulings: [Ruling]) {
  claim if succeeds { io.printed() == ruling_table(rulings).bytes }

  io.with_stdout(add => add(ruling_table(rulings)))
}

fn fix(file: cli.FileOrDash, options: SearchOptions, out: cli.File) {
  // It searches what `find` would, with the same settings.
  claim before rule_on_busts(searched, used) { is_as_asked(searched, used, file, options) }

  // It writes just the output, which is none of its inputs.
  claim before io.save_or_print(path, _) {
    path == out.path()
      and was_seen_to_differ(out.path(), file)
      and every listed in options.known { was_seen_to_differ(out.path(), listed) }
  }

  // It saves the spots with the rulings carried out, and only then prints those same rulings.
  claim rule_on_busts.calls.size <= 1
  claim never uses io.save_or_print except [save_spots]
  claim before save_spots(_, after) {
    last rule_on_busts(searched, _) returned all and is_corrected(after, searched, all)
  }

  claim before print_rulings(shown) {
    (save_spots returned _) and (last rule_on_busts returned all and shown == all)
  }

  claim if succeeds { print_rulings returned _ }

  output.check(out.path(), [file] + options.known, will_print: true)
  inputs.check_stdin(file, options.known)
  settings = read_settings(options)
  spots = read_spots(file)
  if spots.is_empty() { fail inputs.Unusable.no_spots }

  rulings = rule_on_busts(spots, settings)
  save_spots(out.path(), corrected(spots, rulings))
  print_rulings(rulings)
  io.print_error(ruling_summary(rulings, spots.size))
}

spec fn listing(spots: [Spot]) -> [u8] { spots.flat_map(spot => "{spot_text.line(spot)}\n".bytes) }

// This is apart from `list` because the proof of its loop needs the spots as a parameter.
fn print_spots(spots: [Spot]) {
  claim if succeeds { io.printed() == listing(spots) }

  io.with_stdout(add => for spot in spots { add("{spot_text.line(spot)}\n") })
}

fn list(file: cli.FileOrDash) {
  // Each record gets its own line, in the file's order, even if it's the same as another.
  claim if succeeds {
    last read_spots(file) returned all and io.printed() == listing(all)
  }

  print_spots(read_spots(file))
}

fn run(command: Command) {
  match command {
    :find(file, options) => find(file, options)
    :fix(file, options, Output { out }) => fix(file, options, out)
    :pack(text, Output { out }) => pack(text, out)
    :list(file) => list(file)
  }
}

fn complain(exit_code: u8, message: Str) -> u8 {
  io.report(exit_code, "bustfinder: {system.unquoted_line(message)}")
}

pub fn main() -> u8 {
  options = cli.read<Options>("bustfinder") catch e { return cli.report(e) }
  run(options.command) catch failure {
    return match failure {
      spot_file.Damaged(damage) => complain(1, "can't use this file: {damage}")
      inputs.Unusable(input) => complain(1, input.message())
      inputs.StdinClash(clash) => complain(2, clash.message)
      output.Refusal(refusal) => complain(2, refusal.message)
      io.Error(e) => complain(2, "{e}")
    }
  }

  0
}
