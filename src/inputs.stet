// Reads what a command is given: a spot file, spots as text, or lists of known calls.
import cli
import io
import ./callsign { Call }
import ./spot { Spot }
import ./spot_file
import ./spot_text

pub type Unusable =
  | bad_line(line_number: Int, spot_text.Problem)
  | no_spots
  | bad_known_call(list_name: Text, line_number: Int)
  | no_known_calls(list_name: Text)

pub fn Unusable.message(self) -> Text {
  match self {
    :bad_line(number, problem) => "line {number}: {problem.message}"
    :no_spots => "the input has no spots"
    :bad_known_call(name, number) =>
      "--known {name}: line {number}: {spot_text.Problem.bad_call.message}"
    :no_known_calls(name) => "--known {name}: the list has no calls"
  }
}

pub table StdinClash | message: Str {
  spots_and_list     | "the spot file and --known can't both be standard input"
  two_lists          | "only one --known list can be standard input"
}

// Standard input can only be read once, so at most one of the inputs may be `-`.
pub fn check_stdin(file: cli.FileOrDash, lists: [cli.FileOrDash]) {
  dashes = lists.count(list => list.path() is none)
  if dashes > 0 and file.path() is none { fail StdinClash.spots_and_list }
  if dashes > 1 { fail StdinClash.two_lists }
}

// Reads a spot file.
pub fn read_spots(file: cli.FileOrDash) -> List<Spot> {
  claim if succeeds {
    any io.Reader.read_all(_) returned contents { spot_file.is_file_of(contents, result) }
  }

  spot_file.decode(io.reader_or_stdin(file.path()).read_all())
}

// Reads text that has a spot on each line.
pub fn read_text_spots(file: cli.FileOrDash) -> List<Spot> {
  var spots = List<Spot>()
  each_entry(file, (line_number, line) => {
    spot = spot_text.parse(line) catch problem { fail Unusable.bad_line(line_number, problem) }
    spots.push(spot)
  })

  spots
}

// Returns the calls that are on any of the operator's lists.
pub fn read_known(lists: [cli.FileOrDash]) -> Set<Call> {
  claim if succeeds { result.is_empty() == lists.is_empty() }

  // Each list is read, and none of its calls is dropped.
  claim if succeeds {
    every list in lists {
      any read_list(asked) returned calls {
        identical(asked, list) and every call in calls { result.has(call) }
      }
    }
  }

  var known = Set<Call>()
  for list in lists { known.add_all(read_list(list)) }
  known
}

const spaces_and_tabs = ascii_set(" \t")

fn read_list(list: cli.FileOrDash) -> Set<Call> {
  claim if succeeds { not result.is_empty() }

  var calls = Set<Call>()
  each_entry(list, (line_number, line) => {
    call = Call.parse(line.trim_chars(spaces_and_tabs))
      else fail Unusable.bad_known_call(list.text(), line_number)
    calls.add(call)
  })

  if calls.is_empty() { fail Unusable.no_known_calls(list.text()) }
  calls
}

// Passes on each line that isn't blank or a comment, with its number in the file.
fn each_entry<E>(file: cli.FileOrDash, handle: fn(Int, [u8]) fails E) {
  var line_number = 0
  io.reader_or_stdin(file.path()).each_line(text => {
    // each_line stops at LF or CR LF, but a lone CR ends a line too.
    for line in text.split('\r') {
      line_number += 1
      if line.trim().is_empty() or line.trim().starts_with("#") { continue }
      handle(line_number, line)
    }
  })
}
