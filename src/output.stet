// Decides whether a command may write to its output, and saves the spots there.
import cli
import io
import system { Disk, Stdin }
import unix { Terminal }
import ./spot { Spot }
import ./spot_file

pub table Refusal | message: Str {
  is_input        | "--out would overwrite the input"
  is_printed_to   | "--out can't be standard output or standard error"
  is_not_spots    | "--out would overwrite something that isn't a spot file"
}

// Fails with the first of the refusals that applies. A command calls this before it reads anything.
pub fn check(out: Path, inputs: [cli.FileOrDash], will_print: Bool) {
  claim if succeeds {
    every input in inputs { was_seen_to_differ(out, input) }
  }

  for at, input in inputs {
    invariant every done in 0..at { was_seen_to_differ(out, inputs[done]) }

    if leads_to_input(out, input) { fail Refusal.is_input }
  }

  // What's printed would be mixed in with the spots, which only a dry run can afford.
  if will_print and is_standard_stream(out) and not io.is_same_file(out, "/dev/null") {
    fail Refusal.is_printed_to
  }

  if not is_replaceable(out) { fail Refusal.is_not_spots }
}

pub fn save_spots(out: Path, spots: [Spot]) {
  claim before spot_file.encode(encoded) { encoded == spots }
  claim if succeeds { io.save_or_print returned _ }

  // The output may have been filled since it was checked, as by `tee` in the command's pipeline.
  if not is_replaceable(out) { fail Refusal.is_not_spots }
  io.save_or_print(out, add => add(spot_file.encode(spots)))
}

// The input may be named, or redirected as in `pack - < FILE`. Where a pipe leads can't be told.
fn leads_to_input(out: Path, input: cli.FileOrDash) -> Bool {
  claim if succeeds and not result { was_seen_to_differ(out, input) }

  if input.path() is some(named) { return io.is_same_file(named, out) }
  :ok(redirected) = Stdin.stat_file() else return false
  io.stat(out) is some(file) and file.is_same_file(redirected)
}

// Whether standard output or standard error goes to this file, pipe or device.
fn is_standard_stream(out: Path) -> Bool {
  // A save prints to these even on a machine that has no such files.
  if out.display() is "/dev/stdout" | "/dev/fd/1" | "/dev/stderr" { return true }
  if io.is_same_file(out, "/dev/stdout") or io.is_same_file(out, "/dev/stderr") { return true }

  // /dev/tty stands for the terminal, though it's a device of its own.
  (Terminal.is_terminal(:output) or Terminal.is_terminal(:error))
    and io.stat(out)?.kind == :char_device
    and io.real_path(out) == "/dev/tty"
}

// Whether a save would replace no file, or an empty one, or one that begins as a spot file does.
fn is_replaceable(out: Path) -> Bool {
  claim if succeeds and result { was_seen_replaceable(out) }

  file = io.stat(out) else return true
  if file.kind != :file or file.size == 0 or is_link_to_stream(out) { return true }
  io.open(out).read_exact(0, spot_file.magic.size) is some(start) and start == spot_file.magic.bytes
}

// A save writes through such a link, as it does to /dev/stdout, and doesn't replace the file.
fn is_link_to_stream(out: Path) -> Bool {
  io.stat_no_follow(out)?.kind == :link
    and is_standard_stream(out)
    and Disk.save_target(out) is :same  // It isn't if the stream is only open for reading.
}

// Whether the system has said that the output doesn't lead to the input, however that arrives.
pub spec fn was_seen_to_differ(out: Path, input: cli.FileOrDash) -> Bool {
  if input.path() is some(named) {
    io.is_same_file(named, out) returned false
  } else {
    Stdin.stat_file returned :stream
      or any Stdin.stat_file returned :ok(redirected) {
        any io.stat(asked) returned found {
          asked == out and if found is some(file) { not file.is_same_file(redirected) }
        }
      }
  }
}

// Whether the system has said that a save would replace no file, or an empty one, or one that
// begins as a spot file does.
pub spec fn was_seen_replaceable(out: Path) -> Bool {
  (any io.stat(asked) returned found {
    asked == out and if found is some(file) { file.kind != :file or file.size == 0 }
  })
    or (any io.File.read_exact(file, at, _) returned start {
      file.name == out.display() and at == 0 and start is some(bytes) and bytes == "SKIMSPT1".bytes
    })
    or (is_link_to_stream(out) returned true)
}
