// Helpers for the tests that run the real main on a simulated machine.
import server/scenarios { CommandResult, read_file_bytes, run_command }
import ./main

// Runs a test's commands on a machine that has the log in log.txt, and packed in log.spots. It also
// has any other `files`, and older.spots, whose one spot is in no log.
pub fn with_log(log: [u8], files: [(Str, [u8])] = [], scene: fn()) {
  scenarios.run(main.main, autostart: false, files: [("log.txt", log)] + files, () => {
    older = "2025-01-01T00:00:00Z 1830000 G0OLD 9 0\n"
    expect run_command("pack - -o older.spots", input: older) == CommandResult {}
    expect run_command("pack log.txt -o log.spots") == CommandResult {}
    scene()
  })
}

pub fn bytes_of(path: Str) -> List<u8> { read_file_bytes(path) else panic("the file exists") }

pub fn refusal(exit_code: u8, message: Str) -> CommandResult {
  CommandResult { exit_code, stderr: "bustfinder: {message}\n" }
}

// Runs pack or fix for an output that exists and one that doesn't, and expects both to be left
// alone.
pub fn expect_nothing_saved(command: Str, expected: CommandResult, input: [u8] = []) {
  before = bytes_of("older.spots")
  for out in ["older.spots", "new.spots"] {
    expect run_command("{command} -o {out}", input) == expected
    expect bytes_of("older.spots") == before and read_file_bytes("new.spots") is none
  }
}
