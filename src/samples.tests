// Helpers that several modules' tests share.
import half { F16 }
import ./callsign { Call }
import ./spot { Spot }

pub fn call(text: Str) -> Call { Call.parse(text) else panic("a test's callsign is valid") }

pub fn calls(texts: [Text]) -> Set<Call> { Set.of(texts.map(text => call(text))) }

// The textbook's table of edit distances, one row at a time.
pub fn edit_distance(a: Str, b: Str) -> Int {
  var above = List.filled_by(b.size + 1, j => Int(j))
  for i in 0..a.size {
    var row: List<Int> = [i + 1]
    for j in 0..b.size {
      row.push(min(above[j] + Int(a[i] != b[j]), min(above[j + 1], row[j]) + 1))
    }

    above = row
  }

  above[b.size]
}

// Every text of A, B and 1 with up to four characters. Many of them are one edit apart.
pub fn short_calls() -> List<Text> {
  var texts: List<Text> = ["A", "B", "1"], at = 0
  while texts[at].size < 4 {
    for last in ["A", "B", "1"] { texts.push("{texts[at]}{last}") }
    at += 1
  }

  texts
}

pub fn spot_of(text: Str, hertz: u64, time: u32) -> Spot {
  Spot { call: call(text), hertz, time, signal: F16.from_f32(20), offset: F16.from_f32(0) }
}
