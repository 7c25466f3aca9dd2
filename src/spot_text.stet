// A spot as a line of text, with its time, frequency, call, signal strength and offset:
//
//   2026-11-28T14:03:10Z 14025100 K1ABC 21.5 -0.3
import half { F16 }
import time
import ./callsign { Call }
import ./spot { Spot }

pub table Problem | message: LogLine {
  bad_shape       | "expected a time, a frequency, a call, a signal strength and an offset"
  bad_time        | "expected a time such as 2026-11-28T14:03:10Z, in whole seconds from 1970 to 2106"
  bad_frequency   | "expected a frequency in whole hertz"
  bad_call        | "expected a call of 1 to 16 letters, digits and slashes"
  bad_signal      | "expected a signal strength from -65504 to 65504"
  bad_offset      | "expected an offset from -65504 to 65504"
}

// The largest number that an F16 holds.
const max_half = 65_504.0

pub fn parse(line: [u8]) -> Spot fails Problem {
  [when, frequency, call, signal, offset] = line.words().list() else fail :bad_shape
  Spot {
    time: parse_time(when) else fail :bad_time,
    hertz: frequency.to_u64() else fail :bad_frequency,
    call: Call.parse(call) else fail :bad_call,
    signal: parse_half(signal) else fail :bad_signal,
    offset: parse_half(offset) else fail :bad_offset,
  }
}

pub fn line(spot: Spot) -> Text {
  "{time_text(spot.time)} {spot.hertz} {spot.call} {half_text(spot.signal)} {half_text(spot.offset)}"
}

fn parse_time(text: [u8]) -> u32? {
  moment = try time.parse(text)
  if has_fraction(text) { return none }
  u32.of(moment.seconds())
}

// This reads the text, because time.parse drops anything finer than a microsecond.
fn has_fraction(timestamp: [u8]) -> Bool {
  rest = timestamp.cut('.').1 else return false
  rest.get(rest.skip(0, "0")) is some(byte) and byte.is_digit()
}

pub fn time_text(seconds: u32) -> Text {
  time.Timestamp.of(Moment.from_seconds(seconds)).format_fixed(0)
}

fn parse_half(text: [u8]) -> F16? {
  number = try text.to_float()
  if number.abs() <= max_half { F16.from_f64(number) } else { none }
}

// Uses the fewest decimal places that read back as the same bits, so that a value that was given as
// 0.1 isn't shown as 0.099975586. Eight places tell any two finite F16s apart.
pub fn half_text(value: F16) -> Text {
  // The sign comes from the bits, since to_fixed leaves it off a negative zero.
  sign = if value.bits() >= 0x8000 { "-" } else { "" }
  magnitude = F64(value.to_f32()).abs()
  for places in 0..=8 {
    text = "{sign}{magnitude.to_fixed(places)}"
    if parse_half(text) == value { return text }
  }

  "{value}"
}
