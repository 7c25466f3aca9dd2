import ./samples { call }

test "a line, worked by hand" {
  spot = parse("  2026-11-28T15:03:10+01:00\t14025100  k1abc 21.50 -0.3 ")
  expect spot.time == 1_795_874_590 and spot.hertz == 14_025_100 and spot.call == call("K1ABC")
  expect spot.signal.bits() == 0x4d60 and spot.offset.bits() == 0xb4cd
  expect line(spot) == "2026-11-28T14:03:10Z 14025100 K1ABC 21.5 -0.3"
}

test "the ends of each range read back" {
  text = each(
    "1970-01-01T00:00:00Z 0 A -65504 -0",
    "2106-02-07T06:28:15Z 18446744073709551615 VP2E/W1ABCDE/QRP 65504 0.00000006",
  )
  expect line(parse(text)) == text
}

test "a failure says which field is wrong" {
  expect parse("2026-11-28T14:03:10Z 7000000 K1ABC 20{each("", " 0 0")}") fails :bad_shape
  expect parse("2026-11-28T14:03:10Z 7025.1 K1ABC 20 0") fails :bad_frequency
  expect parse("2026-11-28T14:03:10Z 7000000 K1ABC? 20 0") fails :bad_call
}

test "a time that a record can't hold is refused" {
  when = each("14:03", "1969-12-31T23:59:59Z", "2106-02-07T06:28:16Z", "2026-11-28T14:03:10.5Z")
  expect parse("{when} 7000000 K1ABC 20 0") fails :bad_time
}

test "a fraction of a second is refused however small it is, unless it's all zeros" {
  zone = each("Z", "+01:00")
  rest = "{zone} 7000000 K1ABC 20 0"
  expect parse("2026-11-28T14:03:10.{each("0000001", "000000000000001")}{rest}") fails :bad_time
  expect parse("2026-11-28T14:03:10.0000000{rest}") == parse("2026-11-28T14:03:10{rest}")
}

test "a leap second is stored as the second after it" {
  expect time_text(parse("2016-12-31T23:59:60Z 7000000 K1ABC 20 0").time) == "2017-01-01T00:00:00Z"
}

test "a number that an F16 can't hold is refused" {
  number = each("65505", "-1e9", "inf", "NaN", "loud")
  expect parse("2026-11-28T14:03:10Z 7000000 K1ABC {number} 0") fails :bad_signal
  expect parse("2026-11-28T14:03:10Z 7000000 K1ABC 20 {number}") fails :bad_offset
}

test "a number is rounded to the nearest F16, and a tie to the even one" {
  // From 2048 to 4096, the F16s are two apart.
  (given, stored) =
    each(("2048.9", "2048"), ("2049.0000001", "2050"), ("2049", "2048"), ("2051", "2052"))
  start = "2026-11-28T14:03:10Z 7000000 K1ABC"
  expect line(parse("{start} {given} -{given}")) == "{start} {stored} -{stored}"
}

type FiniteBits = u16 where (it & 0x7c00) != 0x7c00

test "any spot with finite numbers reads back from its line" (
  number: u64,
  hertz: u64,
  time: u32,
  signal: FiniteBits,
  offset: FiniteBits,
) {
  spot = Spot {
    call: call(number.to_radix(16, 1)),
    hertz,
    time,
    signal: F16.from_bits(signal),
    offset: F16.from_bits(offset),
  }

  expect parse(line(spot)) == spot
}

test "every finite F16 reads back from its text" {
  for magnitude in 0..0x7c00 {
    for value in [F16.from_bits(u16(magnitude)), F16.from_bits(u16(magnitude + 0x8000))] {
      expect parse_half(half_text(value)) == value
    }
  }
}

test "an infinity or a NaN is shown as one" {
  expect half_text(F16.from_bits(0xfc00)) == "-Infinity"
  expect half_text(F16.from_bits(0x7e01)) == "NaN"
}
