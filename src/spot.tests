import ./samples { call }

fn sample_record() -> List<u8> {
  concat([
    "K1ABC\0\0\0\0\0\0\0\0\0\0\0",
    [0x80, 0x30, 0x39, 0x71, 2, 0, 0, 0],
    [0x04, 0x03, 0x02, 0x6b],
    [0x60, 0x4d],
    [0x00, 0xb8],
  ])
}

test "a record, worked by hand" {
  spot = Spot {
    call: call("K1ABC"),
    hertz: 0x2_7139_3080,
    time: 0x6b02_0304,
    signal: F16.from_f32(21.5),
    offset: F16.from_f32(-0.5),
  }

  expect spot.record()[..] == sample_record()
  expect Spot.from_record(sample_record()) == spot
}

test "every 16-bit float keeps its bits, even a NaN or a negative zero" {
  var record = sample_record()
  for bits in 0..=0xffff {
    record.store_le16(28, u16(bits))
    record.store_le16(30, u16(0xffff - bits))
    spot = Spot.from_record(record) else panic("the call is valid")
    expect spot.record()[..] == record
  }
}

test "a record with a damaged call is refused" {
  var record = sample_record()
  record[each(0, 2, 15)] = each(u8('a'), u8(' '), u8(0xff))
  expect Spot.from_record(record) is none
}
