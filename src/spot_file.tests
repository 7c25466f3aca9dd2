import half { F16 }
import ./samples { call, spot_of }

fn two_spots() -> List<u8> {
  encode([spot_of("K1ABC", 7_005_000, 9), spot_of("G4X", 3_510_000, 2)])
}

test "a file with no spots is just its header" {
  expect encode([]) == "SKIMSPT1\0\0\0\0\0\0\0\0".bytes
  expect decode(encode([])).is_empty()
}

// A Spot can't be generated, because of its F16s. Their bits can, and include NaNs and infinities.
data Fields { call: u64, hertz: u64, time: u32, signal: u16, offset: u16 }

test "spots read back in the order that they were written" (rows: List<Fields>) {
  spots = rows.map(row => Spot {
    call: call(row.call.to_radix(16, 1)),
    hertz: row.hertz,
    time: row.time,
    signal: F16.from_bits(row.signal),
    offset: F16.from_bits(row.offset),
  })

  expect decode(encode(spots)) == spots
}

test "a file that's cut short anywhere, or runs on, is refused" {
  file = two_spots()
  for size in 0..16 { expect decode(file[..size]) fails :no_header }
  for size in 16..file.size { expect decode(file[..size]) fails :wrong_size(2, _) }
  expect decode(file + [0]) fails :wrong_size(2, 65)
  expect decode(file + file[16..]) fails :wrong_size(2, 128)
}

test "a failure names the spot with the bad call" {
  var file = two_spots()
  file[48] = 0
  expect decode(file) fails :bad_call(1)
  expect "{Damaged.bad_call(1)}" == "spot 2 doesn't have a valid callsign"
}

test "a changed file is refused, or else is written back as it was" (position: u8, byte: u8) {
  var file = two_spots()
  file[Int(position) % file.size] = byte
  spots = decode(file) catch _ { return }
  expect encode(spots) == file
}
