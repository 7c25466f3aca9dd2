// A file of spots, which may be in any order.
//
//   bytes 0-7   "SKIMSPT1"
//   bytes 8-15  the number of spots, little-endian, so that a file that's cut short is noticed
//   the rest    a record for each spot (see spot.stet)
must not panic

import ./spot { Spot, record_size }

const magic = "SKIMSPT1"
const header_size = 16

pub type Damaged = no_header | wrong_size(promised: u64, record_bytes: Size) | bad_call(index: Size)

Damaged is Shown {
  fn text(self) -> Text {
    match self {
      :no_header => "it isn't a spot file"
      :wrong_size(promised, record_bytes) =>
        "its header counts {promised} spots of {record_size} bytes, but {record_bytes} bytes follow"
      :bad_call(index) => "spot {index + 1} doesn't have a valid callsign"
    }
  }
}

pub fn decode(file: [u8]) -> List<Spot> fails Damaged {
  claim if succeeds { result.size == file.load_le64(8) }
  claim if succeeds { file.size == header_size + result.size * record_size }
  claim if succeeds {
    every index, spot in result { spot.record()[..] == record_at(file, index) }
  }

  if file.size < header_size or not file.starts_with(magic) { fail :no_header }
  promised = file.load_le64(8)
  record_bytes = file.size - header_size
  count = record_bytes / record_size
  if promised != u64(count) or record_bytes % record_size != 0 {
    fail :wrong_size(promised, record_bytes)
  }

  var spots = List<Spot>()
  spots.reserve(count)
  for index in 0..count {
    spots.push(Spot.from_record(record_at(file, index)) else fail :bad_call(index))
  }

  spots
}

fn record_at(file: [u8], index: Size) -> [u8] {
  require header_size + (index + 1) * record_size <= file.size

  start = header_size + index * record_size
  file[start..start + record_size]
}

pub fn encode(spots: [Spot]) -> List<u8> {
  var file = copy magic.bytes
  file.put_le64(u64(spots.size))
  for spot in spots { file.extend(spot.record()) }
  file
}
