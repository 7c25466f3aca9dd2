// A file of spots, which may be in any order.
//
//   bytes 0-7   "SKIMSPT1"
//   bytes 8-15  the number of spots, little-endian, so that a file that's cut short is noticed
//   the rest    a record for each spot (see spot.stet)
must not panic

import ./spot { Spot, record_size }

pub const magic = "SKIMSPT1"
const header_size = 16

pub type Damaged = no_header | wrong_size(promised: u64, record_bytes: Size) | bad_call(index: Size)

Damaged is Shown {
  fn text(self) -> Text {
    match self {
      :no_header => "it isn't a spot file"
      :wrong_size(promised, record_bytes) =>
        "its header counts {promised} spots of {record_size} bytes, but {record_bytes} bytes follow"
      :bad_call(index) => "spot {index + 1} doesn't have a valid callsign"
    }
  }
}

// The format, as README.md gives it. The numbers are written out, so that it shares nothing with
// the reader and the writer but a spot's record.
pub spec fn is_file_of(file: [u8], spots: [Spot]) -> Bool {
  file.size == 16 + 32 * spots.size
    and file[..8] == "SKIMSPT1".bytes
    and file.load_le64(8) == spots.size
    and every index, spot in spots { file[16 + 32 * index..48 + 32 * index] == spot.record()[..] }
}

pub fn decode(file: [u8]) -> List<Spot> fails Damaged {
  claim never panics
  claim terminates
  claim if succeeds { is_file_of(file, result) }
  claim every spots: List<Spot> {
    if is_file_of(file, spots) { succeeds and result == spots }
  }

  if file.size < header_size or not file.starts_with(magic) { fail :no_header }
  promised = file.load_le64(8)
  record_bytes = file.size - header_size
  count = record_bytes / record_size
  if promised != u64(count) or record_bytes % record_size != 0 {
    fail :wrong_size(promised, record_bytes)
  }

  var spots = List<Spot>()
  spots.reserve(count)
  for index in 0..count {
    spots.push(Spot.from_record(record_at(file, index)) else fail :bad_call(index))
  }

  spots
}

fn record_at(file: [u8], index: Size) -> [u8] {
  require header_size + (index + 1) * record_size <= file.size

  start = header_size + index * record_size
  file[start..start + record_size]
}

pub fn encode(spots: [Spot]) -> List<u8> {
  claim is_file_of(result, spots)

  var file = copy magic.bytes
  file.put_le64(u64(spots.size))
  for spot in spots { file.extend(spot.record()) }
  file
}

pub proof fn every_file_reads_back(spots: List<Spot>) { claim decode(encode(spots)) == spots }

pub proof fn every_file_writes_back(file: [u8]) {
  claim if decode(file) returns spots { encode(spots) == file } by {
    one_file_for_spots(encode(decode(file)), file, decode(file))
  }
}

// A log never loses its last spots unnoticed, wherever it's cut.
pub proof fn a_short_file_is_refused(file: [u8], size: Size) {
  require size < file.size
  claim if decode(file) succeeds { decode(file[..size]) fails }
}

proof fn one_file_for_spots(a: [u8], b: [u8], spots: [Spot]) {
  require is_file_of(a, spots), is_file_of(b, spots)
  claim a == b

  prove every at in 16..a.size { a[at] == b[at] } by {
    spec index = (at - 16) / 32

    // Past the header, each byte of either file is the same byte of the same record.
    prove a[at] == spots[index].record()[(at - 16) % 32]
    prove b[at] == spots[index].record()[(at - 16) % 32]
  }
}
