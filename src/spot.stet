// A spot, and its record of 32 bytes. Numbers are little-endian.
//
//   bytes 0-15   the call in ASCII, followed by zeros
//   bytes 16-23  the frequency in hertz
//   bytes 24-27  the time in seconds since 1970, in UTC
//   bytes 28-29  the signal strength in decibels, as an IEEE 754 half-precision float
//   bytes 30-31  the offset in hertz, in the same form
must not panic

import half { F16 }
import ./callsign { Call }

pub const record_size = 32

pub data Spot { call: Call, hertz: u64, time: u32, signal: F16, offset: F16 }

// Returns none if the record doesn't begin with a call. Any bits will do for the numbers.
pub fn Spot.from_record(record: [u8]) -> Spot? {
  require record.size == record_size
  claim if result is some(spot) { spot.record()[..] == record }

  var padded = [u8(0); callsign.max_size]
  padded.copy_from(record[..callsign.max_size])
  Spot {
    call: try Call.from_padded(padded),
    hertz: record.load_le64(16),
    time: record.load_le32(24),
    signal: F16.from_bits(record.load_le16(28)),
    offset: F16.from_bits(record.load_le16(30)),
  }
}

pub fn Spot.record(self) -> [u8; record_size] {
  // The fields are where README.md says, which a round trip alone wouldn't show.
  claim result[..16] == @call.padded[..]
  claim result.load_le64(16) == @hertz and result.load_le32(24) == @time
  claim result.load_le16(28) == @signal.bits() and result.load_le16(30) == @offset.bits()

  var record = [u8(0); record_size]
  record[..callsign.max_size].copy_from(@call.padded)
  record.store_le64(16, @hertz)
  record.store_le32(24, @time)
  record.store_le16(28, @signal.bits())
  record.store_le16(30, @offset.bits())
  record
}

pub proof fn every_spot_reads_back(spot: Spot) { claim Spot.from_record(spot.record()) == spot }
