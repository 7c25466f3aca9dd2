// An index that finds the calls that may be one edit from another, without trying every pair.
//
// A call is filed under itself, and under each text that's left when one of its characters is
// dropped. Two calls that are one edit apart always share such a key. So do some that aren't, such
// as K1ABC and K1ACB, so the caller has to check each answer.
import ./callsign { Call, max_size }

type Key = [u8; max_size]

pub type SimilarCalls { ids_by_key: Map<Key, List<Size>> = Map() }

pub fn SimilarCalls.new() -> SimilarCalls { SimilarCalls {} }

pub fn SimilarCalls.add(edit self, call: Call, id: Size) {
  each_key(call, key => @ids_by_key.get_or_insert(key, []).push(id))
}

// Returns the ids of the calls that share a key with this one, in order and with no repeats.
pub fn SimilarCalls.candidates(self, call: Call) -> List<Size> {
  var ids = List<Size>()
  each_key(call, key => if @ids_by_key.get(key) is some(filed) { ids.extend(filed) })
  ids.sort()
  ids.dedup()
  ids
}

fn each_key(call: Call, visit: fn(Key)) {
  visit(call.padded)
  for dropped in 0..call.characters().size {
    var key = [u8(0); max_size]
    key[..dropped].copy_from(call.padded[..dropped])
    key[dropped..max_size - 1].copy_from(call.padded[dropped + 1..])
    visit(key)
  }
}
