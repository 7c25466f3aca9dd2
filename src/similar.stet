// An index that finds the calls that may be one edit from another, without trying every pair.
//
// A call is filed under itself, and under each text that's left when one of its characters is
// dropped. Two calls that are one edit apart always share such a key. So do some that aren't, such
// as K1ABC and K1ACB, so the caller has to check each answer.
import ./callsign { Call, changes_at, drops_at, max_size, one_edit_apart }

type Key = [u8; max_size]

pub type SimilarCalls { ids_by_key: Map<Key, List<Size>> = Map() }

pub fn SimilarCalls.new() -> SimilarCalls {
  claim result.ids_are_below(0)

  SimilarCalls {}
}

// Whether the id is filed under all of the call's keys.
pub spec fn SimilarCalls.has(self, call: Call, id: Size) -> Bool {
  every at in 0..call.characters().size + 1 { @is_filed(key_at(call, at), id) }
}

pub spec fn SimilarCalls.ids_are_below(self, limit: Int) -> Bool {
  every key: Key {
    every id: Size {
      if @is_filed(key, id) { id < limit }
    }
  }
}

spec fn SimilarCalls.is_filed(self, key: Key, id: Size) -> Bool {
  @ids_by_key.get(key) is some(ids) and ids.has(id)
}

pub fn SimilarCalls.add(edit self, call: Call, id: Size) {
  claim @has(call, id)
  claim if (old self).ids_are_below(id) { @ids_are_below(id + 1) }
  claim every other: Call {
    every other_id: Size {
      if (old self).has(other, other_id) { @has(other, other_id) }
    }
  }

  for at in 0..call.characters().size + 1 {
    invariant every done in 0..at { @is_filed(key_at(call, done), id) }
    invariant if (old self).ids_are_below(id) { @ids_are_below(id + 1) }
    invariant every key: Key {
      every other_id: Size {
        if (old self).is_filed(key, other_id) { @is_filed(key, other_id) }
      }
    }

    @ids_by_key.get_or_insert(key_at(call, at), []).push(id)
  }
}

// Returns the ids of the calls that share a key with this one, in order and with no repeats.
pub fn SimilarCalls.candidates(self, call: Call) -> List<Size> {
  // No call that's one edit away is left out.
  claim every other: Call {
    every id: Size {
      if @has(other, id) and one_edit_apart(other.characters(), call.characters()) {
        result.has(id)
      }
    }
  } by {
    rivals_share_a_key(other, call)
  }

  claim every limit: Size {
    if @ids_are_below(limit) {
      every id in result { id < limit }
    }
  }

  var ids = List<Size>()
  for at in 0..call.characters().size + 1 {
    invariant every limit: Size {
      if @ids_are_below(limit) {
        every id in ids { id < limit }
      }
    }

    invariant every done in 0..at {
      every id: Size {
        if @is_filed(key_at(call, done), id) { ids.has(id) }
      }
    }

    if @ids_by_key.get(key_at(call, at)) is some(filed) { ids.extend(filed) }
  }

  ids.sort()
  ids.dedup()
  ids
}

// The call without the character at this position. Past its last character, that's the whole call.
fn key_at(call: Call, dropped: Size) -> Key {
  claim every at in 0..max_size {
    result[at] == if at < dropped { call.padded[at] } else { call.padded.get(at + 1) else 0 }
  }

  if dropped >= max_size { return call.padded }
  var key = [u8(0); max_size]
  key[..dropped].copy_from(call.padded[..dropped])
  key[dropped..max_size - 1].copy_from(call.padded[dropped + 1..])
  key
}

proof fn rivals_share_a_key(a: Call, b: Call) {
  claim if one_edit_apart(a.characters(), b.characters()) {
    any i in 0..a.characters().size + 1 {
      any j in 0..b.characters().size + 1 { key_at(a, i) == key_at(b, j) }
    }
  }

  spec x = a.characters()
  spec y = b.characters()

  // If a character was changed, drop it from both calls.
  prove every at in 0..x.size {
    if changes_at(x, y, at) { key_at(a, at) == key_at(b, at) }
  }

  // If one call has an extra character, dropping that leaves the whole of the other.
  prove every at in 0..x.size {
    if drops_at(x, y, at) { key_at(a, at) == key_at(b, y.size) }
  }

  prove every at in 0..y.size {
    if drops_at(y, x, at) { key_at(a, x.size) == key_at(b, at) }
  }
}
