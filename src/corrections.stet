// Changes the calls of the busts that are safe to correct.
import ./busts { Ruling, Settings, one_bust_for_a_spot, rule_on_busts }
import ./callsign { Call }
import ./spot { Spot }
import ./spot_file { is_file_of }

// Whether the spots are the same and in the same order, except that each one that's ruled `fixed`
// has the call that its ruling suggests.
pub spec fn is_corrected(after: [Spot], before: [Spot], rulings: [Ruling]) -> Bool {
  after.size == before.size and every at, spot in before {
    if any ruling in rulings { fixes(ruling, spot) } {
      any ruling in rulings {
        fixes(ruling, spot) and after[at] == Spot { ..spot, call: ruling.bust.likely_call }
      }
    } else {
      after[at] == spot
    }
  }
}

spec fn fixes(ruling: Ruling, spot: Spot) -> Bool {
  ruling.action is :fixed and ruling.bust.spot == spot
}

// Identical records get the same ruling, so a spot's value is enough to find its new call.
pub fn corrected(spots: [Spot], rulings: [Ruling]) -> List<Spot> {
  claim is_corrected(result, spots, rulings)

  var new_calls = Map<Spot, Call>()
  for ruling in rulings {
    if ruling.action is :fixed { new_calls[ruling.bust.spot] = ruling.bust.likely_call }
  }

  spots.map(spot => Spot { ..spot, call: new_calls.get(spot) else spot.call })
}

// A known call is never changed, and no row misleads, even if several are about identical records.
pub proof fn rows_say_what_changed(spots: List<Spot>, settings: Settings) {
  spec rulings = rule_on_busts(spots, settings)
  spec after = corrected(spots, rulings)
  claim every at, spot in spots {
    if settings.known.has(spot.call) { after[at] == spot }
  }

  claim every ruling in rulings {
    every at, spot in spots {
      if spot == ruling.bust.spot {
        after[at].call == if ruling.action is :fixed { ruling.bust.likely_call } else { spot.call }
      }
    }
  }

  prove every a in rulings {
    every b in rulings {
      if a.bust.spot == b.bust.spot { a == b }
    }
  } by {
    one_bust_for_a_spot(a.bust, b.bust, spots, settings)
  }
}

// The two files differ only in the first 16 bytes of the records that were fixed.
pub proof fn other_bytes_are_kept(
  original: [u8],
  saved: [u8],
  before: [Spot],
  after: [Spot],
  rulings: [Ruling],
) {
  require is_file_of(original, before),
    is_file_of(saved, after),
    is_corrected(after, before, rulings)
  claim saved.size == original.size and saved[..16] == original[..16]
  claim every at in 0..before.size {
    saved[32 + 32 * at..48 + 32 * at] == original[32 + 32 * at..48 + 32 * at]
  }

  claim every at, spot in before {
    saved[16 + 32 * at..32 + 32 * at] == original[16 + 32 * at..32 + 32 * at]
      or any ruling in rulings { fixes(ruling, spot) }
  }
}
