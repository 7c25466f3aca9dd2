// Changes the calls of the busts that are safe to correct.
import ./busts { Ruling }
import ./callsign { Call }
import ./spot { Spot }

// Whether the spots are the same and in the same order, except that each one that's ruled `fixed`
// has the call that its ruling suggests.
pub spec fn is_corrected(after: [Spot], before: [Spot], rulings: [Ruling]) -> Bool {
  after.size == before.size and every at, spot in before {
    if any ruling in rulings { fixes(ruling, spot) } {
      any ruling in rulings {
        fixes(ruling, spot) and after[at] == Spot { ..spot, call: ruling.bust.likely_call }
      }
    } else {
      after[at] == spot
    }
  }
}

spec fn fixes(ruling: Ruling, spot: Spot) -> Bool {
  ruling.action is :fixed and ruling.bust.spot == spot
}

// Identical records get the same ruling, so a spot's value is enough to find its new call.
pub fn corrected(spots: [Spot], rulings: [Ruling]) -> List<Spot> {
  claim is_corrected(result, spots, rulings)

  var new_calls = Map<Spot, Call>()
  for ruling in rulings {
    if ruling.action is :fixed { new_calls[ruling.bust.spot] = ruling.bust.likely_call }
  }

  spots.map(spot => Spot { ..spot, call: new_calls.get(spot) else spot.call })
}
