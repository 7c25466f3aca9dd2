import ./samples { calls, edit_distance, spot_of }

const near = Window { hertz: 100, seconds: 60 }

fn repeated(count: Size, call: Str, hertz: u64 = 7000, time: u32 = 600) -> List<Spot> {
  List.filled(count, spot_of(call, hertz, time))
}

fn verdicts(spots: [Spot], ratio: Ratio, known: [Text] = []) -> List<Text> {
  find_busts(spots, near, ratio, calls(known))
    .map(bust => "{bust.spot.call} {bust.heard} {bust.likely_call} {bust.likely_heard}")
}

test "a rare call is flagged in favour of a common one that's one edit away" {
  rare = each("K1ABD", "K1AB", "EK1ABC")
  expect verdicts(repeated(5, "K1ABC") + repeated(1, rare), 5) == ["{rare} 1 K1ABC 5"]
}

test "nothing is flagged in favour of itself, or of a call that's two edits away" {
  expect verdicts([], 2).is_empty()
  expect verdicts(repeated(50, "K1ABC") + repeated(1, each("K1ABC", "K1ACB", "K1A")), 2).is_empty()
}

test "exactly the ratio is enough" {
  spots = repeated(5, "K1ABC") + repeated(2, "K1ABD")
  expect verdicts(spots, 2.5) == ["K1ABD 2 K1ABC 5", "K1ABD 2 K1ABC 5"]
  expect verdicts(spots, each(Ratio(2.51), Ratio.units(Int.max_value()))).is_empty()
}

test "a call can be a bust in one place and a real station in another" {
  spots = repeated(3, "K1ABC")
    + repeated(1, "K1ABD")
    + repeated(9, "K1ABD", hertz: 14_000)
    + repeated(1, "K1ABC", hertz: 14_000)
    + repeated(1, "K1ABD", time: 661)
  expect verdicts(spots, 3) == ["K1ABD 1 K1ABC 3", "K1ABC 1 K1ABD 9"]
}

test "the call that's heard most is suggested, and a tie goes to the first in ASCII" {
  spots = repeated(1, "K1AB") + repeated(4, "K1ABD") + repeated(3, "K1AA")
  expect verdicts(spots, 3) == ["K1AB 1 K1ABD 4"]
  expect verdicts(spots + repeated(4, "K1ABC"), 3) == ["K1AB 1 K1ABC 4"]
}

test "a suggested call may itself be flagged in favour of a third" {
  spots = repeated(1, "K1A") + repeated(2, "K1AB") + repeated(4, "K1ABC")
  expect verdicts(spots, 2) == ["K1A 1 K1AB 2", "K1AB 2 K1ABC 4", "K1AB 2 K1ABC 4"]
}

test "a known call isn't flagged, but can still be suggested" {
  spots = repeated(1, "K1A") + repeated(2, "K1AB") + repeated(4, "K1ABC")
  expect verdicts(spots, 2, known: ["K1AB"]) == ["K1A 1 K1AB 2"]
  expect verdicts(spots, 2, known: ["K1A", "W9XYZ"]) == ["K1AB 2 K1ABC 4", "K1AB 2 K1ABC 4"]
}

test "being known doesn't make a call a better suggestion" {
  spots = repeated(1, "K1AB") + repeated(4, "K1ABC") + repeated(each(3, 4), "K1AC")
  expect verdicts(spots, 3, known: ["K1AC"]) == ["K1AB 1 K1ABC 4"]
}

// Follows the spec's words, and uses none of the program's code.
fn model(spots: [Spot], hertz: Int, seconds: Int, hundredths: Int, known: [Text]) -> List<Bust> {
  all_calls = Set.of(spots.map(spot => spot.call)).keys().sorted_by(call => "{call}")
  var busts = List<Bust>()
  for spot in spots.sorted_by(each => (each.time, each.hertz, "{each.call}")) {
    nearby = spots.filter(
      other => (Int(other.hertz) - Int(spot.hertz)).abs() <= hertz
        and (Int(other.time) - Int(spot.time)).abs() <= seconds
    )
    heard = nearby.count(other => other.call == spot.call)
    var likely_call = spot.call, likely_heard = 0
    for call in all_calls {
      count = nearby.count(other => other.call == call)
      if count > likely_heard and edit_distance("{call}", "{spot.call}") == 1 {
        (likely_call, likely_heard) = (call, count)
      }
    }

    if likely_heard * 100 >= heard * hundredths and not known.has("{spot.call}") {
      busts.push(Bust { spot, heard, likely_call, likely_heard })
    }
  }

  busts
}

// A few calls in a small space, so that windows overlap and counts tie.
const sample_calls: List<Text> = ["K1AB", "K1AC", "K1A", "K1ABC", "K1BA", "W1AB"]
type Small = Int where 0 <= it < 6
data Burst { call: Small, hertz: Small, time: Small, repeats: Small }

test "matches a plain model" (
  bursts: List<Burst>,
  hertz: Small,
  seconds: Small,
  quarters: Small,
  listed: List<Small>,
) {
  spots = bursts.flat_map(
    burst => repeated(
      burst.repeats + 1,
      sample_calls[burst.call],
      u64(burst.hertz),
      u32(burst.time),
    )
  )
  hundredths = 125 + 25 * quarters
  window = Window { hertz: u64(hertz), seconds }
  for known in [List<Text>(), listed.map(at => sample_calls[at])] {
    expect find_busts(spots, window, Ratio.units(hundredths), calls(known))
      == model(spots, hertz, seconds, hundredths, known)
  }
}
