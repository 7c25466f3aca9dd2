import ./samples { calls, edit_distance, spot_of }

const near = Window { hertz: 100, seconds: 60 }

fn repeated(count: Size, call: Str, hertz: u64 = 7000, time: u32 = 600) -> List<Spot> {
  List.filled(count, spot_of(call, hertz, time))
}

fn verdicts(spots: [Spot], ratio: Ratio, known: [Text] = []) -> List<Text> {
  find_busts(spots, Settings { window: near, ratio, known: calls(known) })
    .map(bust => "{bust.spot.call} {bust.heard} {bust.likely_call} {bust.likely_heard}")
}

test "a rare call is flagged in favour of a common one that's one edit away" {
  rare = each("K1ABD", "K1AB", "EK1ABC")
  expect verdicts(repeated(5, "K1ABC") + repeated(1, rare), 5) == ["{rare} 1 K1ABC 5"]
}

test "nothing is flagged in favour of itself, or of a call that's two edits away" {
  expect verdicts([], 2).is_empty()
  expect verdicts(repeated(50, "K1ABC") + repeated(1, each("K1ABC", "K1ACB", "K1A")), 2).is_empty()
}

test "exactly the ratio is enough" {
  spots = repeated(5, "K1ABC") + repeated(2, "K1ABD")
  expect verdicts(spots, 2.5) == ["K1ABD 2 K1ABC 5", "K1ABD 2 K1ABC 5"]
  expect verdicts(spots, each(Ratio(2.51), Ratio.units(Int.max_value()))).is_empty()
}

test "a call can be a bust in one place and a real station in another" {
  spots = repeated(3, "K1ABC")
    + repeated(1, "K1ABD")
    + repeated(9, "K1ABD", hertz: 14_000)
    + repeated(1, "K1ABC", hertz: 14_000)
    + repeated(1, "K1ABD", time: 661)
  expect verdicts(spots, 3) == ["K1ABD 1 K1ABC 3", "K1ABC 1 K1ABD 9"]
}

test "the call that's heard most is suggested, and a tie goes to the first in ASCII" {
  spots = repeated(1, "K1AB") + repeated(4, "K1ABD") + repeated(3, "K1AA")
  expect verdicts(spots, 3) == ["K1AB 1 K1ABD 4"]
  expect verdicts(spots + repeated(4, "K1ABC"), 3) == ["K1AB 1 K1ABC 4"]
}

test "a suggested call may itself be flagged in favour of a third" {
  spots = repeated(1, "K1A") + repeated(2, "K1AB") + repeated(4, "K1ABC")
  expect verdicts(spots, 2) == ["K1A 1 K1AB 2", "K1AB 2 K1ABC 4", "K1AB 2 K1ABC 4"]
}

test "a known call isn't flagged, but can still be suggested" {
  spots = repeated(1, "K1A") + repeated(2, "K1AB") + repeated(4, "K1ABC")
  expect verdicts(spots, 2, known: ["K1AB"]) == ["K1A 1 K1AB 2"]
  expect verdicts(spots, 2, known: ["K1A", "W9XYZ"]) == ["K1AB 2 K1ABC 4", "K1AB 2 K1ABC 4"]
}

test "a known call goes ahead of one that isn't, however often that was heard" {
  count = each(3, 4, 5)
  (listed, unlisted) = each(("K1AC", "K1ABC"), ("K1ABC", "K1AC"))
  spots = repeated(1, "K1AB") + repeated(4, unlisted) + repeated(count, listed)
  for order in [spots, spots.reversed()] {
    expect verdicts(order, 3, known: [listed]) == ["K1AB 1 {listed} {count}"]
  }
}

test "of several known calls, the one heard most is suggested, and then the first in ASCII" {
  known: List<Text> = ["K1AA", "K1ABC", "W1AB"]
  spots = repeated(1, "K1AB") + repeated(4, "W1AB") + repeated(9, "K1XB") + repeated(3, "K1AA")
  expect verdicts(spots, 3, known) == ["K1AB 1 W1AB 4"]
  expect verdicts(spots + repeated(4, "K1ABC"), 3, known) == ["K1AB 1 K1ABC 4"]
}

test "a known call that falls short of the ratio isn't suggested, and flags nothing" {
  // K1AC is heard plenty of times elsewhere, which doesn't help it here.
  spots = repeated(2, "K1AB") + repeated(each(0..6), "K1AC") + repeated(9, "K1AC", time: 661)
  expect verdicts(spots, 3, known: ["K1AC"]).is_empty()
  expect verdicts(spots + repeated(6, "W1AB"), 3, known: ["K1AC"])
    == ["K1AB 2 W1AB 6", "K1AB 2 W1AB 6"]
}

test "a known call that's two edits away isn't suggested" {
  spots = repeated(1, "K1AB") + repeated(3, "W1AB") + repeated(9, "K1BA")
  expect verdicts(spots, 3, known: ["K1BA"]) == ["K1AB 1 W1AB 3"]
}

test "a busy call's stray spot is flagged in favour of a rare call, but not of several together" {
  busy = repeated(50, "K1AB", time: 0) + repeated(1, "K1AB")
  expect verdicts(busy + repeated(3, "K1AC"), 3) == ["K1AB 1 K1AC 3"]

  apart = repeated(2, "K1AC")
    + repeated(2, "W1AB")
    + repeated(1, "K1AC", time: 900)
    + repeated(1, "W1AB", time: 900)
  expect verdicts(busy + apart, 3).is_empty()
}

// The actions for the spots of K1AB, at a ratio of 2.
fn actions(others: [Spot], known: [Text] = []) -> List<Action> {
  rule_on_busts(repeated(1, "K1AB") + others, Settings {
    window: near,
    ratio: 2,
    known: calls(known),
  })
    .filter(ruling => "{ruling.bust.spot.call}" == "K1AB")
    .map(ruling => ruling.action)
}

test "it's a tie if another call that qualifies was heard just as often, unless just one is known" {
  known = each(List<Text>(), ["K1ABC"], ["W1AB"], ["K1ABC", "W1AB"])
  action: Action = if known.size == 1 { :fixed } else { :tie }
  expect actions(repeated(4, "K1ABC") + repeated(4, "W1AB"), known) == [action]
  expect actions(repeated(4, "K1ABC") + repeated(each(3, 5), "W1AB"), known) == [:fixed]
}

test "two known calls tie, even if a call that isn't known was heard more" {
  spots = repeated(2, "K1ABC") + repeated(2, "W1AB") + repeated(3, "K1XB")
  expect actions(spots) == [:fixed]
  expect actions(spots, ["K1ABC", "W1AB"]) == [:tie]
}

test "a known call settles a tie or a chain among the others, but only if it meets the ratio" {
  (others, action) = each(
    (repeated(4, "K1ABC") + repeated(4, "K1XB"), Action.tie),
    (repeated(4, "K1ABC") + repeated(8, "K1ABCD"), Action.chain),
  )
  expect actions(others + repeated(2, "W1AB"), ["W1AB"]) == [:fixed]
  expect actions(others + repeated(1, "W1AB"), ["W1AB"]) == [action]
}

test "a call that's two edits from the spot's makes no tie" {
  known = each(List<Text>(), ["K1ABC", "K1BA", "K1ABCD"])
  expect actions(repeated(4, "K1ABC") + repeated(4, each("K1BA", "K1ABCD")), known) == [:fixed]
}

test "it's a chain if the suggested call is outnumbered by the ratio, unless it's known" {
  spots = repeated(2, "K1ABC") + repeated(3, "K1ABCD")
  expect actions(spots) == [:fixed]
  expect actions(spots + repeated(1, "K1ABCD"), each(List<Text>(), ["K1ABCD"])) == [:chain]
  expect actions(spots + repeated(1, "K1ABCD"), ["K1ABC"]) == [:fixed]
}

test "a tie comes before a chain" {
  expect actions(repeated(2, "K1ABC") + repeated(2, "W1AB") + repeated(4, "K1ABCD")) == [:tie]
}

test "a chain is counted around the flagged spot, and not around the suggested call's" {
  // These are at opposite corners, so that one of them is never flagged.
  suggested =
    repeated(1, "K1ABC", hertz: 7100, time: 660) + repeated(1, "K1ABC", hertz: 6900, time: 540)
  expect actions(suggested + repeated(4, "K1ABCD", hertz: 6900, time: 540)) == [:chain]
  expect actions(suggested + repeated(4, "K1ABCD", hertz: 7101)) == [:fixed]
  expect actions(suggested + repeated(4, "K1ABCD", time: 661)) == [:fixed]

  // K1ABC's spots outside the window don't save it.
  expect actions(suggested + repeated(9, "K1ABC", time: 661) + repeated(4, "K1ABCD")) == [:chain]
}

test "it's a chain if every spot of the suggested call in the window is flagged" {
  // K1ABCD is outside K1AB's window. It flags K1ABC's spots at 7100, but not those at 7000.
  spots = repeated(2, "K1ABC", hertz: 7100) + repeated(8, "K1ABCD", hertz: 7200)
  expect actions(spots) == [:chain]
  expect actions(spots + repeated(1, "K1ABC")) == [:fixed]
  expect actions(spots, ["K1ABC"]) == [:fixed]
  expect actions(spots + repeated(2, "W1AB")) == [:tie]

  // An unflagged spot outside the window doesn't help, and a spot that's left as a tie is flagged.
  expect actions(spots + repeated(1, "K1ABC", time: 661)) == [:chain]
  expect actions(spots + repeated(8, "K1ABCE", hertz: 7200)) == [:chain]
}

fn spots_near(centre: Spot, spots: [Spot], hertz: Int, seconds: Int) -> List<Spot> {
  spots.filter(
    other => (Int(other.hertz) - Int(centre.hertz)).abs() <= hertz
      and (Int(other.time) - Int(centre.time)).abs() <= seconds
  )
}

// Follows SPEC.md, and README.md for known calls. It uses none of the program's code.
fn model(spots: [Spot], hertz: Int, seconds: Int, hundredths: Int, known: [Text]) -> List<Bust> {
  all_calls = Set.of(spots.map(spot => spot.call)).keys().sorted_by(call => "{call}")
  var busts = List<Bust>()
  for spot in spots.sorted_by(each => (each.time, each.hertz, "{each.call}")) {
    nearby = spots_near(spot, spots, hertz, seconds)
    heard = nearby.count(other => other.call == spot.call)
    var likely_call = spot.call, likely_heard = 0
    for call in all_calls {
      count = nearby.count(other => other.call == call)
      if count > likely_heard and edit_distance("{call}", "{spot.call}") == 1 {
        (likely_call, likely_heard) = (call, count)
      }
    }

    if likely_heard * 100 < heard * hundredths or known.has("{spot.call}") { continue }

    // The spot is flagged. A known call takes the suggestion's place, if it meets the ratio too.
    var known_heard = 0
    for call in all_calls.filter(each => known.has("{each}")) {
      count = nearby.count(other => other.call == call)
      if count > known_heard
          and count * 100 >= heard * hundredths
          and edit_distance("{call}", "{spot.call}") == 1 {
        (likely_call, likely_heard, known_heard) = (call, count, count)
      }
    }

    busts.push(Bust { spot, heard, likely_call, likely_heard })
  }

  busts
}

// Follows README.md's table of actions, given the spots in the window around the bust.
fn model_action(
  bust: Bust,
  busts: [Bust],
  nearby: [Spot],
  hundredths: Int,
  known: [Text],
) -> Action {
  (flagged, suggested) = ("{bust.spot.call}", "{bust.likely_call}")
  var counts = Map<Text, Int>()
  for spot in nearby { counts.increment("{spot.call}") }
  if known.has(suggested) { counts.retain((call, _) => known.has(call)) }
  is_tied = counts.any(
    (call, count) => call != suggested
      and edit_distance(call, flagged) == 1
      and count == bust.likely_heard
  )
  is_doubtful = counts.any(
    (call, count) => edit_distance(call, suggested) == 1
      and count * 100 >= bust.likely_heard * hundredths
  )
  is_all_flagged = nearby
    .filter(spot => spot.call == bust.likely_call)
    .all(spot => busts.any(other => other.spot == spot))
  if is_tied { return :tie }
  if is_all_flagged or (is_doubtful and not known.has(suggested)) { :chain } else { :fixed }
}

// A few calls in a small space, so that windows overlap and counts tie.
const sample_calls: List<Text> = ["K1AB", "K1AC", "K1A", "K1ABC", "K1BA", "W1AB"]
type Small = Int where 0 <= it < 6
data Burst { call: Small, hertz: Small, time: Small, repeats: Small }

test "matches a plain model" (
  bursts: List<Burst>,
  hertz: Small,
  seconds: Small,
  quarters: Small,
  listed: List<Small>,
  busy: Small?,
) {
  // A call that's busy somewhere else makes its rivals rare, which are searched in another way.
  crowd = if busy is some(at) { repeated(6 * rarity, sample_calls[at], 50, 50) } else { [] }
  spots = crowd + bursts.flat_map(
    burst => repeated(
      burst.repeats + 1,
      sample_calls[burst.call],
      u64(burst.hertz),
      u32(burst.time),
    )
  )
  hundredths = 125 + 25 * quarters
  window = Window { hertz: u64(hertz), seconds }
  for known in [List<Text>(), listed.map(at => sample_calls[at])] {
    settings = Settings { window, ratio: Ratio.units(hundredths), known: calls(known) }
    busts = model(spots, hertz, seconds, hundredths, known)
    expect find_busts(spots, settings) == busts
    expect rule_on_busts(spots, settings) == busts.map(bust => {
      nearby = spots_near(bust.spot, spots, hertz, seconds)
      Ruling { bust, action: model_action(bust, busts, nearby, hundredths, known) }
    })
  }
}
