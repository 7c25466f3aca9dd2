// Decides which busts are safe to correct.
part of busts

pub type Action =
  | tie    // Another call would do as well as the suggested one.
  | chain  // The suggested call looks misheard too.
  | fixed

pub data Ruling { bust: Bust, action: Action }

// Whether another call qualifies for the spot, and was heard just as often as the suggested one.
pub spec fn is_tie(bust: Bust, spots: [Spot], window: Window, ratio: Ratio) -> Bool {
  any other in spots {
    other.call != bust.likely_call
      and qualifies(other.call, bust.spot, spots, window, ratio)
      and times_heard(spots, other.call, bust.spot, window) == bust.likely_heard
  }
}

// Whether a call one edit from the suggested one was heard the ratio times as often, around the
// flagged spot.
pub spec fn is_outnumbered(bust: Bust, spots: [Spot], window: Window, ratio: Ratio) -> Bool {
  any other in spots {
    one_edit_apart(other.call.characters(), bust.likely_call.characters())
      and times_heard(spots, other.call, bust.spot, window) * 100 >= bust.likely_heard * ratio.units
  }
}

pub spec fn action_due(
  bust: Bust,
  spots: [Spot],
  window: Window,
  ratio: Ratio,
  known: Set<Call>,
) -> Action {
  if is_tie(bust, spots, window, ratio) { return :tie }
  if not known.has(bust.likely_call) and is_outnumbered(bust, spots, window, ratio) {
    return :chain
  }

  :fixed
}

// Returns the busts that `find_busts` does, each with what to do about it.
pub fn rule_on_busts(
  spots: [Spot],
  window: Window,
  ratio: Ratio,
  known: Set<Call>,
) -> List<Ruling> {
  claim result.map(ruling => ruling.bust) == find_busts(spots, window, ratio, known)
  claim every ruling in result {
    ruling.action == action_due(ruling.bust, spots, window, ratio, known)
  }

  claim never panics
  claim terminates

  search = Search(spots, window, ratio, known)
  parallel.map(search.busts_in_order(), bust => Ruling { bust, action: search.action(bust) })
}

fn Search.action(self, bust: Bust) -> Action {
  proved require is_justified(bust, @spots, @window, @ratio)
  claim result == action_due(bust, @spots, @window, @ratio, @known)

  if @has_tie(bust) { return :tie }
  if not @known.has(bust.likely_call) and @outnumbers_suggestion(bust) { return :chain }
  :fixed
}

fn Search.has_tie(self, bust: Bust) -> Bool {
  proved require is_justified(bust, @spots, @window, @ratio)
  claim result == is_tie(bust, @spots, @window, @ratio)

  @rivals.candidates(bust.spot.call).any(id => {
    rival = @stations[id]
    rival.call != bust.likely_call
      and rival.call.is_one_edit_from(bust.spot.call)
      and rival.track.count_around(bust.spot, @window) == bust.likely_heard
  })
}

fn Search.outnumbers_suggestion(self, bust: Bust) -> Bool {
  proved require is_justified(bust, @spots, @window, @ratio)
  claim result == is_outnumbered(bust, @spots, @window, @ratio)

  @rivals.candidates(bust.likely_call).any(id => {
    rival = @stations[id]
    rival.call.is_one_edit_from(bust.likely_call)
      and outnumbers(rival.track.count_around(bust.spot, @window), bust.likely_heard, @ratio)
  })
}
