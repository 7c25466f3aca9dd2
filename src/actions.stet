// Decides which busts are safe to correct.
part of busts

pub type Action =
  | tie    // Another call would do as well as the suggested one.
  | chain  // The suggested call looks misheard too.
  | fixed

pub data Ruling { bust: Bust, action: Action }

// Whether another call qualifies for the spot, and was heard just as often as the suggested one.
pub spec fn is_tie(bust: Bust, spots: [Spot], window: Window, ratio: Ratio) -> Bool {
  any other in spots {
    other.call != bust.likely_call
      and qualifies(other.call, bust.spot, spots, window, ratio)
      and times_heard(spots, other.call, bust.spot, window) == bust.likely_heard
  }
}

// Whether a call one edit from the suggested one was heard the ratio times as often, around the
// flagged spot.
pub spec fn is_outnumbered(bust: Bust, spots: [Spot], window: Window, ratio: Ratio) -> Bool {
  any other in spots {
    one_edit_apart(other.call.characters(), bust.likely_call.characters())
      and times_heard(spots, other.call, bust.spot, window) * 100 >= bust.likely_heard * ratio.units
  }
}

pub spec fn action_due(
  bust: Bust,
  spots: [Spot],
  window: Window,
  ratio: Ratio,
  known: Set<Call>,
) -> Action {
  if is_tie(bust, spots, window, ratio) { return :tie }
  if not known.has(bust.likely_call) and is_outnumbered(bust, spots, window, ratio) {
    return :chain
  }

  :fixed
}

// Returns the busts that `find_busts` does, each with what to do about it.
pub fn rule_on_busts(
  spots: [Spot],
  window: Window,
  ratio: Ratio,
  known: Set<Call>,
) -> List<Ruling> {
  claim result.map(ruling => ruling.bust) == find_busts(spots, window, ratio, known)
  claim every ruling in result {
    ruling.action == action_due(ruling.bust, spots, window, ratio, known)
  }

  claim never panics
  claim terminates

  search = Search(spots, window, ratio, known)
  busts = search.busts_in_order()
  neighbours = search.neighbours_for(busts)
  parallel.map(busts, bust => Ruling { bust, action: search.action(bust, neighbours) })
}

// A station that's one edit from some call. No window holds more than `limit` of its spots, which
// rules out most of a busy call's neighbours without a count.
data Neighbour { id: Size, limit: Size }

// Looks up each flagged or suggested call just once, since a busy one may be in most of the busts.
fn Search.neighbours_for(self, busts: [Bust]) -> Map<Call, List<Neighbour>> {
  limits = parallel.map(@stations, station => station.track.count_limit(@window))
  var neighbours = Map<Call, List<Neighbour>>()
  for bust in busts {
    for call in [bust.spot.call, bust.likely_call] {
      if not neighbours.has(call) { neighbours[call] = @neighbours_of(call, limits) }
    }
  }

  neighbours
}

fn Search.neighbours_of(self, call: Call, limits: [Size]) -> List<Neighbour> {
  @rivals.candidates(call)
    .filter(id => @stations[id].call.is_one_edit_from(call))
    .map(id => Neighbour { id, limit: limits[id] })
}

fn Search.action(self, bust: Bust, neighbours: Map<Call, List<Neighbour>>) -> Action {
  proved require is_justified(bust, @spots, @window, @ratio)
  claim result == action_due(bust, @spots, @window, @ratio, @known)

  if neighbours[bust.spot.call].any(other => @ties(other, bust)) { return :tie }
  if @known.has(bust.likely_call) { return :fixed }
  if neighbours[bust.likely_call].any(other => @outdoes(other, bust)) { return :chain }
  :fixed
}

fn Search.ties(self, other: Neighbour, bust: Bust) -> Bool {
  other.limit >= bust.likely_heard
    and @stations[other.id].call != bust.likely_call
    and @heard_around(other, bust) == bust.likely_heard
}

fn Search.outdoes(self, other: Neighbour, bust: Bust) -> Bool {
  outnumbers(other.limit, bust.likely_heard, @ratio)
    and outnumbers(@heard_around(other, bust), bust.likely_heard, @ratio)
}

fn Search.heard_around(self, other: Neighbour, bust: Bust) -> Size {
  @stations[other.id].track.count_around(bust.spot, @window)
}
