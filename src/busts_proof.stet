// The terms and lemmas that prove find_busts's claims. None of them is part of what it promises.
part of busts

spec fn Search.is_right(self, bust: Bust) -> Bool {
  opaque
  is_justified(bust, @spots, @window, @ratio)
    and is_best(bust, @spots, @window, @ratio)
    and not @known.has(bust.spot.call)
}

spec fn Search.busts_due(self, spot: Spot, copies: Int) -> Int {
  if is_suspect(spot, @spots, @window, @ratio) and not @known.has(spot.call) { copies } else { 0 }
}

// Whether there's one bust for each of these spots that's suspect, and no other.
spec fn Search.reports_all(self, busts: [Bust], spots: [Spot]) -> Bool {
  every spot: Spot {
    times_reported(busts, spot) == @busts_due(spot, spots.count_of(spot))
  }
}

spec fn copies_in(stations: [Station], spot: Spot) -> Int {
  stations.sum(station => station.track.spots.count_of(spot))
}

// Whether there's a verdict for each of the track's spots, and each bust among them is justified.
spec fn Search.are_justified(self, verdicts: [Bust?], track: Track) -> Bool {
  verdicts.size == track.spots.size and every at, verdict in verdicts {
    if verdict is some(bust) {
      bust.spot == track.spots[at] and is_justified(bust, @spots, @window, @ratio)
    }
  }
}

// Whether the spot's verdict is a bust that's as good as this call, if the call qualifies.
spec fn Search.allows_for(self, verdict: Bust?, spot: Spot, call: Call) -> Bool {
  if qualifies(call, spot, @spots, @window, @ratio) {
    verdict is some(bust) and bust.is_as_good_as(call, times_heard(@spots, call, spot, @window))
  }
}

spec fn Search.allow_for(self, verdicts: [Bust?], track: Track, call: Call) -> Bool {
  verdicts.size == track.spots.size
    and every at, spot in track.spots { @allows_for(verdicts[at], spot, call) }
}

spec fn Search.are_counts(self, counts: [Size], call: Call, centres: Track) -> Bool {
  counts.size == centres.spots.size and every at, centre in centres.spots {
    counts[at] == times_heard(@spots, call, centre, @window)
  }
}

// The index leaves out the stations that are too rare to outnumber even one spot.
proof fn only_indexed_calls_qualify(search: Search, spot: Spot, id: Size) {
  require search.spots.has(spot), id < search.stations.size

  spec rival = search.stations[id]
  claim if qualifies(rival.call, spot, search.spots, search.window, search.ratio) {
    search.rivals.has(rival.call, id)
  }

  prove rival.is_from(search.spots)
  prove times_heard(search.spots, rival.call, spot, search.window) <= rival.track.spots.size
}

proof fn groups_hold_every_copy(
  spots: [Spot],
  by_call: Map<Call, List<Spot>>,
  stations: [Station],
  spot: Spot,
) {
  require every each in spots { by_call.has(each.call) }
  require every call, group in by_call { identical(group, spots.filter(each => each.call == call)) }
  require stations.size == by_call.size
  require every at, group in by_call.entry_list() {
    is_permutation(stations[at].track.spots, group.value)
  }

  claim copies_in(stations, spot) == spots.count_of(spot)

  sum_by_groups(spots, each => each.call, by_call, each => Int(each == spot))
}

proof fn reports_follow_verdicts(search: Search, verdicts: [Bust?], spots: [Spot]) {
  require verdicts.size == spots.size
  require every spot in spots { not search.known.has(spot.call) }
  require every at, verdict in verdicts {
    if verdict is some(bust) { bust.spot == spots[at] }
  }

  require every at, spot in spots {
    (verdicts[at] is not none) == is_suspect(spot, search.spots, search.window, search.ratio)
  }

  claim search.reports_all(verdicts.filter_map(bust => bust), spots)

  last = spots.size - 1
  if last >= 0 {
    reports_follow_verdicts(search, verdicts[..last], spots[..last])
  }
}

proof fn reports_add_up(search: Search, stations: [Station], found: [List<Bust>]) {
  require found.size == stations.size
  require every at, station in stations { search.reports_all(found[at], station.track.spots) }
  claim every spot: Spot {
    times_reported(found.flat_map(each => each), spot)
      == search.busts_due(spot, copies_in(stations, spot))
  }

  last = found.size - 1
  if last >= 0 { reports_add_up(search, stations[..last], found[..last]) }
}
