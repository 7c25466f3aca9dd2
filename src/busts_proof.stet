// The terms and lemmas that prove the claims of find_busts and rule_on_busts. None of them is part
// of what those promise.
part of busts

spec fn Search.is_right(self, bust: Bust) -> Bool {
  opaque
  is_justified(bust, @spots, @settings)
    and is_best(bust, @spots, @settings)
    and not @settings.known.has(bust.spot.call)
}

spec fn Search.busts_due(self, spot: Spot, copies: Int) -> Int {
  if is_suspect(spot, @spots, @settings) and not @settings.known.has(spot.call) {
    copies
  } else {
    0
  }
}

// Whether there's one bust for each of these spots that's suspect, and no other.
spec fn Search.reports_all(self, busts: [Bust], spots: [Spot]) -> Bool {
  every spot: Spot {
    times_reported(busts, spot) == @busts_due(spot, spots.count_of(spot))
  }
}

spec fn copies_in(stations: [Station], spot: Spot) -> Int {
  stations.sum(station => station.track.spots.count_of(spot))
}

// Whether the verdict is either no bust, or one for this spot that's justified.
spec fn Search.is_verdict_on(self, verdict: Bust?, spot: Spot) -> Bool {
  if verdict is some(bust) { bust.spot == spot and is_justified(bust, @spots, @settings) }
}

// Whether there's such a verdict for each of the track's spots.
spec fn Search.are_justified(self, verdicts: [Bust?], track: Track) -> Bool {
  verdicts.size == track.spots.size
    and every at, verdict in verdicts { @is_verdict_on(verdict, track.spots[at]) }
}

// Whether the spot's verdict is a bust that's as good as this call, if the call qualifies.
spec fn Search.is_tried_at(self, verdict: Bust?, spot: Spot, call: Call) -> Bool {
  if qualifies(call, spot, @spots, @settings) {
    verdict is some(bust)
      and bust.is_as_good_as(
        call,
        times_heard(@spots, call, spot, @settings.window),
        @settings.known,
      )
  }
}

spec fn Search.is_tried_everywhere(self, verdicts: [Bust?], track: Track, call: Call) -> Bool {
  verdicts.size == track.spots.size
    and every at, spot in track.spots { @is_tried_at(verdicts[at], spot, call) }
}

spec fn Search.are_tried(self, verdicts: [Bust?], track: Track, ids: [Size]) -> Bool {
  every id, rival in @stations {
    if ids.has(id) { @is_tried_everywhere(verdicts, track, rival.call) }
  }
}

// Whether the new verdicts are justified, and no call that had been tried has to be tried again.
spec fn Search.is_progress(self, before: [Bust?], after: [Bust?], track: Track) -> Bool {
  @are_justified(after, track) and every call: Call {
    if @is_tried_everywhere(before, track, call) { @is_tried_everywhere(after, track, call) }
  }
}

spec fn Search.are_rival_ids(self, ids: [Size], call: Call) -> Bool {
  every id in ids {
    id < @stations.size
      and @stations[id].call != call
      and one_edit_apart(@stations[id].call.characters(), call.characters())
  }
}

spec fn Search.are_counts(self, counts: [Size], call: Call, centres: Track) -> Bool {
  counts.size == centres.spots.size and every at, centre in centres.spots {
    counts[at] == times_heard(@spots, call, centre, @settings.window)
  }
}

spec fn Search.only_qualifies_at(self, call: Call, track: Track, positions: [Size]) -> Bool {
  every at, spot in track.spots {
    if qualifies(call, spot, @spots, @settings) { positions.has(at) }
  }
}

spec fn Search.is_limit(self, limit: Int, call: Call) -> Bool {
  every centre: Spot { times_heard(@spots, call, centre, @settings.window) <= limit }
}

// Whether these are all one edit from the call, and include every such station that's indexed.
spec fn Search.are_rivals(self, rivals: [Rival], call: Call) -> Bool {
  opaque
  (every rival in rivals {
    rival.id < @stations.size
      and one_edit_apart(@stations[rival.id].call.characters(), call.characters())
      and @is_limit(rival.limit, @stations[rival.id].call)
  })
    and every id, station in @stations {
      if @index.has(station.call, id)
          and one_edit_apart(station.call.characters(), call.characters()) {
        any rival in rivals { rival.id == id }
      }
    }
}

spec fn Search.covers(self, rivals_of: Map<Call, List<Rival>>, call: Call) -> Bool {
  rivals_of.get(call) is some(rivals) and @are_rivals(rivals, call)
}

spec fn Search.flagged_spots(self) -> [Spot] {
  @spots.filter(spot => is_suspect(spot, @spots, @settings) and not @settings.known.has(spot.call))
}

// Whether each call's track has just its flagged spots, and a call with no track has none.
spec fn Search.are_flagged(self, tracks: Map<Call, Track>) -> Bool {
  every call: Call {
    every centre: Spot {
      times_heard(@flagged_spots(), call, centre, @settings.window)
        == if tracks.get(call) is some(track) {
          track.spots.count(spot => @settings.window.holds(centre, spot))
        } else {
          0
        }
    }
  }
}

proof fn reported_spots_are_the_flagged(search: Search, busts: [Bust]) {
  require search.reports_all(busts, search.spots)
  claim is_permutation(busts.map(bust => bust.spot), search.flagged_spots())
}

proof fn tracks_have_every_hearing(search: Search, flagged: [Spot], tracks: Map<Call, Track>) {
  require is_permutation(flagged, search.flagged_spots())
  require every spot in flagged { tracks.has(spot.call) }
  require every call, track in tracks {
    is_permutation(track.spots, flagged.filter(spot => spot.call == call))
  }

  claim search.are_flagged(tracks)

  prove every call, track in tracks {
    every centre: Spot {
      times_heard(flagged, call, centre, search.settings.window)
        == track.spots.count(spot => search.settings.window.holds(centre, spot))
    }
  } by {
    track_has_every_hearing(flagged, Station { call, track }, centre, search.settings.window)
  }
}

proof fn fixed_spots_have_a_witness(search: Search, busts: [Bust], rulings: [Ruling]) {
  require search.reports_all(busts, search.spots)
  require every bust in busts { is_justified(bust, search.spots, search.settings) }

  require rulings.size == busts.size
  require every at, ruling in rulings {
    ruling.bust == busts[at]
      and ruling.action == action_due(ruling.bust, search.spots, search.settings)
  }

  claim every ruling in rulings {
    if ruling.action is :fixed {
      any witness in search.spots {
        witness.call == ruling.bust.likely_call
          and search.settings.window.holds(ruling.bust.spot, witness)
          and every other in rulings { other.bust.spot != witness }
      }
    }
  }

  prove every bust in busts { search.busts_due(bust.spot, 1) == 1 } by {
    prove times_reported(busts, bust.spot) > 0
  }

  prove every bust in busts {
    if action_due(bust, search.spots, search.settings) is :fixed {
      any witness in search.spots {
        witness.call == bust.likely_call
          and search.settings.window.holds(bust.spot, witness)
          and search.busts_due(witness, 1) == 0
      }
    }
  } by {
    prove bust.likely_heard > 0
    cases search.settings.known.has(bust.likely_call)
  }

  prove every ruling in rulings { busts.has(ruling.bust) }
}

proof fn all_suspect_if_counts_agree(search: Search, bust: Bust) {
  require is_justified(bust, search.spots, search.settings)
  require not search.settings.known.has(bust.likely_call)
  claim bust.likely_heard > 0
  claim is_all_suspect(bust, search.spots, search.settings)
    == (times_heard(search.flagged_spots(), bust.likely_call, bust.spot, search.settings.window)
      == bust.likely_heard)
}

// A call that's one edit away, but isn't among these rivals, can't outnumber even one spot.
proof fn only_rivals_are_heard_enough(search: Search, rivals: [Rival], call: Call, centre: Spot) {
  require search.are_rivals(rivals, call)
  claim every spot in search.spots {
    if one_edit_apart(spot.call.characters(), call.characters())
        and times_heard(search.spots, spot.call, centre, search.settings.window) * 100
          >= search.settings.ratio.units {
      any rival in rivals {
        rival.id < search.stations.size and search.stations[rival.id].call == spot.call
      }
    }
  }

  // Each rival that was heard is some spot's call.
  claim every rival in rivals {
    if rival.id < search.stations.size
        and times_heard(
          search.spots,
          search.stations[rival.id].call,
          centre,
          search.settings.window,
        ) > 0 {
      any spot in search.spots { spot.call == search.stations[rival.id].call }
    }
  }

  prove every station in search.stations {
    times_heard(search.spots, station.call, centre, search.settings.window)
      <= station.track.spots.size
  } by {
    track_has_every_hearing(search.spots, station, centre, search.settings.window)
  }
}

proof fn best_is_as_good_as_any(best: Bust, other: Bust, spots: [Spot], settings: Settings) {
  require is_best(best, spots, settings), is_justified(other, spots, settings)
  claim if best.spot == other.spot {
    best.is_as_good_as(other.likely_call, other.likely_heard, settings.known)
  }
}

// If the best call with a list isn't known, no known call qualifies, so the counts alone chose it.
proof fn unknown_suggestion_is_the_usual_one(
  listed: Bust,
  usual: Bust,
  spots: [Spot],
  settings: Settings,
  no_list: Settings,
) {
  require no_list.window == settings.window, no_list.ratio == settings.ratio
  require every call: Call { not no_list.known.has(call) }
  require is_justified(listed, spots, settings), is_best(listed, spots, settings)
  require is_justified(usual, spots, no_list), is_best(usual, spots, no_list)
  claim if listed.spot == usual.spot and not settings.known.has(listed.likely_call) {
    listed == usual and action_due(listed, spots, settings) == action_due(usual, spots, no_list)
  }

  best_is_as_good_as_any(listed, usual, spots, settings)
  best_is_as_good_as_any(usual, listed, spots, no_list)
}

proof fn track_has_every_hearing(spots: [Spot], station: Station, centre: Spot, window: Window) {
  require station.is_from(spots)
  claim times_heard(spots, station.call, centre, window)
    == station.track.spots.count(spot => window.holds(centre, spot))
}

proof fn pool_has_every_hearing(search: Search, ids: [Size], id: Size, centre: Spot) {
  require ids.has(id), every each in ids { each < search.stations.size }
  claim times_heard(search.spots, search.stations[id].call, centre, search.settings.window)
    <= ids
      .flat_map(each => search.stations[each].track.spots)
      .count(spot => search.settings.window.holds(centre, spot))

  track_has_every_hearing(search.spots, search.stations[id], centre, search.settings.window)
  last = ids.size - 1
  if ids[last] != id { pool_has_every_hearing(search, ids[..last], id, centre) }
}

// The index leaves out the stations that are too rare to outnumber even one spot.
proof fn only_indexed_calls_qualify(search: Search, spot: Spot, id: Size) {
  require search.spots.has(spot), id < search.stations.size

  spec rival = search.stations[id]
  claim if qualifies(rival.call, spot, search.spots, search.settings) {
    search.index.has(rival.call, id)
  }

  track_has_every_hearing(search.spots, rival, spot, search.settings.window)
}

proof fn groups_hold_every_copy(
  spots: [Spot],
  by_call: Map<Call, List<Spot>>,
  stations: [Station],
  spot: Spot,
) {
  require every each in spots { by_call.has(each.call) }
  require every call, group in by_call { identical(group, spots.filter(each => each.call == call)) }
  require stations.size == by_call.size
  require every at, group in by_call.entry_list() {
    is_permutation(stations[at].track.spots, group.value)
  }

  claim copies_in(stations, spot) == spots.count_of(spot)

  sum_by_groups(spots, each => each.call, by_call, each => Int(each == spot))
}

proof fn reports_follow_verdicts(search: Search, verdicts: [Bust?], spots: [Spot]) {
  require verdicts.size == spots.size
  require every spot in spots { not search.settings.known.has(spot.call) }
  require every at, verdict in verdicts {
    if verdict is some(bust) { bust.spot == spots[at] }
  }

  require every at, spot in spots {
    (verdicts[at] is not none) == is_suspect(spot, search.spots, search.settings)
  }

  claim search.reports_all(verdicts.filter_map(bust => bust), spots)

  last = spots.size - 1
  if last >= 0 {
    reports_follow_verdicts(search, verdicts[..last], spots[..last])
  }
}

proof fn reports_add_up(search: Search, stations: [Station], found: [List<Bust>]) {
  require found.size == stations.size
  require every at, station in stations { search.reports_all(found[at], station.track.spots) }
  claim every spot: Spot {
    times_reported(found.flat_map(each => each), spot)
      == search.busts_due(spot, copies_in(stations, spot))
  }

  last = found.size - 1
  if last >= 0 { reports_add_up(search, stations[..last], found[..last]) }
}
