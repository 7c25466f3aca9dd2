// Decides which spots were probably misheard.
//
// A station is a call with all of its spots. A call's rivals are the stations that are one edit
// from it, and a rival qualifies for a spot if it was heard often enough in the window around it.
part actions, busts_proof

import parallel
import ./callsign { Call, one_edit_apart }
import ./similar { SimilarCalls }
import ./spot { Spot }
import ./window { Track, Window }

// How many times as often a call has to be heard. At 1, two calls that were heard equally often
// would each be flagged in favour of the other.
pub type Ratio = Decimal(2) where it > 1, "must be more than 1"

// What the operator chooses. The known calls are real ones, from the operator's lists.
pub data Settings { window: Window, ratio: Ratio, known: Set<Call> }

// Both counts are of the spots in the window around `spot`, so `heard` includes the spot itself.
pub data Bust { spot: Spot, heard: Size, likely_call: Call, likely_heard: Size }

spec fn times_heard(spots: [Spot], call: Call, centre: Spot, window: Window) -> Int {
  spots.count(spot => spot.call == call and window.holds(centre, spot))
}

// Whether the spots bear out all that the bust says.
pub spec fn is_justified(bust: Bust, spots: [Spot], settings: Settings) -> Bool {
  spots.has(bust.spot)
    and bust.likely_call != bust.spot.call
    and one_edit_apart(bust.likely_call.characters(), bust.spot.call.characters())
    and bust.heard == times_heard(spots, bust.spot.call, bust.spot, settings.window)
    and bust.likely_heard == times_heard(spots, bust.likely_call, bust.spot, settings.window)
    and bust.likely_heard * 100 >= bust.heard * settings.ratio.units
}

// Whether the call is one edit from the spot's, and was heard often enough around it.
spec fn qualifies(call: Call, spot: Spot, spots: [Spot], settings: Settings) -> Bool {
  one_edit_apart(call.characters(), spot.call.characters())
    and times_heard(spots, call, spot, settings.window) * 100
      >= times_heard(spots, spot.call, spot, settings.window) * settings.ratio.units
}

// Whether any call in the file qualifies to replace the spot's.
pub spec fn is_suspect(spot: Spot, spots: [Spot], settings: Settings) -> Bool {
  opaque
  any other in spots { qualifies(other.call, spot, spots, settings) }
}

spec fn times_reported(busts: [Bust], spot: Spot) -> Int { busts.count(bust => bust.spot == spot) }

// If just one of the two calls is known, whether that's the suggested one. Otherwise, whether the
// suggested call was heard more than this one, or as often and is no later in ASCII.
spec fn Bust.is_as_good_as(self, call: Call, heard: Int, known: Set<Call>) -> Bool {
  if known.has(@likely_call) != known.has(call) { return known.has(@likely_call) }
  @likely_heard > heard or (@likely_heard == heard and @likely_call <= call)
}

// Whether no call that qualifies would be a better suggestion.
pub spec fn is_best(bust: Bust, spots: [Spot], settings: Settings) -> Bool {
  opaque
  every other in spots {
    if qualifies(other.call, bust.spot, spots, settings) {
      bust.is_as_good_as(
        other.call,
        times_heard(spots, other.call, bust.spot, settings.window),
        settings.known,
      )
    }
  }
}

// Returns a bust for each spot that has one, in order of time, then frequency, then call. The known
// calls have none, and are suggested ahead of the others that qualify.
pub fn find_busts(spots: [Spot], settings: Settings) -> List<Bust> {
  claim every bust in result { is_justified(bust, spots, settings) }
  claim every bust in result { is_best(bust, spots, settings) }
  claim every bust in result { not settings.known.has(bust.spot.call) }

  // No bust is missed or repeated. Identical records are different spots, so each gets a bust.
  claim every spot: Spot {
    times_reported(result, spot)
      == if is_suspect(spot, spots, settings) and not settings.known.has(spot.call) {
        spots.count_of(spot)
      } else {
        0
      }
  }

  claim result.sorted(
    (a, b) => (a.spot.time, a.spot.hertz, a.spot.call) < (b.spot.time, b.spot.hertz, b.spot.call)
  )

  // Whatever the settings, nobody loses a spot to a call that wasn't heard more often there.
  claim every bust in result { bust.likely_heard > bust.heard >= 1 }
  claim never panics
  claim terminates

  Search(spots, settings).busts_in_order()
}

// So identical records always get the same bust.
pub proof fn one_bust_for_a_spot(a: Bust, b: Bust, spots: [Spot], settings: Settings) {
  require is_justified(a, spots, settings), is_best(a, spots, settings)
  require is_justified(b, spots, settings), is_best(b, spots, settings)
  claim if a.spot == b.spot { a == b }

  best_is_as_good_as_any(a, b, spots, settings)
  best_is_as_good_as_any(b, a, spots, settings)
}

fn outnumbers(count: Size, other_count: Size, ratio: Ratio) -> Bool {
  i128(count) * 100 >= i128(other_count) * i128(ratio.units)
}

type Station { call: Call, track: Track }

// Whether the station's track has all the spots of its call, and no others.
spec fn Station.is_from(self, spots: [Spot]) -> Bool {
  is_permutation(@track.spots, spots.filter(spot => spot.call == @call))
}

fn Station.positions(self) -> List<Size> { List.filled_by(@track.spots.size, at => Size(at)) }

// Whether this one has so few spots that copying them costs less than a count around the other's.
fn Station.is_rare_beside(self, other: Station) -> Bool {
  @track.spots.size <= other.track.spots.size / 8
}

fn stations_in(spots: [Spot]) -> List<Station> {
  claim every station in result { station.is_from(spots) }
  claim every spot in spots {
    any station in result { station.call == spot.call }
  }

  claim every spot: Spot { copies_in(result, spot) == spots.count_of(spot) }

  by_call = spots.group_by(spot => spot.call)
  groups = by_call.entry_list()
  stations = parallel.map(groups, group => Station { call: group.key, track: Track(group.value) })
  prove every spot: Spot { copies_in(stations, spot) == spots.count_of(spot) } by {
    groups_hold_every_copy(spots, by_call, stations, spot)
  }

  stations
}

type Search {
  spots: ProofOnly<List<Spot>>,
  settings: Settings,
  stations: List<Station>,
  index: SimilarCalls,  // The stations that were heard often enough to be suggested.
}
  claim every station in @stations { station.is_from(@spots) }
  claim every spot in @spots {
    any station in @stations { station.call == spot.call }
  }
  claim every spot: Spot { copies_in(@stations, spot) == @spots.count_of(spot) }
  claim @index.ids_are_below(@stations.size)
  claim every id, station in @stations {
    if station.track.spots.size * 100 >= @settings.ratio.units { @index.has(station.call, id) }
  }

fn Search.new(spots: [Spot], settings: Settings) -> Search {
  claim result.spots == spots and identical(result.settings, settings)

  stations = stations_in(spots)
  var index = SimilarCalls()
  for id, station in stations {
    invariant index.ids_are_below(id)

    if outnumbers(station.track.spots.size, 1, settings.ratio) { index.add(station.call, id) }
  }

  Search { spots: proof_only(spots), settings, stations, index }
}

fn Search.busts_in_order(self) -> List<Bust> {
  var busts = @all_busts()
  busts.sort_by(bust => (bust.spot.time, bust.spot.hertz, bust.spot.call))
  busts
}

fn Search.all_busts(self) -> List<Bust> {
  claim every bust in result { @is_right(bust) }
  claim every spot: Spot {
    times_reported(result, spot) == @busts_due(spot, @spots.count_of(spot))
  }

  found = parallel.map(@stations, station => @busts_of(station))
  proof reports_add_up(self, @stations, found)
  found.flat_map(each => each)
}

fn Search.busts_of(self, station: Station) -> List<Bust> {
  proved require station.is_from(@spots)
  claim every bust in result { @is_right(bust) }
  claim @reports_all(result, station.track.spots)

  if @settings.known.has(station.call) { return [] }
  verdicts = @verdicts(station)
  proof reports_follow_verdicts(self, verdicts, station.track.spots)
  verdicts.filter_map(bust => bust)
}

// Returns the best bust, if there is one, for each spot in the station's track.
fn Search.verdicts(self, station: Station) -> List<Bust?> {
  proved require station.is_from(@spots)
  claim @are_justified(result, station.track)
  claim every other in @spots { @is_tried_everywhere(result, station.track, other.call) }

  own_counts = @count_around_each(station, station.track)
  var best = List.filled<Bust?>(own_counts.size, none)
  ids = @rival_ids(station.call)
  everywhere = station.positions()
  contested =
    @contested_spots(station, own_counts, ids.filter(id => @stations[id].is_rare_beside(station)))
  for done, id in ids {
    invariant @are_justified(best, station.track)
    invariant every tried, rival in @stations {
      if ids[..done].has(tried) { @is_tried_everywhere(best, station.track, rival.call) }
    }

    rival = @stations[id]
    if rival.is_rare_beside(station) {
      counts = contested.map(at => @count_around(@stations[id], station.track.spots[at]))
      @try_rival(edit best, station, own_counts, rival.call, contested, counts)
    } else {
      counts = @count_around_each(rival, station.track)
      @try_rival(edit best, station, own_counts, rival.call, everywhere, counts)
    }
  }

  prove every id, rival in @stations { @is_tried_everywhere(best, station.track, rival.call) } by {
    prove every spot in station.track.spots {
      if qualifies(rival.call, spot, @spots, @settings) { ids.has(id) }
    } by {
      only_indexed_calls_qualify(self, spot, id)
    }
  }

  best
}

// Returns the call's rivals, apart from those with too few spots ever to be suggested.
fn Search.rival_ids(self, call: Call) -> List<Size> {
  claim every id in result {
    id < @stations.size
      and @stations[id].call != call
      and one_edit_apart(@stations[id].call.characters(), call.characters())
  }

  claim every id, station in @stations {
    if @index.has(station.call, id)
        and one_edit_apart(station.call.characters(), call.characters()) {
      result.has(id)
    }
  }

  @index.candidates(call).filter(id => @stations[id].call.is_one_edit_from(call))
}

// Returns the positions in the station's track where these rivals, taken together, outnumber it.
// None of them can qualify anywhere else. A busy call may have hundreds of rare rivals, but
// whatever the window, they can only contest a few of its spots for each of their own.
fn Search.contested_spots(self, station: Station, own_counts: [Size], ids: [Size]) -> List<Size> {
  proved require station.is_from(@spots) and @are_counts(own_counts, station.call, station.track)
  proved require every id in ids { id < @stations.size }
  claim every at in result { at < station.track.spots.size }
  claim every id in ids {
    @only_qualifies_at(@stations[id].call, station.track, result)
  }

  if ids.is_empty() { return [] }
  pool = Track(ids.flat_map(id => @stations[id].track.spots))
  pooled = pool.count_around_each(station.track, @settings.window)
  prove every id in ids {
    every at, centre in station.track.spots {
      if qualifies(@stations[id].call, centre, @spots, @settings) {
        pooled[at] * 100 >= own_counts[at] * @settings.ratio.units
      }
    }
  } by {
    pool_has_every_hearing(self, ids, id, centre)
    prove times_heard(@spots, @stations[id].call, centre, @settings.window) <= pooled[at]
  }

  station.positions().filter(at => outnumbers(pooled[at], own_counts[at], @settings.ratio))
}

// Suggests the rival wherever it qualifies and is the best so far. `counts` has how often it was
// heard around the spot at each of these positions in the station's track.
fn Search.try_rival(
  self,
  edit best: [Bust?],
  station: Station,
  own_counts: [Size],
  rival: Call,
  positions: [Size],
  counts: [Size],
) {
  proved require station.is_from(@spots)
  proved require rival != station.call
    and one_edit_apart(rival.characters(), station.call.characters())
  proved require @are_counts(own_counts, station.call, station.track)
  proved require counts.size == positions.size and every nth, at in positions {
    at < station.track.spots.size
      and counts[nth] == times_heard(@spots, rival, station.track.spots[at], @settings.window)
  }

  proved require @only_qualifies_at(rival, station.track, positions)
  proved require @are_justified(best, station.track)
  claim @are_justified(best, station.track) and @is_tried_everywhere(best, station.track, rival)
  claim every call: Call {
    if @is_tried_everywhere(old best, station.track, call) {
      @is_tried_everywhere(best, station.track, call)
    }
  }

  for nth, at in positions {
    invariant @are_justified(best, station.track)
    invariant every done in positions[..nth] {
      @is_tried_at(best[done], station.track.spots[done], rival)
    }

    invariant every call: Call {
      if @is_tried_everywhere(old best, station.track, call) {
        @is_tried_everywhere(best, station.track, call)
      }
    }

    (heard, likely_heard) = (own_counts[at], counts[nth])
    if not outnumbers(likely_heard, heard, @settings.ratio) { continue }
    bust = Bust { spot: station.track.spots[at], heard, likely_call: rival, likely_heard }
    if bust.beats(best[at], @settings.known) { best[at] = bust }
  }
}

// Counts how often the station was heard around the centre.
fn Search.count_around(self, station: Station, centre: Spot) -> Size {
  proved require station.is_from(@spots)
  claim result == times_heard(@spots, station.call, centre, @settings.window)

  proof track_has_every_hearing(@spots, station, centre, @settings.window)
  station.track.count_around(centre, @settings.window)
}

// Counts how often the station was heard around each of the centres.
fn Search.count_around_each(self, station: Station, centres: Track) -> List<Size> {
  proved require station.is_from(@spots)
  claim @are_counts(result, station.call, centres)

  station.track.count_around_each(centres, @settings.window)
}

// Of two suggestions for one spot, a known call wins, then the one that was heard more, and then
// the first in ASCII.
fn Bust.beats(self, best: Bust?, known: Set<Call>) -> Bool {
  other = best else return true
  is_known = known.has(@likely_call)
  if is_known != known.has(other.likely_call) { return is_known }
  (-@likely_heard, @likely_call) < (-other.likely_heard, other.likely_call)
}
