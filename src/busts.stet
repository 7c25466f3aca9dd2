// Decides which spots were probably misheard.
//
// A station is a call with all of its spots. A call's rivals are the stations that are one edit
// from it, and a rival qualifies for a spot if it was heard often enough in the window around it.
part actions, busts_proof, rare_rivals

import parallel
import ./callsign { Call, one_edit_apart }
import ./similar { SimilarCalls }
import ./spot { Spot }
import ./window { Track, Window }

// How many times as often a call has to be heard. At 1, two calls that were heard equally often
// would each be flagged in favour of the other.
pub type Ratio = Decimal(2) where it > 1, "must be more than 1"

// What the operator chooses. The known calls are real ones, from the operator's lists.
pub data Settings { window: Window, ratio: Ratio, known: Set<Call> }

// Both counts are of the spots in the window around `spot`, so `heard` includes the spot itself.
pub data Bust { spot: Spot, heard: Size, likely_call: Call, likely_heard: Size }

spec fn times_heard(spots: [Spot], call: Call, centre: Spot, window: Window) -> Int {
  spots.count(spot => spot.call == call and window.holds(centre, spot))
}

// Whether the spots bear out all that the bust says.
pub spec fn is_justified(bust: Bust, spots: [Spot], settings: Settings) -> Bool {
  spots.has(bust.spot)
    and bust.likely_call != bust.spot.call
    and one_edit_apart(bust.likely_call.characters(), bust.spot.call.characters())
    and bust.heard == times_heard(spots, bust.spot.call, bust.spot, settings.window)
    and bust.likely_heard == times_heard(spots, bust.likely_call, bust.spot, settings.window)
    and bust.likely_heard * 100 >= bust.heard * settings.ratio.units
}

// Whether the call is one edit from the spot's, and was heard often enough around it.
spec fn qualifies(call: Call, spot: Spot, spots: [Spot], settings: Settings) -> Bool {
  one_edit_apart(call.characters(), spot.call.characters())
    and times_heard(spots, call, spot, settings.window) * 100
      >= times_heard(spots, spot.call, spot, settings.window) * settings.ratio.units
}

// Whether any call in the file qualifies to replace the spot's.
pub spec fn is_suspect(spot: Spot, spots: [Spot], settings: Settings) -> Bool {
  opaque
  any other in spots { qualifies(other.call, spot, spots, settings) }
}

spec fn times_reported(busts: [Bust], spot: Spot) -> Int { busts.count(bust => bust.spot == spot) }

// If just one of the two calls is known, whether that's the suggested one. Otherwise, whether the
// suggested call was heard more than this one, or as often and is no later in ASCII.
spec fn Bust.is_as_good_as(self, call: Call, heard: Int, known: Set<Call>) -> Bool {
  if known.has(@likely_call) != known.has(call) { return known.has(@likely_call) }
  @likely_heard > heard or (@likely_heard == heard and @likely_call <= call)
}

// Whether no call that qualifies would be a better suggestion.
pub spec fn is_best(bust: Bust, spots: [Spot], settings: Settings) -> Bool {
  opaque
  every other in spots {
    if qualifies(other.call, bust.spot, spots, settings) {
      bust.is_as_good_as(
        other.call,
        times_heard(spots, other.call, bust.spot, settings.window),
        settings.known,
      )
    }
  }
}

// Returns a bust for each spot that has one, in order of time, then frequency, then call. The known
// calls have none, and are suggested ahead of the others that qualify.
pub fn find_busts(spots: [Spot], settings: Settings) -> List<Bust> {
  claim every bust in result { is_justified(bust, spots, settings) }
  claim every bust in result { is_best(bust, spots, settings) }
  claim every bust in result { not settings.known.has(bust.spot.call) }

  // No bust is missed or repeated. Identical records are different spots, so each gets a bust.
  claim every spot: Spot {
    times_reported(result, spot)
      == if is_suspect(spot, spots, settings) and not settings.known.has(spot.call) {
        spots.count_of(spot)
      } else {
        0
      }
  }

  claim result.sorted(
    (a, b) => (a.spot.time, a.spot.hertz, a.spot.call) < (b.spot.time, b.spot.hertz, b.spot.call)
  )

  // Whatever the settings, nobody loses a spot to a call that wasn't heard more often there.
  claim every bust in result { bust.likely_heard > bust.heard >= 1 }
  claim never panics
  claim terminates

  Search(spots, settings).busts_in_order()
}

// So identical records always get the same bust.
pub proof fn one_bust_for_a_spot(a: Bust, b: Bust, spots: [Spot], settings: Settings) {
  require is_justified(a, spots, settings), is_best(a, spots, settings)
  require is_justified(b, spots, settings), is_best(b, spots, settings)
  claim if a.spot == b.spot { a == b }

  best_is_as_good_as_any(a, b, spots, settings)
  best_is_as_good_as_any(b, a, spots, settings)
}

fn outnumbers(count: Size, other_count: Size, ratio: Ratio) -> Bool {
  i128(count) * 100 >= i128(other_count) * i128(ratio.units)
}

type Station { call: Call, track: Track }

// Whether the station's track has all the spots of its call, and no others.
spec fn Station.is_from(self, spots: [Spot]) -> Bool {
  is_permutation(@track.spots, spots.filter(spot => spot.call == @call))
}

fn stations_in(spots: [Spot]) -> List<Station> {
  claim every station in result { station.is_from(spots) }
  claim every spot in spots {
    any station in result { station.call == spot.call }
  }

  claim every spot: Spot { copies_in(result, spot) == spots.count_of(spot) }

  by_call = spots.group_by(spot => spot.call)
  groups = by_call.entry_list()
  stations = parallel.map(groups, group => Station { call: group.key, track: Track(group.value) })
  prove every spot: Spot { copies_in(stations, spot) == spots.count_of(spot) } by {
    groups_hold_every_copy(spots, by_call, stations, spot)
  }

  stations
}

type Search {
  spots: ProofOnly<List<Spot>>,
  settings: Settings,
  stations: List<Station>,
  index: SimilarCalls,  // The stations that were heard often enough to be suggested.
}
  claim every station in @stations { station.is_from(@spots) }
  claim every spot in @spots {
    any station in @stations { station.call == spot.call }
  }
  claim every spot: Spot { copies_in(@stations, spot) == @spots.count_of(spot) }
  claim @index.ids_are_below(@stations.size)
  claim every id, station in @stations {
    if station.track.spots.size * 100 >= @settings.ratio.units { @index.has(station.call, id) }
  }

fn Search.new(spots: [Spot], settings: Settings) -> Search {
  claim result.spots == spots and identical(result.settings, settings)

  stations = stations_in(spots)
  var index = SimilarCalls()
  for id, station in stations {
    invariant index.ids_are_below(id)

    if outnumbers(station.track.spots.size, 1, settings.ratio) { index.add(station.call, id) }
  }

  Search { spots: proof_only(spots), settings, stations, index }
}

fn Search.busts_in_order(self) -> List<Bust> {
  var busts = @all_busts()
  busts.sort_by(bust => (bust.spot.time, bust.spot.hertz, bust.spot.call))
  busts
}

fn Search.all_busts(self) -> List<Bust> {
  claim every bust in result { @is_right(bust) }
  claim every spot: Spot {
    times_reported(result, spot) == @busts_due(spot, @spots.count_of(spot))
  }

  found = parallel.map(@stations, station => @busts_of(station))
  proof reports_add_up(self, @stations, found)
  found.flat_map(each => each)
}

fn Search.busts_of(self, station: Station) -> List<Bust> {
  proved require station.is_from(@spots)
  claim every bust in result { @is_right(bust) }
  claim @reports_all(result, station.track.spots)

  if @settings.known.has(station.call) { return [] }
  verdicts = @verdicts(station)
  proof reports_follow_verdicts(self, verdicts, station.track.spots)
  verdicts.filter_map(bust => bust)
}

// Returns the best bust, if there is one, for each spot in the station's track.
fn Search.verdicts(self, station: Station) -> List<Bust?> {
  proved require station.is_from(@spots)
  claim @are_justified(result, station.track)
  claim every other in @spots { @is_tried_everywhere(result, station.track, other.call) }

  own_counts = @count_around_each(station, station.track)
  var best = List.filled<Bust?>(own_counts.size, none)
  ids = @rival_ids(station.call)
  common = ids.filter(id => not @stations[id].is_rare_beside(station))
  rare = ids.filter(id => @stations[id].is_rare_beside(station))
  @try_common_rivals(edit best, station, own_counts, common)
  @try_rare_rivals(edit best, station, own_counts, rare)
  prove every id, rival in @stations { @is_tried_everywhere(best, station.track, rival.call) } by {
    prove every spot in station.track.spots {
      if qualifies(rival.call, spot, @spots, @settings) { ids.has(id) }
    } by {
      only_indexed_calls_qualify(self, spot, id)
    }
  }

  best
}

// Returns the call's rivals, apart from those with too few spots ever to be suggested.
fn Search.rival_ids(self, call: Call) -> List<Size> {
  claim @are_rival_ids(result, call)
  claim every id, station in @stations {
    if @index.has(station.call, id)
        and one_edit_apart(station.call.characters(), call.characters()) {
      result.has(id)
    }
  }

  @index.candidates(call).filter(id => @stations[id].call.is_one_edit_from(call))
}

// Tries each of these rivals at each of the station's spots.
fn Search.try_common_rivals(
  self,
  edit best: [Bust?],
  station: Station,
  own_counts: [Size],
  ids: [Size],
) {
  proved require station.is_from(@spots) and @are_counts(own_counts, station.call, station.track)
  proved require @are_rival_ids(ids, station.call) and @are_justified(best, station.track)
  claim @is_progress(old best, best, station.track) and @are_tried(best, station.track, ids)

  for id in ids {
    rival = @stations[id]
    counts = @count_around_each(rival, station.track)
    spec before = best
    for at, spot in station.track.spots {
      invariant @is_progress(before, best, station.track)
      invariant every earlier in 0..at {
        @is_tried_at(best[earlier], station.track.spots[earlier], rival.call)
      }

      @try_at(edit best[at], spot, own_counts[at], rival.call, counts[at])
    }
  }
}

// Suggests the rival for the spot, if it qualifies and is the best so far.
fn Search.try_at(self, edit best: Bust?, spot: Spot, heard: Size, rival: Call, rival_heard: Size) {
  proved require @spots.has(spot)
    and heard == times_heard(@spots, spot.call, spot, @settings.window)
  proved require rival != spot.call and one_edit_apart(rival.characters(), spot.call.characters())
  proved require rival_heard == times_heard(@spots, rival, spot, @settings.window)
  proved require @is_verdict_on(best, spot)
  claim @is_verdict_on(best, spot) and @is_tried_at(best, spot, rival)
  claim every call: Call {
    if @is_tried_at(old best, spot, call) { @is_tried_at(best, spot, call) }
  }

  if not outnumbers(rival_heard, heard, @settings.ratio) { return }
  bust = Bust { spot, heard, likely_call: rival, likely_heard: rival_heard }
  if bust.beats(best, @settings.known) { best = bust }
}

// Counts how often the station was heard around the centre.
fn Search.count_around(self, station: Station, centre: Spot) -> Size {
  proved require station.is_from(@spots)
  claim result == times_heard(@spots, station.call, centre, @settings.window)

  station.track.count_around(centre, @settings.window)
}

// Counts how often the station was heard around each of the centres.
fn Search.count_around_each(self, station: Station, centres: Track) -> List<Size> {
  proved require station.is_from(@spots)
  claim @are_counts(result, station.call, centres)

  station.track.count_around_each(centres, @settings.window)
}

// Of two suggestions for one spot, a known call wins, then the one that was heard more, and then
// the first in ASCII.
fn Bust.beats(self, best: Bust?, known: Set<Call>) -> Bool {
  other = best else return true
  is_known = known.has(@likely_call)
  if is_known != known.has(other.likely_call) { return is_known }
  (-@likely_heard, @likely_call) < (-other.likely_heard, other.likely_call)
}
