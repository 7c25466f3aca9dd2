// Decides which spots were probably misheard.
import parallel
import ./callsign { Call, one_edit_apart }
import ./similar { SimilarCalls }
import ./spot { Spot }
import ./window { Track, Window, counts_around }

// How many times as often a call has to be heard. At 1, two calls that were heard equally often
// would each be flagged in favour of the other.
pub type Ratio = Decimal(2) where it > 1, "must be more than 1"

// Both counts are of the spots in the window around `spot`, so `heard` includes the spot itself.
pub data Bust { spot: Spot, heard: Size, likely_call: Call, likely_heard: Size }

spec fn times_heard(spots: [Spot], call: Call, centre: Spot, window: Window) -> Int {
  spots.count(spot => spot.call == call and window.holds(centre, spot))
}

// Whether the spots bear out all that the bust says.
pub spec fn is_justified(bust: Bust, spots: [Spot], window: Window, ratio: Ratio) -> Bool {
  spots.has(bust.spot)
    and bust.likely_call != bust.spot.call
    and one_edit_apart(bust.likely_call.characters(), bust.spot.call.characters())
    and bust.heard == times_heard(spots, bust.spot.call, bust.spot, window)
    and bust.likely_heard == times_heard(spots, bust.likely_call, bust.spot, window)
    and bust.likely_heard * 100 >= bust.heard * ratio.units
}

// Returns a bust for each spot that has one, in order of time, then frequency, then call.
pub fn find_busts(spots: [Spot], window: Window, ratio: Ratio) -> List<Bust> {
  claim every bust in result { is_justified(bust, spots, window, ratio) }

  // Whatever the settings, nobody loses a spot to a call that wasn't heard more often there.
  claim every bust in result { bust.likely_heard > bust.heard >= 1 }

  search = Search(spots, window, ratio)
  found = parallel.map(search.stations, station => search.busts_of(station))
  var busts = found.flat_map(each => each)
  busts.sort_by(bust => (bust.spot.time, bust.spot.hertz, bust.spot.call))
  busts
}

fn outnumbers(count: Size, other_count: Size, ratio: Ratio) -> Bool {
  i128(count) * 100 >= i128(other_count) * i128(ratio.units)
}

type Station { call: Call, track: Track }

// Whether the station's track has all the spots of its call, and no others.
spec fn Station.is_from(self, spots: [Spot]) -> Bool {
  is_permutation(@track.spots, spots.filter(spot => spot.call == @call))
}

fn stations_in(spots: [Spot]) -> List<Station> {
  claim every station in result { station.is_from(spots) }

  groups = spots.group_by(spot => spot.call).entry_list()
  parallel.map(groups, group => Station { call: group.key, track: Track(group.value) })
}

type Search {
  spots: ProofOnly<List<Spot>>,
  window: Window,
  ratio: Ratio,
  stations: List<Station>,
  rivals: SimilarCalls,  // The stations that were heard often enough to be suggested.
}
  claim every station in @stations { station.is_from(@spots) }

fn Search.new(spots: [Spot], window: Window, ratio: Ratio) -> Search {
  claim result.spots == spots and result.window == window and result.ratio == ratio

  stations = stations_in(spots)
  var rivals = SimilarCalls()
  for id, station in stations {
    if outnumbers(station.track.spots.size, 1, ratio) { rivals.add(station.call, id) }
  }

  Search { spots: proof_only(spots), window, ratio, stations, rivals }
}

fn Search.busts_of(self, station: Station) -> List<Bust> {
  proved require station.is_from(@spots)
  claim every bust in result { is_justified(bust, @spots, @window, @ratio) }

  own_counts = @count_around(station, station.track)
  var best = List.filled<Bust?>(own_counts.size, none)
  for id in @rivals.candidates(station.call) {
    invariant best.size == own_counts.size and @are_justified(best)

    rival = @stations[id]
    if not rival.call.is_one_edit_from(station.call) { continue }
    for at, likely_heard in @count_around(rival, station.track) {
      heard = own_counts[at]
      if not outnumbers(likely_heard, heard, @ratio) { continue }
      bust = Bust { spot: station.track.spots[at], heard, likely_call: rival.call, likely_heard }
      if bust.beats(best[at]) { best[at] = bust }
    }
  }

  best.filter_map(bust => bust)
}

spec fn Search.are_justified(self, busts: [Bust?]) -> Bool {
  every each in busts {
    if each is some(bust) { is_justified(bust, @spots, @window, @ratio) }
  }
}

// Counts how often the station was heard around each of the centres.
fn Search.count_around(self, station: Station, centres: Track) -> List<Size> {
  proved require station.is_from(@spots)
  claim result.size == centres.spots.size
  claim every at, centre in centres.spots {
    result[at] == times_heard(@spots, station.call, centre, @window)
  }

  counts_around(station.track, centres, @window)
}

// Of two suggestions for one spot, the call that was heard more wins, and then the first in ASCII.
fn Bust.beats(self, best: Bust?) -> Bool {
  other = best else return true
  (-@likely_heard, @likely_call) < (-other.likely_heard, other.likely_call)
}
