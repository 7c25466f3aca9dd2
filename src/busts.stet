// Decides which spots were probably misheard.
import parallel
import ./callsign { Call, one_edit_apart }
import ./similar { SimilarCalls }
import ./spot { Spot }
import ./window { Track, Window, counts_around }

// How many times as often a call has to be heard. At 1, two calls that were heard equally often
// would each be flagged in favour of the other.
pub type Ratio = Decimal(2) where it > 1, "must be more than 1"

// Both counts are of the spots in the window around `spot`, so `heard` includes the spot itself.
pub data Bust { spot: Spot, heard: Size, likely_call: Call, likely_heard: Size }

// All the spots of one call.
type Station { call: Call, track: Track }

spec fn times_heard(spots: [Spot], call: Call, centre: Spot, window: Window) -> Int {
  spots.count(spot => spot.call == call and window.holds(centre, spot))
}

// Whether the spots bear out all that the bust says.
pub spec fn is_justified(bust: Bust, spots: [Spot], window: Window, ratio: Ratio) -> Bool {
  spots.has(bust.spot)
    and bust.likely_call != bust.spot.call
    and one_edit_apart(bust.likely_call.characters(), bust.spot.call.characters())
    and bust.heard == times_heard(spots, bust.spot.call, bust.spot, window)
    and bust.likely_heard == times_heard(spots, bust.likely_call, bust.spot, window)
    and bust.likely_heard * 100 >= bust.heard * ratio.units
}

// Returns a bust for each spot that has one, in order of time, then frequency, then call.
pub fn find_busts(spots: [Spot], window: Window, ratio: Ratio) -> List<Bust> {
  tested claim every bust in result { is_justified(bust, spots, window, ratio) }

  stations = stations_in(spots)
  var similar = SimilarCalls()
  for id, station in stations {
    if outnumbers(station.track.spots.size, 1, ratio) { similar.add(station.call, id) }
  }

  found = parallel.map(stations, station => busts_of(station, stations, similar, window, ratio))
  var busts = found.flat_map(each => each)
  busts.sort_by(bust => (bust.spot.time, bust.spot.hertz, bust.spot.call))
  busts
}

fn outnumbers(count: Size, other_count: Size, ratio: Ratio) -> Bool {
  i128(count) * 100 >= i128(other_count) * i128(ratio.units)
}

fn stations_in(spots: [Spot]) -> List<Station> {
  groups = spots.group_by(spot => spot.call).entry_list()
  parallel.map(groups, group => Station { call: group.key, track: Track(group.value) })
}

fn busts_of(
  station: Station,
  stations: [Station],
  similar: SimilarCalls,
  window: Window,
  ratio: Ratio,
) -> List<Bust> {
  own_counts = counts_around(station.track, station.track, window)
  var busts = List.filled<Bust?>(own_counts.size, none)
  for id in similar.candidates(station.call) {
    rival = stations[id]
    if not rival.call.is_one_edit_from(station.call) { continue }
    for at, likely_heard in counts_around(rival.track, station.track, window) {
      heard = own_counts[at]
      bust = Bust { spot: station.track.spots[at], heard, likely_call: rival.call, likely_heard }
      if outnumbers(likely_heard, heard, ratio) and bust.beats(busts[at]) { busts[at] = bust }
    }
  }

  busts.filter_map(bust => bust)
}

// Of two suggestions for one spot, the call that was heard more wins, and then the first in ASCII.
fn Bust.beats(self, best: Bust?) -> Bool {
  other = best else return true
  (-@likely_heard, @likely_call) < (-other.likely_heard, other.likely_call)
}
