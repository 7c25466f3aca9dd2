// A shortcut for the rivals that have far fewer spots than the station that's being judged.
//
// A busy call may have hundreds of those, and counting each around all of its spots takes minutes.
// So their spots are pooled and counted once, and they're only tried where the pool outnumbers the
// call. Whatever the window, that's only a few of its spots for each of theirs.
part of busts

// Pooling copies and sorts a rival's spots, to save a count around each of the station's. That's
// sure to pay only if the station has several times as many, and 8 is a margin for it. The exact
// figure changes no verdict, and hardly matters for speed: 2 and 64 time about the same.
const rarity = 8

fn Station.is_rare_beside(self, other: Station) -> Bool {
  @track.spots.size <= other.track.spots.size / rarity
}

// Does what `try_common_rivals` does, but skips the spots where none of these rivals can qualify.
fn Search.try_rare_rivals(
  self,
  edit best: [Bust?],
  station: Station,
  own_counts: [Size],
  ids: [Size],
) {
  proved require station.is_from(@spots) and @are_counts(own_counts, station.call, station.track)
  proved require @are_rival_ids(ids, station.call) and @are_justified(best, station.track)
  claim @is_progress(old best, best, station.track) and @are_tried(best, station.track, ids)

  contested = @contested_spots(station, own_counts, ids)
  for done, id in ids {
    invariant @are_tried(best, station.track, ids[..done])

    rival = @stations[id]
    spec before = best
    for nth, at in contested {
      invariant @is_progress(before, best, station.track)
      invariant every earlier in contested[..nth] {
        @is_tried_at(best[earlier], station.track.spots[earlier], rival.call)
      }

      spot = station.track.spots[at]
      @try_at(edit best[at], spot, own_counts[at], rival.call, @count_around(rival, spot))
    }
  }
}

// Returns the positions in the station's track where these rivals, taken together, outnumber it.
// None of them can qualify anywhere else.
fn Search.contested_spots(self, station: Station, own_counts: [Size], ids: [Size]) -> List<Size> {
  proved require station.is_from(@spots) and @are_counts(own_counts, station.call, station.track)
  proved require every id in ids { id < @stations.size }
  claim every at in result { at < station.track.spots.size }
  claim every id in ids {
    @only_qualifies_at(@stations[id].call, station.track, result)
  }

  if ids.is_empty() { return [] }
  pool = Track(ids.flat_map(id => @stations[id].track.spots))
  pooled = pool.count_around_each(station.track, @settings.window)
  prove every id in ids {
    every at, centre in station.track.spots {
      if qualifies(@stations[id].call, centre, @spots, @settings) {
        pooled[at] * 100 >= own_counts[at] * @settings.ratio.units
      }
    }
  } by {
    pool_has_every_hearing(self, ids, id, centre)
    prove times_heard(@spots, @stations[id].call, centre, @settings.window) <= pooled[at]
  }

  positions = List.filled_by(pooled.size, at => Size(at))
  positions.filter(at => outnumbers(pooled[at], own_counts[at], @settings.ratio))
}
