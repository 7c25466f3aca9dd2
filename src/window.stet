// Counts the spots that are near each of some others, in both frequency and time.
must not panic

import ./frequencies { Frequencies }
import ./spot { Spot }

// How far a spot may be from a window's centre, on either side. The edges are inside.
pub data Window { hertz: u64, seconds: Size }

pub fn Window.holds(self, centre: Spot, spot: Spot) -> Bool {
  claim result
    == (centre.hertz - @hertz <= spot.hertz <= centre.hertz + @hertz
      and centre.time - @seconds <= spot.time <= centre.time + @seconds)

  distance(centre.hertz, spot.hertz) <= @hertz and distance(centre.time, spot.time) <= u64(@seconds)
}

fn distance(a: u64, b: u64) -> u64 { max(a, b) - min(a, b) }

// Spots in order of time.
pub type Track { pub readonly spots: List<Spot>, frequencies: Frequencies }
  claim @spots.sorted((a, b) => a.time < b.time)
  claim @frequencies.values == @spots.map(spot => spot.hertz)

pub fn Track.new(take spots: List<Spot>) -> Track {
  claim is_permutation(result.spots, old spots)

  spots.sort_by_int(spot => spot.time)
  frequencies = Frequencies(spots.map(spot => spot.hertz))
  Track { spots, frequencies }
}

// Counts each centre's neighbours one by one. This says what `count_around_each` has to return.
pub fn Track.plain_count_around_each(self, centres: Track, window: Window) -> List<Size> {
  var counts = List<Size>()
  for centre in centres.spots {
    counts.push(@spots.count(spot => window.holds(centre, spot)))
  }

  counts
}

// For each of the centres, counts the track's spots that are in the window around it.
pub fn Track.count_around_each(self, centres: Track, window: Window) -> List<Size> {
  claim same as Track.plain_count_around_each
  claim result == centres.spots.map(centre => @spots.count(spot => window.holds(centre, spot)))

  // The spots from first up to end are those in the time window. Both only move forward.
  var counts = List<Size>(), first: Size = 0, end: Size = 0
  for at, centre in centres.spots {
    // Each pass adds the count that the plain loop's pass does.
    invariant counts == Track.plain_count_around_each.after(at).counts

    // The edges are where the previous centre left them.
    invariant at > 0 or first == end == 0
    invariant if at > 0 {
      @splits_at(first, centres.spots[at - 1].time - window.seconds)
    }

    invariant if at > 0 {
      @splits_at(end, centres.spots[at - 1].time + window.seconds + 1)
    }

    first = @slide(first, Int(centre.time) - window.seconds)
    end = @slide(end, Int(centre.time) + window.seconds + 1)
    counts.push(@count_in_band(first, end, centre, window))
  }

  counts
}

// Counts the track's spots that are in the window around one centre.
pub fn Track.count_around(self, centre: Spot, window: Window) -> Size {
  claim result == @spots.count(spot => window.holds(centre, spot))

  first = @slide(0, Int(centre.time) - window.seconds)
  end = @slide(first, Int(centre.time) + window.seconds + 1)
  @count_in_band(first, end, centre, window)
}

// A number that no count around any centre exceeds. Whatever spots a window holds, one that's twice
// as wide around any of them holds them all.
pub fn Track.count_limit(self, window: Window) -> Size {
  claim every centre: Spot { @spots.count(spot => window.holds(centre, spot)) <= result }

  @count_around_each(self, window.doubled()).max() else 0
}

// It needn't grow past the furthest that two spots can be apart.
fn Window.doubled(self) -> Window {
  Window { hertz: @hertz.saturating_mul(2), seconds: min(2 * @seconds, Int(u32.max_value())) }
}

// Whether the spots before this position are just those from before this time.
spec fn Track.splits_at(self, position: Int, time: Int) -> Bool {
  0 <= position <= @spots.size
    and every at, spot in @spots { (at < position) == (spot.time < time) }
}

// Moves an edge of the window forward, to the first spot at this time or later. The steps double,
// so that a rare call's few spots don't each pay for a walk through a busy call's track.
fn Track.slide(self, from: Size, time: Int) -> Size {
  proved require from <= @spots.size and every at in 0..from { @spots[at].time < time }
  claim @splits_at(result, time)
  claim terminates

  var edge = from, step: Size = 1
  while step <= @spots.size - edge and @spots[edge + step - 1].time < time {
    edge += step
    step *= 2
  }

  edge + @spots[edge..min(edge + step, @spots.size)].partition_point(spot => spot.time < time)
}

// Of the spots in the time window, counts those that are in the frequency window too.
fn Track.count_in_band(self, first: Size, end: Size, centre: Spot, window: Window) -> Size {
  proved require @splits_at(first, centre.time - window.seconds)
  proved require @splits_at(end, centre.time + window.seconds + 1)
  claim result == @spots.count(spot => window.holds(centre, spot))

  // The band stops at the lowest and highest frequencies that a spot can have.
  low = centre.hertz.saturating_sub(window.hertz)
  high = centre.hertz.saturating_add(window.hertz)
  @frequencies.count(first, end, low, high)
}
