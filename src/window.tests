import ./samples { spot_of }

fn track_of(places: [(u64, u32)]) -> Track {
  Track(places.map(((hertz, time)) => spot_of("K1ABC", hertz, time)))
}

test "the window's edges and corners are inside it" {
  window = Window { hertz: 100, seconds: 60 }
  centre = track_of([(7000, 600)])
  inside = track_of([(6900, 540), (7100, 540), (6900, 660), (7100, 660), (7000, 600)])
  outside = track_of([(6899, 600), (7101, 600), (7000, 539), (7000, 661)])
  expect inside.count_around_each(centre, window) == [5]
  expect outside.count_around_each(centre, window) == [0]
}

test "counts come in order of time, and each spot counts itself and its duplicates" {
  track = track_of([(7000, 900), (7000, 0), (7000, 10), (7000, 10), (9000, 5)])
  expect track.count_around_each(track, Window { hertz: 0, seconds: 10 }) == [3, 1, 3, 3, 1]
}

test "a window may run past the lowest and highest frequencies and times" {
  track = track_of([(0, 0), (u64.max_value(), u32.max_value())])
  expect track.count_around_each(track, Window { hertz: 5, seconds: 5 }) == [1, 1]
  expect track.count_around_each(track, Window { hertz: u64.max_value(), seconds: 1 << 40 })
    == [2, 2]
}

test "a count's limit allows for opposite corners, but not for spots that are further apart" {
  track = track_of([(6900, 540), (7100, 660), (7301, 660), (7100, 781)])
  expect track.count_limit(Window { hertz: 100, seconds: 60 }) == 2
  expect track.count_limit(Window { hertz: u64.max_value(), seconds: 1 << 56 }) == 4
}

test "sliding agrees with counting one by one" (
  heard: List<(u8, u8)>,
  around: List<(u8, u8)>,
  hertz: u8,
  seconds: u8,
) {
  track = track_of(heard.map(((f, t)) => (u64(f), u32(t))))
  centres = track_of(around.map(((f, t)) => (u64(f), u32(t))))
  window = Window { hertz, seconds }
  expect track.count_around_each(centres, window) == track.plain_count_around_each(centres, window)
  expect centres.spots.map(centre => track.count_around(centre, window))
    == track.plain_count_around_each(centres, window)
  expect track.plain_count_around_each(centres, window)
    .all(count => count <= track.count_limit(window))
}
