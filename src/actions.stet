// Decides which busts are safe to correct.
part of busts

pub type Action =
  | tie    // Another call would do as well as the suggested one.
  | chain  // The suggested call looks misheard too.
  | fixed

pub data Ruling { bust: Bust, action: Action }

// Whether another call qualifies for the spot, and was heard just as often as the suggested one.
// Only a known call can tie with a known one.
pub spec fn is_tie(bust: Bust, spots: [Spot], settings: Settings) -> Bool {
  any other in spots {
    other.call != bust.likely_call
      and (settings.known.has(other.call) or not settings.known.has(bust.likely_call))
      and qualifies(other.call, bust.spot, spots, settings)
      and times_heard(spots, other.call, bust.spot, settings.window) == bust.likely_heard
  }
}

// Whether a call one edit from the suggested one was heard the ratio times as often, around the
// flagged spot.
pub spec fn is_outnumbered(bust: Bust, spots: [Spot], settings: Settings) -> Bool {
  any other in spots {
    one_edit_apart(other.call.characters(), bust.likely_call.characters())
      and times_heard(spots, other.call, bust.spot, settings.window) * 100
        >= bust.likely_heard * settings.ratio.units
  }
}

// Whether a call qualifies to replace each of the suggested call's spots in the window.
pub spec fn is_all_suspect(bust: Bust, spots: [Spot], settings: Settings) -> Bool {
  every other in spots {
    if other.call == bust.likely_call and settings.window.holds(bust.spot, other) {
      is_suspect(other, spots, settings)
    }
  }
}

// README.md's table of actions.
pub spec fn action_due(bust: Bust, spots: [Spot], settings: Settings) -> Action {
  if is_tie(bust, spots, settings) { return :tie }
  if settings.known.has(bust.likely_call) { return :fixed }
  if is_outnumbered(bust, spots, settings) { return :chain }
  if is_all_suspect(bust, spots, settings) { return :chain }
  :fixed
}

// Returns the busts that `find_busts` does, each with what to do about it.
pub fn rule_on_busts(spots: [Spot], settings: Settings) -> List<Ruling> {
  claim result.map(ruling => ruling.bust) == find_busts(spots, settings)
  claim every ruling in result { ruling.action == action_due(ruling.bust, spots, settings) }

  // A spot is only changed to a call that has a spot in its windows which isn't flagged.
  claim every ruling in result {
    if ruling.action is :fixed {
      any witness in spots {
        witness.call == ruling.bust.likely_call
          and settings.window.holds(ruling.bust.spot, witness)
          and every other in result { other.bust.spot != witness }
      }
    }
  }

  claim never panics
  claim terminates

  search = Search(spots, settings)
  busts = search.busts_in_order()
  rivals_of = search.rivals_by_call(busts)
  flagged = search.flagged_tracks(busts)
  rulings =
    parallel.map(busts, bust => Ruling { bust, action: search.action(bust, rivals_of, flagged) })
  proof fixed_spots_have_a_witness(search, busts, rulings)
  rulings
}

// A list can't steer a spot to a call that isn't on it. Unless a known call is suggested, a flagged
// spot gets the row and the action that it would with no list.
pub proof fn a_list_only_favours_its_own_calls(spots: List<Spot>, settings: Settings) {
  spec no_list = Settings { ..settings, known: Set<Call>() }
  spec with_list = rule_on_busts(spots, settings)
  spec without_list = rule_on_busts(spots, no_list)
  claim every a in with_list {
    every b in without_list {
      if a.bust.spot == b.bust.spot and not settings.known.has(a.bust.likely_call) { a == b }
    }
  } by {
    unknown_suggestion_is_the_usual_one(a.bust, b.bust, spots, settings, no_list)
  }
}

// The id is the rival's position among the stations. No window holds more than `limit` of its
// spots, which rules out most of a busy call's rivals without a count.
data Rival { id: Size, limit: Size }

// Looks up each flagged or suggested call just once, since a busy one may be in most of the busts.
fn Search.rivals_by_call(self, busts: [Bust]) -> Map<Call, List<Rival>> {
  claim every bust in busts {
    @covers(result, bust.spot.call) and @covers(result, bust.likely_call)
  }

  limits = parallel.map(@stations, station => @limit_of(station, busts.size))
  var calls = Set<Call>()
  for bust in busts {
    calls.add(bust.spot.call)
    calls.add(bust.likely_call)
  }

  prove every bust in busts { calls.has(bust.spot.call) and calls.has(bust.likely_call) }
  var rivals_of = Map<Call, List<Rival>>()
  for call in calls {
    invariant every done in calls {
      if not _rest.has(done) { @covers(rivals_of, done) }
    }

    rivals_of[call] = @rivals_with_limits(call, limits)
  }

  rivals_of
}

fn Search.limit_of(self, station: Station, bust_count: Size) -> Size {
  proved require station.is_from(@spots)
  claim every centre: Spot {
    times_heard(@spots, station.call, centre, @settings.window) <= result
  } by {
    track_has_every_hearing(@spots, station, centre, @settings.window)
  }

  // A tight limit takes a count for each of the station's spots, and saves two a bust at most.
  spot_count = station.track.spots.size
  if spot_count > 2 * bust_count { spot_count } else { station.track.count_limit(@settings.window) }
}

fn Search.rivals_with_limits(self, call: Call, limits: [Size]) -> List<Rival> {
  proved require limits.size == @stations.size
  proved require every id, station in @stations { @is_limit(limits[id], station.call) }
  claim @are_rivals(result, call)

  @rival_ids(call).map(id => Rival { id, limit: limits[id] })
}

// Returns the flagged spots of each call that has any.
fn Search.flagged_tracks(self, busts: [Bust]) -> Map<Call, Track> {
  proved require @reports_all(busts, @spots)
  claim @are_flagged(result)

  flagged = busts.map(bust => bust.spot)
  var tracks = Map<Call, Track>()
  for station in stations_in(flagged) { tracks[station.call] = station.track }

  proof reported_spots_are_the_flagged(self, busts)
  proof tracks_have_every_hearing(self, flagged, tracks)
  tracks
}

fn Search.action(
  self,
  bust: Bust,
  rivals_of: Map<Call, List<Rival>>,
  flagged: Map<Call, Track>,
) -> Action {
  proved require is_justified(bust, @spots, @settings)
  proved require @covers(rivals_of, bust.spot.call) and @covers(rivals_of, bust.likely_call)
  proved require @are_flagged(flagged)
  claim result == action_due(bust, @spots, @settings)

  if @any_ties(rivals_of[bust.spot.call], bust) { return :tie }
  if @settings.known.has(bust.likely_call) { return :fixed }
  if @any_outnumbers(rivals_of[bust.likely_call], bust) { return :chain }
  if @is_all_flagged(flagged, bust) { return :chain }
  :fixed
}

fn Search.any_ties(self, rivals: [Rival], bust: Bust) -> Bool {
  proved require is_justified(bust, @spots, @settings)
  proved require @are_rivals(rivals, bust.spot.call)
  claim result == is_tie(bust, @spots, @settings)

  proof only_rivals_are_heard_enough(self, rivals, bust.spot.call, bust.spot)
  prove bust.likely_heard > 0
  is_known = @settings.known.has(bust.likely_call)
  rivals.any(
    rival => rival.limit >= bust.likely_heard
      and @stations[rival.id].call != bust.likely_call
      and (not is_known or @settings.known.has(@stations[rival.id].call))
      and @count_around(@stations[rival.id], bust.spot) == bust.likely_heard
  )
}

fn Search.any_outnumbers(self, rivals: [Rival], bust: Bust) -> Bool {
  proved require is_justified(bust, @spots, @settings)
  proved require @are_rivals(rivals, bust.likely_call)
  claim result == is_outnumbered(bust, @spots, @settings)

  proof only_rivals_are_heard_enough(self, rivals, bust.likely_call, bust.spot)
  rivals.any(
    rival => outnumbers(rival.limit, bust.likely_heard, @settings.ratio)
      and outnumbers(
        @count_around(@stations[rival.id], bust.spot),
        bust.likely_heard,
        @settings.ratio,
      )
  )
}

fn Search.is_all_flagged(self, flagged: Map<Call, Track>, bust: Bust) -> Bool {
  proved require is_justified(bust, @spots, @settings) and not @settings.known.has(bust.likely_call)
  proved require @are_flagged(flagged)
  claim result == is_all_suspect(bust, @spots, @settings)

  proof all_suspect_if_counts_agree(self, bust)
  flagged.get(bust.likely_call) is some(track)
    and track.count_around(bust.spot, @settings.window) == bust.likely_heard
}
