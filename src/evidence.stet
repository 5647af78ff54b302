// What the passes say about a fire. A fire is given as its detections, in any order. Other modules
// pass a whole History to have a fire judged, and only this one takes it apart.
import ./geo { Bounds }
import ./hot_spots { HotSpots }
import ./satellite { Detection, PassId, Service, Survey, is_oldest_first }

// A fire has ended once two quiet passes are at least this far apart. One isn't enough, because a
// fire that dies down at night often picks up again in the afternoon.
const quiet_period = 24h

// A fire whose last heat is older than this isn't known to be burning any more.
const fresh_period = 24h

// What fires are judged by.
pub data History {
  surveys: List<Survey> = [],
  spots: HotSpots = HotSpots.of([]),
  watched: Bounds = geo.whole_map,
}

pub fn History.surveys_before(self, time: Moment) -> [Survey] {
  proved require is_oldest_first(@surveys)

  @surveys[..@surveys.partition_point(survey => survey.pass.time < time)]
}

// What a pass could tell about a fire that has none of its detections.
pub table Look | label: Str {
  quiet        | "clear and quiet"
  hot          | "with heat on its ground"
  cloudy       | "blocked by cloud"
  missed       | "not covering it"
  too_coarse   | "too coarse to tell"
  incomplete   | "still missing detections"
}

// What each pass since the fire's last heat could tell.
pub fn later_looks(fire: [Detection], history: History) -> List<Look> {
  require not fire.is_empty()

  (hot, ground_heat) = (last_heat(fire), passes_with_ground_heat(fire, history.spots))
  history.surveys.filter_map(survey => {
    if survey.pass.time <= hot { return none }
    if ground_heat.has(survey.pass.id()) { some(Look.hot) } else { some(look(survey, fire)) }
  })
}

// All of the fire has to be in view at once, along with the ground that it could have moved to.
fn look(survey: Survey, fire: [Detection]) -> Look {
  claim (result == :quiet) == had_a_clear_view(survey, fire)

  if not fire.all(cell => is_in_view(cell, survey)) { return :missed }
  if fire.any(cell => is_under_cloud(cell, survey)) { return :cloudy }
  if is_too_coarse(survey.pass.service, fire) { return :too_coarse }
  if not survey.has_all_detections() { return :incomplete }
  :quiet
}

// Whether there's no doubt about this pass: it's quiet, or its swath or cloud hides some of the
// fire that's still watched. Its view doesn't describe ground that it wasn't asked about.
pub fn is_settled(survey: Survey, fire: [Detection], watched: Bounds) -> Bool {
  claim result
    == (had_a_clear_view(survey, fire) or any cell in fire { hides(survey, cell, watched) })

  look(survey, fire) == :quiet or fire.any(cell => {
    watched.has(cell.center)
      and survey.was_asked_about(cell.center)
      and (not is_in_view(cell, survey) or is_under_cloud(cell, survey))
  })
}

pub spec fn hides(survey: Survey, cell: Detection, watched: Bounds) -> Bool {
  watched.has(cell.center)
    and survey.was_asked_about(cell.center)
    and (not survey.pass.swath.covers(cell.surroundings())
      or any cloud in survey.pass.clouds { cloud.touches(cell.surroundings()) })
}

// A fire that the finer service has seen may be too small for the coarser one.
pub fn is_too_coarse(service: Service, fire: [Detection]) -> Bool {
  fire.any(cell => cell.service.cell_meters < service.cell_meters)
}

fn is_in_view(cell: Detection, survey: Survey) -> Bool {
  survey.was_asked_about(cell.center) and survey.pass.swath.covers(cell.surroundings())
}

fn is_under_cloud(cell: Detection, survey: Survey) -> Bool {
  patch = cell.surroundings()
  survey.pass.clouds.any(cloud => cloud.touches(patch))
}

pub fn last_heat(fire: [Detection]) -> Moment {
  require not fire.is_empty()

  claim every cell in fire { cell.time <= result }
  claim any cell in fire { cell.time == result }

  var latest = fire[0].time
  for cell in fire { latest = max(latest, cell.time) }
  latest
}

// The passes since the fire's last heat that had heat on its ground, which was set aside or is in
// another fire. They needn't have been reported.
fn passes_with_ground_heat(fire: [Detection], spots: HotSpots) -> Set<PassId> {
  require not fire.is_empty()

  claim every spot: Detection {
    if spots.has(spot) and spot.time > last_heat(fire) and is_ground_heat(spot, fire) {
      result.has(spot.pass_id())
    }
  }

  claim every id in result {
    any spot: Detection {
      spots.has(spot) and is_ground_heat(spot, fire) and spot.pass_id() == id
    }
  }

  hot = last_heat(fire)
  var found = Set<PassId>()
  for at, cell in fire {
    invariant every spot: Detection {
      if spots.has(spot) and spot.time > hot and is_centered_in(spot, fire[..at]) {
        found.has(spot.pass_id())
      }
    }

    invariant every id in found {
      any spot: Detection {
        spots.has(spot) and is_centered_in(spot, fire) and spot.pass_id() == id
      }
    }

    found.extend(spots.on(cell, hot).map(spot => spot.pass_id()))
  }

  found.retain(id => not is_too_coarse(id.service, fire))
  found
}

// It's centered in one of the fire's cells, and no finer service has seen the fire.
pub spec fn is_ground_heat(spot: Detection, fire: [Detection]) -> Bool {
  is_centered_in(spot, fire)
    and every cell in fire { spot.service.cell_meters <= cell.service.cell_meters }
}

spec fn is_centered_in(spot: Detection, cells: [Detection]) -> Bool {
  any cell in cells { cell.cell().has(spot.center) }
}

// There was no heat on the fire's ground at either time, or in between.
pub spec fn stayed_cold(fire: [Detection], from: Moment, to: Moment, spots: HotSpots) -> Bool {
  every spot: Detection {
    if spots.has(spot) and is_ground_heat(spot, fire) { spot.time < from or to < spot.time }
  }
}

// None of the pass's detections are outstanding, and it had a sharp enough view of every cell, with
// no cloud in the way.
pub spec fn had_a_clear_view(survey: Survey, fire: [Detection]) -> Bool {
  survey.received == survey.pass.hot_cells and every cell in fire {
    survey.pass.service.cell_meters <= cell.service.cell_meters
      and survey.was_asked_about(cell.center)
      and survey.pass.swath.covers(cell.surroundings())
      and every cloud in survey.pass.clouds { not cloud.touches(cell.surroundings()) }
  }
}

pub spec fn saw_it_cold(survey: Survey, fire: [Detection]) -> Bool {
  had_a_clear_view(survey, fire) and every cell in fire { cell.time < survey.pass.time }
}

// Before `time`, two passes a day apart had seen this cell cold.
pub spec fn was_out_before(time: Moment, cell: Detection, history: History) -> Bool {
  any first in history.surveys {
    any second in history.surveys {
      second.pass.time < time
        and second.pass.time - first.pass.time >= 24h
        and saw_it_cold(first, [cell])
        and saw_it_cold(second, [cell])
    }
  }
}

pub fn had_ended_before(time: Moment, fire: [Detection], history: History) -> Bool {
  require not fire.is_empty()
  proved require is_oldest_first(history.surveys)

  claim if result {
    every cell in fire { was_out_before(time, cell, history) }
  }

  (hot, before) = (last_heat(fire), history.surveys_before(time))
  between = before[before.partition_point(survey => survey.pass.time <= hot)..]

  not between.is_empty() and ending_among(fire, between, history.spots) is not none
}

fn is_quiet_after(hot: Moment, survey: Survey, fire: [Detection]) -> Bool {
  survey.pass.time > hot and look(survey, fire) == :quiet
}

// Those of these passes that saw the fire cold.
pub fn quiet_passes(fire: [Detection], surveys: [Survey]) -> List<PassId> {
  require not fire.is_empty()

  claim every id in result {
    any survey in surveys { survey.pass.id() == id and saw_it_cold(survey, fire) }
  }

  hot = last_heat(fire)
  surveys.filter_map(survey => {
    if is_quiet_after(hot, survey, fire) { some(survey.pass.id()) } else { none }
  })
}

// Whether the fire would have ended if just these passes were quiet for it.
pub fn would_end(fire: [Detection], quiet: [PassId], history: History) -> Bool {
  require not fire.is_empty()

  claim if result {
    any first in quiet {
      any second in quiet { second.time - first.time >= 24h }
    }
  }

  ground_heat = passes_with_ground_heat(fire, history.spots)
  quiet.any(first => quiet.any(second => {
    second.time - first.time >= quiet_period
      and not ground_heat.any(id => first.time <= id.time <= second.time)
  }))
}

// Both passes saw the fire cold, a day apart, and its ground stayed cold from one to the other.
pub spec fn end_it(first: Survey, second: Survey, fire: [Detection], spots: HotSpots) -> Bool {
  second.pass.time - first.pass.time >= 24h
    and saw_it_cold(first, fire)
    and saw_it_cold(second, fire)
    and stayed_cold(fire, first.pass.time, second.pass.time, spots)
}

pub spec fn has_ended(fire: [Detection], history: History) -> Bool {
  opaque

  any first in history.surveys {
    any second in history.surveys { end_it(first, second, fire, history.spots) }
  }
}

// Returns the time of the pass that showed the fire to have ended, if one has.
pub fn ended_at(fire: [Detection], history: History) -> Moment? {
  require not fire.is_empty()

  claim if result is not none { has_ended(fire, history) }
  claim if result is none and is_oldest_first(history.surveys) { not has_ended(fire, history) }

  ending_among(fire, history.surveys, history.spots)
}

// As `ended_at`, for a stretch of the history's passes, which is too costly to copy into a History.
fn ending_among(fire: [Detection], surveys: [Survey], spots: HotSpots) -> Moment? {
  require not fire.is_empty()

  // Only two such passes can end a fire.
  claim if result is some(end) {
    any second in surveys {
      second.pass.time == end and any first in surveys { end_it(first, second, fire, spots) }
    }
  }

  // And any two such passes do, if the surveys are in order.
  claim if result is none and is_oldest_first(surveys) {
    every first in surveys {
      every second in surveys { not end_it(first, second, fire, spots) }
    }
  }

  (hot, ground_heat) = (last_heat(fire), passes_with_ground_heat(fire, spots))
  var quiet_since: Moment? = none
  for at, survey in surveys {
    invariant if quiet_since is some(since) {
      any first in surveys[..at] { first.pass.time == since and saw_it_cold(first, fire) }
    }

    // Each quiet pass so far is in the run that `since` began, or has had heat after it.
    invariant every earlier in surveys[..at] {
      if saw_it_cold(earlier, fire)
          and not ground_heat.has(earlier.pass.id())
          and is_oldest_first(surveys) {
        quiet_since is some(since)
          and (earlier.pass.time == since
            or not stayed_cold(fire, earlier.pass.time, since, spots)
            or (0s <= earlier.pass.time - since < 24h
              and stayed_cold(fire, since, earlier.pass.time, spots)))
      }
    }

    invariant every first in surveys[..at] {
      every second in surveys[..at] {
        not (is_oldest_first(surveys) and end_it(first, second, fire, spots))
      }
    }

    time = survey.pass.time

    // Ruling these out first keeps it quick to judge each cell of ground that's hot at every pass.
    if time <= hot or ground_heat.has(survey.pass.id()) { continue }
    if look(survey, fire) != :quiet { continue }
    if quiet_since is some(since) and not ground_heat.any(id => since <= id.time <= time) {
      if time - since >= quiet_period { return time }
    } else {
      quiet_since = time
    }
  }

  none
}

// In the order that the report lists them.
pub type Status =
  | burning
  | unseen  // Nothing is known since its last heat.
  | quiet   // It has been seen cold, but not for long enough.
  | ended(Moment)
  | unwatched  // It would be unseen or quiet, but all of it is outside the area.

pub fn status(fire: [Detection], history: History, now: Moment) -> Status {
  require not fire.is_empty()

  // However much time goes by, a quiet fire has had a clear view since the last heat on its ground.
  claim if result == :quiet {
    any survey in history.surveys {
      saw_it_cold(survey, fire) and every spot: Detection {
        if history.spots.has(spot) and is_ground_heat(spot, fire) { spot.time < survey.pass.time }
      }
    }
  }

  // An ended one has had two, by the claims of `ended_at`.
  claim if result is :ended(end) { ended_at(fire, history) == end }

  // And a fire that hasn't ended is burning if, and only if, it was hot in the last day.
  claim (result is :ended(_)) == (ended_at(fire, history) is not none)
  claim result is :ended(_) or (result == :burning) == any cell in fire { now - cell.time <= 24h }

  // Any other is no longer watched if, and only if, it has no cell in the area.
  claim result is :ended(_) | :burning
    or (result == :unwatched) == every cell in fire { not history.watched.has(cell.center) }

  if ended_at(fire, history) is some(end) { return :ended(end) }
  hot = last_heat(fire)
  if now - hot <= fresh_period { return :burning }
  if not fire.any(cell => history.watched.has(cell.center)) { return :unwatched }

  ground_heat = passes_with_ground_heat(fire, history.spots)
  is_quiet = history.surveys.any(survey => {
    ground_heat.all(id => id.time < survey.pass.time) and is_quiet_after(hot, survey, fire)
  })

  if is_quiet { :quiet } else { :unseen }
}
