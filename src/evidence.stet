// What the passes say about a fire. A fire is given as its detections, in any order.
import ./satellite { Detection, Survey, is_oldest_first }

// A fire has ended once two quiet passes are at least this far apart. One isn't enough, because a
// fire that dies down at night often picks up again in the afternoon.
const quiet_period = 24h

// A fire whose last heat is older than this isn't known to be burning any more.
const fresh_period = 24h

// What a pass could tell about a fire in which it reported no heat.
pub table Look | label: Str {
  quiet        | "clear and quiet"
  cloudy       | "blocked by cloud"
  missed       | "not covering it"
  too_coarse   | "too coarse to tell"
  incomplete   | "still missing detections"
}

// All of the fire has to be in view at once, along with the ground that it could have moved to.
pub fn look(survey: Survey, fire: [Detection]) -> Look {
  claim (result == :quiet) == had_a_clear_view(survey, fire)

  pass = survey.pass
  if not fire.all(cell => is_in_view(cell, survey)) { return :missed }
  if fire.any(cell => is_under_cloud(cell, survey)) { return :cloudy }

  // A fire that the finer service has seen may be too small for the coarser one.
  if fire.any(cell => cell.service.cell_meters < pass.service.cell_meters) { return :too_coarse }
  if survey.received != pass.hot_cells { return :incomplete }
  :quiet
}

fn is_in_view(cell: Detection, survey: Survey) -> Bool {
  survey.was_asked_about(cell.center) and survey.pass.swath.covers(cell.surroundings())
}

fn is_under_cloud(cell: Detection, survey: Survey) -> Bool {
  patch = cell.surroundings()
  survey.pass.clouds.any(cloud => cloud.touches(patch))
}

pub fn last_heat(fire: [Detection]) -> Moment {
  require not fire.is_empty()

  claim every cell in fire { cell.time <= result }
  claim any cell in fire { cell.time == result }

  var latest = fire[0].time
  for cell in fire { latest = max(latest, cell.time) }
  latest
}

// None of the pass's detections are outstanding, and it had a sharp enough view of every cell, with
// no cloud in the way.
spec fn had_a_clear_view(survey: Survey, fire: [Detection]) -> Bool {
  survey.received == survey.pass.hot_cells and every cell in fire {
    survey.pass.service.cell_meters <= cell.service.cell_meters
      and survey.was_asked_about(cell.center)
      and survey.pass.swath.covers(cell.surroundings())
      and every cloud in survey.pass.clouds { not cloud.touches(cell.surroundings()) }
  }
}

spec fn saw_it_cold(survey: Survey, fire: [Detection]) -> Bool {
  had_a_clear_view(survey, fire) and every cell in fire { cell.time < survey.pass.time }
}

// Before `time`, two passes a day apart had seen this cell cold.
pub spec fn was_out_before(time: Moment, cell: Detection, surveys: [Survey]) -> Bool {
  any first in surveys {
    any second in surveys {
      second.pass.time < time
        and second.pass.time - first.pass.time >= 24h
        and saw_it_cold(first, [cell])
        and saw_it_cold(second, [cell])
    }
  }
}

pub fn had_ended_before(time: Moment, fire: [Detection], surveys: [Survey]) -> Bool {
  require not fire.is_empty()
  proved require is_oldest_first(surveys)

  claim if result {
    every cell in fire { was_out_before(time, cell, surveys) }
  }

  hot = last_heat(fire)
  later = surveys[surveys.partition_point(survey => survey.pass.time <= hot)..]
  between = later[..later.partition_point(survey => survey.pass.time < time)]

  ended_at(fire, between) is not none
}

fn is_quiet_after(hot: Moment, survey: Survey, fire: [Detection]) -> Bool {
  survey.pass.time > hot and look(survey, fire) == :quiet
}

// Returns the time of the pass that showed the fire to have ended, if one has.
pub fn ended_at(fire: [Detection], surveys: [Survey]) -> Moment? {
  require not fire.is_empty()

  // Only two passes that saw it cold, a day apart, can end a fire.
  claim if result is some(end) {
    any second in surveys { second.pass.time == end and saw_it_cold(second, fire) }
      and any first in surveys { end - first.pass.time >= 24h and saw_it_cold(first, fire) }
  }

  // And any two such passes do, if the surveys are in order.
  claim if result is none and is_oldest_first(surveys) {
    every first in surveys {
      every second in surveys {
        not (saw_it_cold(first, fire) and saw_it_cold(second, fire))
          or second.pass.time - first.pass.time < 24h
      }
    }
  }

  hot = last_heat(fire)
  var quiet_since: Moment? = none
  for at, survey in surveys {
    invariant if quiet_since is some(since) {
      any first in surveys[..at] { first.pass.time == since and saw_it_cold(first, fire) }
    }

    invariant every earlier in surveys[..at] {
      if saw_it_cold(earlier, fire) and is_oldest_first(surveys) {
        quiet_since is some(since) and 0s <= earlier.pass.time - since < 24h
      }
    }

    time = survey.pass.time
    if not is_quiet_after(hot, survey, fire) { continue }
    if quiet_since is some(since) {
      if time - since >= quiet_period { return time }
    } else {
      quiet_since = time
    }
  }

  none
}

// In the order that the report lists them.
pub type Status =
  | burning
  | unseen  // Nothing is known since its last heat.
  | quiet   // It has been seen cold, but not for long enough.
  | ended(Moment)

pub fn status(fire: [Detection], surveys: [Survey], now: Moment) -> Status {
  require not fire.is_empty()

  // However much time goes by, it takes a clear view to call a fire quiet or ended.
  claim if result is :quiet | :ended(_) {
    any survey in surveys { saw_it_cold(survey, fire) }
  }

  claim if result is :ended(end) { ended_at(fire, surveys) == end }

  // And a fire that hasn't ended is burning if, and only if, it was hot in the last day.
  claim (result is :ended(_)) == (ended_at(fire, surveys) is not none)
  claim result is :ended(_) or (result == :burning) == any cell in fire { now - cell.time <= 24h }

  if ended_at(fire, surveys) is some(end) { return :ended(end) }
  hot = last_heat(fire)
  if now - hot <= fresh_period { return :burning }
  if surveys.any(survey => is_quiet_after(hot, survey, fire)) { :quiet } else { :unseen }
}
