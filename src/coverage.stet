// How much of the area the passes have seen clear of cloud, with all of their detections in.
import ./geo { Bounds, Point }
import ./satellite { Service, Survey, is_oldest_first }

// The area is judged at this many points each way.
const samples_per_side = 20

pub fn percent_seen(surveys: [Survey], area: Bounds) -> Int {
  clear = sample_points(area).count(point => surveys.any(survey => saw(survey, point)))
  100 * clear / (samples_per_side * samples_per_side)
}

// Returns a time since which every point has been seen, at least as sharply as `service` sees. It's
// the latest such time if the surveys are oldest first.
pub fn all_seen_since(surveys: [Survey], area: Bounds, service: Service) -> Moment? {
  claim if result is some(since) {
    every point in sample_points(area) {
      any survey in surveys {
        survey.pass.time >= since and saw_as_well_as(service, survey, point)
      }
    }
  }

  var since: Moment? = none
  points = sample_points(area)
  for at, point in points {
    invariant every done in points[..at] {
      since is some(time) and any survey in surveys {
        survey.pass.time >= time and saw_as_well_as(service, survey, done)
      }
    }

    latest = try surveys.last_where(survey => saw_as_well_as(service, survey, point))
    since = min(latest.pass.time, since else latest.pass.time)
  }

  since
}

// When the 375 m service last saw all of `square` in one pass.
pub fn last_full_view(surveys: [Survey], square: Bounds, area: Bounds) -> Moment? {
  proved require is_oldest_first(surveys)

  claim if result is some(time) {
    any survey in surveys {
      survey.pass.time == time and is_full_view(survey, square, area)
    }
  }

  claim every survey in surveys {
    if is_full_view(survey, square, area) { result is some(time) and survey.pass.time <= time }
  }

  if not area.contains(square) { return none }
  surveys.last_where(survey => has_full_view(survey, square))?.pass.time
}

pub spec fn is_full_view(survey: Survey, square: Bounds, area: Bounds) -> Bool {
  survey.pass.service == :fine
    and survey.received == survey.pass.hot_cells
    and survey.pass.swath.covers(square)
    and every cloud in survey.pass.clouds { not cloud.touches(square) }
    and every point: Point {
      if square.has(point) { area.has(point) and survey.was_asked_about(point) }
    }
}

fn has_full_view(survey: Survey, square: Bounds) -> Bool {
  pass = survey.pass
  pass.service == :fine
    and survey.has_all_detections()
    and survey.was_asked_about_all(square)
    and pass.swath.covers(square)
    and not pass.clouds.any(cloud => cloud.touches(square))
}

fn sample_points(area: Bounds) -> List<Point> {
  List.filled_by(samples_per_side * samples_per_side, at => Point {
    lat: sample(area.south, area.north, at / samples_per_side),
    lon: sample(area.west, area.east, at % samples_per_side),
  })
}

// The middle of one of the equal parts from `low` to `high`.
fn sample(low: Int, high: Int, part: Int) -> Int {
  low + (high - low) * (2 * part + 1) / (2 * samples_per_side)
}

fn saw_as_well_as(service: Service, survey: Survey, point: Point) -> Bool {
  survey.pass.service.cell_meters <= service.cell_meters and saw(survey, point)
}

fn saw(survey: Survey, point: Point) -> Bool {
  (pass, spot) = (survey.pass, Bounds.around(point, 0))
  survey.has_all_detections()
    and survey.was_asked_about(point)
    and pass.swath.covers(spot)
    and not pass.clouds.any(cloud => cloud.touches(spot))
}
