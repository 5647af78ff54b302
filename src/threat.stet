// How far the fires threaten each village. Distances are in meters, rounded down to 100.
part proofs/threat, proofs/bad_news

import ./coverage
import ./district { District, Village }
import ./evidence { History }
import ./gaps
import ./geo { Bounds, Point }
import ./live { Cell, CountingFire }
import ./picture { Fire, Picture }
import ./satellite { Detection, Survey, is_oldest_first }
import ./shape

// A cell's gain is over the cells that are at least this much older, or else its fire's first ones.
const gain_period = 24h

// Most pressing first.
pub table Level | label: Str {
  alert         | "ALERT"
  watch         | "WATCH"
  not_seen      | "NOT SEEN"
  clear         | "CLEAR"
}

// How things stand for the village with this name, place and square.
pub data Threat {
  name: Text,
  place: Point,
  square: Bounds,
  level: Level,
  fires: List<NearFire>,  // the counting fires within watch_km, with the nearest live cell first
  last_full_view: Moment?,
}

pub data NearFire {
  number: Size,
  ground: Int,         // to its nearest cell
  live: Measured?,     // its nearest live cell, however far, and the latest if they tie
  gained: Int,         // the largest gain of its live cells within watch_km
  raises_alert: Bool,  // by any of those cells, which needn't be the nearest
}

// A cell as it lies from one village.
pub data Measured { detection: Detection, is_live: Bool, meters: Int, gain: Int }

// Returns one for each village, in the order that they should be warned.
pub fn by_urgency(seen: Picture) -> List<Threat> {
  claim result.size == seen.station.villages.size
  claim every village in seen.station.villages {
    any each in result {
      each.name == village.name
        and each.place == village.location()
        and each.square == seen.station.square_of(village)
    }
  }

  claim every each in result {
    (each.level == :alert) == has_alarming_fire(each.place, seen)
  }

  claim every each in result {
    (each.level is :alert | :watch) == has_near_fire(each.place, seen)
  }

  claim every each in result {
    if each.level == :not_seen { not had_a_recent_view(each.square, seen) }
  }

  claim every each in result { give_true_ground(each.fires, each.place, seen) }
  claim every i in 1..result.size { Int(result[i - 1].level) <= Int(result[i].level) }

  // No village is CLEAR without a full view in the last 24 hours.
  claim every each in result {
    if each.level == :clear { had_a_recent_view(each.square, seen) }
  }

  fires = live.counting_fires(seen)
  ranked(seen.station.villages.map(village => assess(village, fires, seen)))
}

fn ranked(threats: [Threat]) -> List<Threat> {
  claim result.size == threats.size
  claim every each in result { threats.has(each) }
  claim every each in threats { result.has(each) }
  claim every i in 1..result.size { Int(result[i - 1].level) <= Int(result[i].level) }

  threats.sorted_by(each => (Int(each.level), nearness(each.fires.first()?.live?.meters)))
}

// A key that sorts the nearest first, and none last.
fn nearness(meters: Int?) -> (Bool, Int) { (meters is none, meters else 0) }

fn assess(village: Village, counting: [CountingFire], seen: Picture) -> Threat {
  proved require live.are_counting_fires(counting, seen)

  claim result.name == village.name and result.place == village.location()
  claim result.square == seen.station.square_of(village)
  claim give_true_ground(result.fires, result.place, seen)
  claim (result.level == :alert) == has_alarming_fire(result.place, seen)
  claim (result.level is :alert | :watch) == has_near_fire(result.place, seen)
  claim result.level is :alert | :watch
    or (result.level == :clear) == had_a_recent_view(result.square, seen)

  (place, square) = (village.location(), seen.station.square_of(village))
  fires = near_fires(counting, place, seen)
  last_full_view = coverage.last_full_view(seen.history.surveys, square, seen.history.watched)
  Threat {
    name: village.name,
    place,
    square,
    level: level(fires, last_full_view, seen.now),
    fires,
    last_full_view,
  }
}

fn near_fires(counting: [CountingFire], place: Point, seen: Picture) -> List<NearFire> {
  proved require live.are_counting_fires(counting, seen)

  claim result.any(near => near.raises_alert) == has_alarming_fire(place, seen)
  claim result.is_empty() != has_near_fire(place, seen)
  claim give_true_ground(result, place, seen)

  var found = List<NearFire>()
  for at, each in counting {
    invariant every near in found {
      any fire in seen.fires {
        live.is_counting(fire) and is_true_of(near, fire, place, seen)
      }
    }

    invariant every done in counting[..at] {
      every fire in seen.fires {
        if done.stands_for(fire, seen.history) and is_near(fire, place, seen.station) {
          any near in found { is_true_of(near, fire, place, seen) }
        }
      }
    }

    summary = near_fire(each, place, seen.station)
    prove every fire in seen.fires {
      if each.stands_for(fire, seen.history) { tells_of(summary, fire, place, seen) }
    } by {
      carries_over(summary, each, fire, place, seen)
    }

    if summary is some(near) { found.push(near) }
  }

  listed = found.sorted_by(fire => (nearness(fire.live?.meters), fire.number))
  prove every near in listed {
    any fire in seen.fires {
      live.is_counting(fire) and is_true_of(near, fire, place, seen)
    }
  }

  prove every fire in seen.fires {
    if live.is_counting(fire) and is_near(fire, place, seen.station) {
      any near in listed { is_true_of(near, fire, place, seen) }
    }
  }

  prove every fire in seen.fires {
    if is_alarming(fire, place, seen) { is_near(fire, place, seen.station) }
  }

  prove listed.is_empty() or has_near_fire(place, seen) by {
    prove listed.is_empty() or listed.has(listed[0])
  }

  listed
}

fn level(fires: [NearFire], last_full_view: Moment?, now: Moment) -> Level {
  if fires.any(fire => fire.raises_alert) { return :alert }
  if not fires.is_empty() { return :watch }
  if last_full_view is some(time) and gaps.is_recent(time, now) { :clear } else { :not_seen }
}

// Returns none if no cell is within watch_km.
fn near_fire(fire: CountingFire, place: Point, station: District) -> NearFire? {
  proved require live.is_in_order(fire.cells)

  claim sums_up(result, fire, place, station)

  (alert, watch) = (station.alert_meters(), station.watch_meters())
  cells = measure(fire.cells, place)
  prove every at, cell in cells {
    closes_in(cell.detection, detections_of(fire.cells), place, station)
      == (cell.meters <= watch and cell.meters - cell.gain <= alert)
  } by {
    gain_decides(cell, fire.cells[at], fire.cells, place, station)
  }

  within = cells.filter(cell => cell.meters <= watch)
  nearest = try within.min_by(cell => cell.meters)
  live_within = within.filter(cell => cell.is_live)
  prove every cell in live_within {
    any at in 0..cells.size {
      cells[at] == cell and fire.cells[at].is_live and cell.meters <= watch
    }
  }

  NearFire {
    number: fire.number,
    ground: nearest.meters,
    live: nearest_live(cells),
    gained: live_within.max_by(cell => cell.gain)?.gain else 0,
    raises_alert: live_within.any(cell => cell.meters - cell.gain <= alert),
  }
}

fn nearest_live(cells: [Measured]) -> Measured? {
  cells
    .filter(cell => cell.is_live)
    .min_by(cell => (cell.meters, Moment.epoch() - cell.detection.time))
}

// The cells are oldest first, so those that a gain is measured against only grow in number.
fn measure(cells: [Cell], place: Point) -> List<Measured> {
  proved require live.is_in_order(cells)

  claim result.size == cells.size
  claim every at, each in result { each.is_measure_of(cells[at], cells, place) }

  var found = List<Measured>(), older = 0, nearest_older: Int? = none
  for at, cell in cells {
    invariant found.size == at and 0 <= older <= at
    invariant every i, each in found { each.is_measure_of(cells[i], cells, place) }

    while is_measured_against(cell, cells[older], cells[0]) {
      invariant 0 <= older <= at and is_nearest(nearest_older, found, older)
      invariant older == 0 or is_measured_against(cell, cells[older - 1], cells[0])

      nearest_older = min(found[older].meters, nearest_older else found[older].meters)
      older += 1
    }

    meters = rounded_meters(cell.detection, place)
    gain = max((nearest_older else meters) - meters, 0)
    found.push(Measured { detection: cell.detection, is_live: cell.is_live, meters, gain })
  }

  found
}

// Whether `cell`'s gain is measured against `other`, as it is if that's a day older. The fire's
// first cells count for every later one too, however close in time. That changes nothing once any
// cell is a day older, as they're then among those.
fn is_measured_against(cell: Cell, other: Cell, first: Cell) -> Bool {
  age = cell.detection.time - other.detection.time
  age >= gain_period or (age > 0s and other.detection.time == first.detection.time)
}

fn rounded_meters(cell: Detection, place: Point) -> Int {
  shape.rounded_down(shape.meters_between(cell, place))
}
