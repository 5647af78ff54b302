// How far the fires threaten each village. Distances are in meters, rounded down to 100.
import ./coverage
import ./district { District, Village }
import ./gaps
import ./geo { Point }
import ./live { Cell, CountingFire }
import ./picture { Picture }
import ./satellite { Detection }
import ./shape

// A cell's gain is over the cells that are at least this much older.
const gain_period = 24h

// Most pressing first.
pub table Level | label: Str {
  alert         | "ALERT"
  watch         | "WATCH"
  not_seen      | "NOT SEEN"
  clear         | "CLEAR"
}

// `fires` are the counting fires within watch_km, with the nearest live cell first.
pub data Threat { village: Village, level: Level, fires: List<NearFire>, last_full_view: Moment? }

pub data NearFire {
  number: Size,
  ground: Int,         // to its nearest cell
  live: Measured?,     // its nearest live cell, however far, and the latest if they tie
  gained: Int,         // the largest gain of its live cells within watch_km
  raises_alert: Bool,  // by any of those cells, which needn't be the nearest
}

// A cell as it lies from one village.
pub data Measured { detection: Detection, is_live: Bool, meters: Int, gain: Int }

// Returns one for each village, in the order that they should be warned.
pub fn by_urgency(seen: Picture) -> List<Threat> {
  fires = live.counting_fires(seen)
  seen.station.villages
    .map(village => assess(village, fires, seen))
    .sorted_by(threat => (Int(threat.level), nearness(threat.fires.first()?.live?.meters)))
}

// A key that sorts the nearest first, and none last.
fn nearness(meters: Int?) -> (Bool, Int) { (meters is none, meters else 0) }

fn assess(village: Village, counting: [CountingFire], seen: Picture) -> Threat {
  station = seen.station
  fires = counting
    .filter_map(fire => near_fire(fire, village.location(), station))
    .sorted_by(fire => (nearness(fire.live?.meters), fire.number))
  last_full_view =
    coverage.last_full_view(seen.history.surveys, station.square_of(village), station.bounds())
  Threat { village, level: level(fires, last_full_view, seen.now), fires, last_full_view }
}

fn level(fires: [NearFire], last_full_view: Moment?, now: Moment) -> Level {
  if fires.any(fire => fire.raises_alert) { return :alert }
  if not fires.is_empty() { return :watch }
  if last_full_view is some(time) and gaps.is_recent(time, now) { :clear } else { :not_seen }
}

// Returns none if no cell is within watch_km.
fn near_fire(fire: CountingFire, place: Point, station: District) -> NearFire? {
  (alert, watch) = (station.alert_meters(), station.watch_meters())
  cells = measure(fire.cells, place)
  within = cells.filter(cell => cell.meters <= watch)
  nearest = try within.min_by(cell => cell.meters)
  live_within = within.filter(cell => cell.is_live)
  NearFire {
    number: fire.number,
    ground: nearest.meters,
    live: nearest_live(cells),
    gained: live_within.max_by(cell => cell.gain)?.gain else 0,
    raises_alert: live_within.any(cell => cell.meters - cell.gain <= alert),
  }
}

fn nearest_live(cells: [Measured]) -> Measured? {
  cells
    .filter(cell => cell.is_live)
    .min_by(cell => (cell.meters, Moment.epoch() - cell.detection.time))
}

// The cells are oldest first, so those that are old enough to compare with only grow in number.
fn measure(cells: [Cell], place: Point) -> List<Measured> {
  var found = List<Measured>(), older = 0, nearest_older: Int? = none
  for cell in cells {
    while cell.detection.time - cells[older].detection.time >= gain_period {
      nearest_older = min(found[older].meters, nearest_older else found[older].meters)
      older += 1
    }

    meters = shape.rounded_down(shape.meters_between(cell.detection, place))
    gain = max((nearest_older else meters) - meters, 0)
    found.push(Measured { detection: cell.detection, is_live: cell.is_live, meters, gain })
  }

  found
}
