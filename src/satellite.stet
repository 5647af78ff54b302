// What the two services report: hot cells, and the passes that looked for them.
import bytes { Bytes }
import ./geo { Bounds, Point }
import ./outline { Outline }

// Two hot cells are nearby if there's at most this much ground between them.
const max_gap_meters = 1000

pub table Service | cell_meters: Int | title: Str {
  fine            | 375              | "375 m service"
  coarse          | 1000             | "1 km service"
}

// A hot cell. `time` is that of the pass that saw it. Two equal ones are the same detection.
pub data Detection { time: Moment, service: Service, center: Point }

pub fn Detection.cell(self) -> Bounds { @widened_by(0) }

// The cell, and the ground that its fire could move to and still count as nearby.
pub fn Detection.surroundings(self) -> Bounds { @widened_by(max_gap_meters) }

// Two detections are nearby if their reaches overlap.
pub fn Detection.reach(self) -> Bounds { @widened_by(max_gap_meters / 2) }

fn Detection.widened_by(self, meters: Int) -> Bounds {
  Bounds.around(@center, @service.cell_meters.ceil_div(2) + meters)
}

pub data Pass {
  time: Moment,
  service: Service,
  area: Bounds,           // what the service was asked about
  swath: Outline,         // the ground that the satellite flew over
  clouds: List<Outline>,  // the parts of it that were hidden
  hot_cells: Size,        // how many detections it made in `area`
  // What it said of other areas, before the station changed its own.
  other_counts: List<Count> = [],
}

// Records were saved with this name.
pub Pass is Bytes { other_counts as "earlier_counts" }

pub data Count { area: Bounds, hot_cells: Size }

pub data PassId { service: Service, time: Moment }

pub fn Pass.id(self) -> PassId { PassId { service: @service, time: @time } }
pub fn Detection.pass_id(self) -> PassId { PassId { service: @service, time: @time } }

// A pass, and how many of its detections have arrived.
pub data Survey {
  pass: Pass,
  received: Int,
  met_counts: List<Count> = [],  // its other counts whose detections have all arrived
}

// Just as many have arrived as the pass announced. Until then it says nothing of what was cold.
pub fn Survey.has_all_detections(self) -> Bool { @received == @pass.hot_cells }

// Whether the pass's heat at this point would have been sent.
pub fn Survey.was_asked_about(self, point: Point) -> Bool {
  @pass.area.has(point) or @met_counts.any(count => count.area.has(point))
}

// The patch may be shared between several areas. If they leave a gap, its southwest corner is on
// the patch's edge or just past an area's each way, so only those points need trying.
pub fn Survey.was_asked_about_all(self, patch: Bounds) -> Bool {
  claim result == every point: Point {
    if patch.has(point) { @was_asked_about(point) }
  }

  areas = @met_counts.map(count => count.area) + [@pass.area]
  lats = areas.map(area => (area.north + 1).clamp(patch.south, patch.north)) + [patch.south]
  lons = areas.map(area => (area.east + 1).clamp(patch.west, patch.east)) + [patch.west]
  prove every point: Point {
    if patch.has(point) {
      any lat in lats {
        any lon in lons {
          every area in areas {
            if area.has(Point { lat, lon }) { area.has(point) }
          }
        }
      }
    }
  } by {
    has_a_last_up_to(lats, point.lat)
    has_a_last_up_to(lons, point.lon)
  }

  lats.all(lat => lons.all(lon => @was_asked_about(Point { lat, lon })))
}

// Of the lines up to `limit`, if there are any, one is the last.
proof fn has_a_last_up_to(lines: [Int], limit: Int) {
  claim every line in lines { line > limit } or any last in lines {
    last <= limit and every line in lines { line <= last or line > limit }
  }

  if not lines.is_empty() { has_a_last_up_to(lines[1..], limit) }
}

// Returns a survey for each pass, oldest first. A detection that's listed twice counts once.
pub fn surveys(passes: [Pass], detections: [Detection]) -> List<Survey> {
  claim result.size == passes.size and is_oldest_first(result)
  claim every each in result { passes.has(each.pass) }
  claim every pass in passes {
    any each in result { each.pass == pass }
  }

  claim every each in result { each.is_counted_from(Set.of(detections).keys()) }

  var found = tally(passes, Set.of(detections).keys())
  found.sort_by(each => each.pass.time)
  found
}

pub spec fn is_oldest_first(found: [Survey]) -> Bool {
  every i in 0..found.size {
    every j in i..found.size { found[i].pass.time <= found[j].pass.time }
  }
}

// `arrived` has each detection once.
fn tally(passes: [Pass], arrived: [Detection]) -> List<Survey> {
  claim result.size == passes.size
  claim every at, each in result { each.pass == passes[at] and each.is_counted_from(arrived) }

  by_pass = arrived.group_by(detection => detection.pass_id())
  var found = List<Survey>()
  for at, pass in passes {
    invariant found.size == at
    invariant every i, each in found { each.pass == passes[i] and each.is_counted_from(arrived) }

    own = copy by_pass.get(pass.id()) else []
    prove own == arrived.filter(detection => detection.pass_id() == pass.id())
    found.push(Survey {
      pass,
      received: count_in(pass.area, own),
      met_counts: pass.other_counts.filter(each => count_in(each.area, own) == each.hot_cells),
    })
  }

  found
}

fn count_in(area: Bounds, detections: [Detection]) -> Int {
  detections.count(detection => area.has(detection.center))
}

// A detection only counts for the pass with its service and time, and for an area that it's in.
pub spec fn Survey.is_counted_from(self, arrived: [Detection]) -> Bool {
  own = arrived.filter(each => each.service == @pass.service and each.time == @pass.time)
  @received == own.count(each => @pass.area.has(each.center))
    and @met_counts == @pass.other_counts.filter(other => {
      other.hot_cells == own.count(each => other.area.has(each.center))
    })
}
