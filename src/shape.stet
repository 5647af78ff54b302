// Measures a fire from its detections: how large it is, which way it's growing, and how far it is
// from a place.
import ./endings { Hindsight }
import ./evidence
import ./geo { Bounds, Compass, Offset, Point }
import ./grouping { Member }
import ./satellite { Detection }
import ./units { km_to_nearest }

// Areas are counted in squares of this size, which divides the cells of both services.
const square_meters = 125

// Growth is what a fire gained in this time before its last heat.
const growth_period = 24h

// Growth has a direction if at least this share of it is left after opposite advances cancel out.
const min_agreement = 0.4

pub data Extent { bounds: Bounds, hectares: F64 }

// The ground that the hot cells cover, counting each part once.
pub fn extent(fire: [Detection]) -> Extent {
  require not fire.is_empty()

  bounds = Bounds.enclosing(fire.flat_map(cell => copy cell.cell().corners()[..]))
  var squares = Set<(Int, Int)>()
  for cell in flattened(fire, bounds.center()) {
    count = cell.side / square_meters
    (west, south) = (first_square(cell.at.east, cell.side), first_square(cell.at.north, cell.side))
    for column in west..west + count {
      for row in south..south + count { squares.add((column, row)) }
    }
  }

  Extent { bounds, hectares: F64(squares.size * square_meters * square_meters) / 10_000.0 }
}

// A quarter is added so that a lone cell, which is centered on the map, isn't a tie to round.
fn first_square(middle: F64, side: Int) -> Int {
  ((middle - F64(side) / 2.0) / F64(square_meters) + 0.25).round().to_int()
    else panic("an offset is finite")
}

// A cell on a flat map around the fire, in meters.
data FlatCell { at: Offset, side: Int }

fn flattened(cells: [Detection], origin: Point) -> List<FlatCell> {
  cells.map(cell => FlatCell { at: origin.offset_to(cell.center), side: cell.service.cell_meters })
}

pub type Growth =
  | one_pass  // There's nothing to compare.
  | no_new_ground(since: Moment)
  | advanced(Advance)

pub data Advance {
  since: Moment,
  meters: F64,          // the farthest that it got
  direction: Compass?,  // the way that most of it went, or none if it grew on opposite sides
  farthest: Compass?,   // the way that it went `meters`, if that isn't true of `direction`
}

pub fn growth(fire: [Detection]) -> Growth {
  require not fire.is_empty()

  first = fire.min_by(cell => cell.time) else panic("a fire has a detection")
  cutoff = max(evidence.last_heat(fire) - growth_period, first.time)
  recent = fire.filter(cell => cell.time > cutoff)
  if recent.is_empty() { return :one_pass }

  older = fire.filter(cell => cell.time <= cutoff)
  since = evidence.last_heat(older)
  steps = advances(older, recent, first.center)
  if steps.is_empty() { return :no_new_ground(since) }

  var net = Offset { east: 0.0, north: 0.0 }, total = 0.0
  for step in steps {
    net = Offset { east: net.east + step.east, north: net.north + step.north }
    total += step.length()
  }

  direction = if net.length() >= min_agreement * total { some(net.direction()) } else { none }
  farthest = if direction is some(mostly) { farther_way(steps, mostly) } else { none }
  :advanced(Advance { since, meters: longest(steps), direction, farthest })
}

// The way of the longest step, unless one within a point of `mostly` would be shown as just as
// long.
fn farther_way(steps: [Offset], mostly: Compass) -> Compass? {
  along = steps.filter(step => step.direction().points_from(mostly) <= 1)
  if km_to_nearest(longest(along)) == km_to_nearest(longest(steps)) { return none }
  steps.max_by(step => step.length())?.direction()
}

fn longest(steps: [Offset]) -> F64 { steps.max_by(step => step.length())?.length() else 0.0 }

// `advance` is the way that the fire came to this cell, or none if it's a starting point.
data Ground { cell: FlatCell, advance: Offset? }

// Follows the fire from pass to pass, and returns the way that it came to each newly hot cell. Heat
// that broke out away from all earlier heat is a starting point, as the older ground is.
fn advances(older: [Detection], recent: [Detection], origin: Point) -> List<Offset> {
  var trail = flattened(older, origin).map(cell => Ground { cell, advance: none })
  var reaches = older.map(cell => cell.reach()), jumps = List<Offset>()
  for pass in recent.sorted_by(cell => cell.time).chunks_by(cell => cell.time) {
    is_joined = joined_to(reaches, pass)
    var gained = List<Ground>()
    for at, cell in flattened(pass, origin) {
      step = advance_to(trail, cell) else continue
      gained.push(Ground { cell, advance: if is_joined[at] { some(step) } else { none } })
      if not is_joined[at] { jumps.push(step) }
    }

    trail.append(gained)
    reaches.append(pass.map(cell => cell.reach()))
  }

  // Filling a gap takes at most half of it from either side, which doesn't show that the fire ran
  // that way. If it did no more, the news is the jump, as when embers are blown ahead.
  runs = trail.filter_map(ground => ground.advance)
  if longest(runs) > longest(jumps) / 2.0 { runs } else { jumps }
}

// For each cell of a pass, whether it's nearby an earlier one, or linked to one by the pass's
// others.
fn joined_to(earlier_reaches: [Bounds], pass: [Detection]) -> List<Bool> {
  // These cells all have one time, so none had ended before another, and no history is needed.
  labels = grouping.label(pass.map(detection => Member { detection }), Hindsight {})
  var joined = Set<Size>()
  for at, cell in pass {
    reach = cell.reach()
    if not joined.has(labels[at]) and earlier_reaches.any(each => each.overlaps(reach)) {
      joined.add(labels[at])
    }
  }

  labels.map(label => joined.has(label))
}

// Returns the way to `cell` through the nearest earlier one, so that the shape of the older ground
// doesn't bend the answer. It's none if the cell isn't new ground: it has a starting point's
// center, or the other way around. Otherwise a coarse view of the same heat would look like growth.
fn advance_to(trail: [Ground], cell: FlatCell) -> Offset? {
  var way: Offset? = none, shortest_squared = F64.infinity()
  for each in trail {
    (east, north) = (cell.at.east - each.cell.at.east, cell.at.north - each.cell.at.north)
    half_side = F64(max(cell.side, each.cell.side)) / 2.0
    if east.abs() <= half_side and north.abs() <= half_side and each.advance is none { return none }
    squared = east * east + north * north
    if squared < shortest_squared {
      before = each.advance else Offset { east: 0.0, north: 0.0 }
      way = Offset { east: before.east + east, north: before.north + north }
      shortest_squared = squared
    }
  }

  way
}

// How far a place is from the edge of a fire's nearest cell, and which way it lies from there.
pub data Approach { meters: Int, direction: Compass }

pub fn approach(fire: [Detection], place: Point) -> Approach {
  require not fire.is_empty()

  // No hot cell is nearer than the distance that's given, and one is that near.
  claim every cell in fire { result.meters <= meters_between(cell, place) }
  claim any cell in fire { result.meters == meters_between(cell, place) }

  nearest = fire.min_by(cell => meters_between(cell, place)) else panic("a fire has a detection")
  Approach {
    meters: meters_between(nearest, place),
    direction: nearest.center.offset_to(place).direction(),
  }
}

// Rounded down, and 0 if the place is in the cell.
pub fn meters_between(cell: Detection, place: Point) -> Int {
  cell.cell().meters_from(place).floor().to_int() else panic("a distance is finite")
}

// A distance to a cell is rounded down to 100 m before it's shown, or compared with a limit.
pub fn rounded_down(meters: Int) -> Int { meters.floor_div(100) * 100 }
