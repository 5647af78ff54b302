// Measures a fire from its detections: how large it is, which way it's growing, and how far it is
// from a place.
import ./evidence
import ./geo { Bounds, Compass, Offset, Point }
import ./satellite { Detection }

// Areas are counted in squares of this size, which divides the cells of both services.
const square_meters = 125

// Growth is what a fire gained in this time before its last heat.
const growth_period = 24h

// Growth has a direction if at least this share of it is left after opposite advances cancel out.
const min_agreement = 0.4

pub data Extent { bounds: Bounds, hectares: F64 }

// The ground that the hot cells cover, counting each part once.
pub fn extent(fire: [Detection]) -> Extent {
  require not fire.is_empty()

  bounds = Bounds.enclosing(fire.flat_map(cell => copy cell.cell().corners()[..]))
  var squares = Set<(Int, Int)>()
  for cell in flattened(fire, bounds.center()) {
    count = cell.side / square_meters
    (west, south) = (first_square(cell.at.east, cell.side), first_square(cell.at.north, cell.side))
    for column in west..west + count {
      for row in south..south + count { squares.add((column, row)) }
    }
  }

  Extent { bounds, hectares: F64(squares.size * square_meters * square_meters) / 10_000.0 }
}

// A quarter is added so that a lone cell, which is centered on the map, isn't a tie to round.
fn first_square(middle: F64, side: Int) -> Int {
  ((middle - F64(side) / 2.0) / F64(square_meters) + 0.25).round().to_int()
    else panic("an offset is finite")
}

// A cell on a flat map around the fire, in meters.
data FlatCell { at: Offset, side: Int }

fn flattened(cells: [Detection], origin: Point) -> List<FlatCell> {
  cells.map(cell => FlatCell { at: origin.offset_to(cell.center), side: cell.service.cell_meters })
}

pub type Growth =
  | one_pass  // There's nothing to compare.
  | no_new_ground(since: Moment)
  | advanced(Advance)

// `meters` is the farthest that it got. `direction` is none if it grew on opposite sides.
pub data Advance { since: Moment, meters: F64, direction: Compass? }

// Measures each newly hot cell from the nearest earlier one, so that the shape of the older ground
// doesn't bend the answer.
pub fn growth(fire: [Detection]) -> Growth {
  require not fire.is_empty()

  first = fire.min_by(cell => cell.time) else panic("a fire has a detection")
  cutoff = max(evidence.last_heat(fire) - growth_period, first.time)
  recent = flattened(fire.filter(cell => cell.time > cutoff), first.center)
  if recent.is_empty() { return :one_pass }

  older = fire.filter(cell => cell.time <= cutoff)
  since = evidence.last_heat(older)
  earlier = flattened(older, first.center)
  steps = recent.filter_map(cell => step_from(earlier, cell))
  farthest = steps.max_by(step => step.length()) else return :no_new_ground(since)

  var net = Offset { east: 0.0, north: 0.0 }, total = 0.0
  for step in steps {
    net = Offset { east: net.east + step.east, north: net.north + step.north }
    total += step.length()
  }

  direction = if net.length() >= min_agreement * total { some(net.direction()) } else { none }
  :advanced(Advance { since, meters: farthest.length(), direction })
}

// Returns the way to `cell` from the nearest earlier one, or none if it isn't new ground. It isn't
// if either has the other's center, or a coarse view of the same heat would look like growth.
fn step_from(earlier: [FlatCell], cell: FlatCell) -> Offset? {
  var shortest: Offset? = none, shortest_squared = F64.infinity()
  for each in earlier {
    (east, north) = (cell.at.east - each.at.east, cell.at.north - each.at.north)
    half_side = F64(max(cell.side, each.side)) / 2.0
    if east.abs() <= half_side and north.abs() <= half_side { return none }
    squared = east * east + north * north
    if squared < shortest_squared {
      shortest = Offset { east, north }
      shortest_squared = squared
    }
  }

  shortest
}

// How far a place is from the edge of a fire's nearest cell, and which way it lies from there.
pub data Approach { meters: Int, direction: Compass }

pub fn approach(fire: [Detection], place: Point) -> Approach {
  require not fire.is_empty()

  // No hot cell is nearer than the distance that's given, and one is that near.
  claim every cell in fire { result.meters <= meters_between(cell, place) }
  claim any cell in fire { result.meters == meters_between(cell, place) }

  nearest = fire.min_by(cell => meters_between(cell, place)) else panic("a fire has a detection")
  Approach {
    meters: meters_between(nearest, place),
    direction: nearest.center.offset_to(place).direction(),
  }
}

// Rounded down, and 0 if the place is in the cell.
fn meters_between(cell: Detection, place: Point) -> Int {
  cell.cell().meters_from(place).floor().to_int() else panic("a distance is finite")
}
