// Places on the ground, and the distances and directions between them. Positions are whole
// millionths of a degree (about 11 cm), so that comparing them is exact.
import math { pi }

const earth_radius_meters = 6_371_008.8
const units_per_degree = 1_000_000.0
const meters_per_unit = earth_radius_meters * pi / 180.0 / units_per_degree

pub type Latitude = Int where -90_000_000 <= it <= 90_000_000
pub type Longitude = Int where -180_000_000 <= it <= 180_000_000

pub data Point { lat: Latitude, lon: Longitude }

// Returns none if there's no such place.
pub fn Point.from_degrees(lat: F64, lon: F64) -> Point? {
  Point {
    lat: try (lat * units_per_degree).round().to_int(-90_000_000, 90_000_000),
    lon: try (lon * units_per_degree).round().to_int(-180_000_000, 180_000_000),
  }
}

pub fn degrees(units: Int) -> F64 { F64(units) / units_per_degree }

// The distance along the ground, by the haversine formula.
pub fn Point.meters_to(self, other: Point) -> F64 {
  north = (radians(other.lat - @lat) / 2.0).sin()
  east = (radians(other.lon - @lon) / 2.0).sin()
  haversine = north * north + radians(@lat).cos() * radians(other.lat).cos() * east * east

  // Rounding can take this just past 1 at the far side of the Earth.
  2.0 * earth_radius_meters * min(haversine, 1.0).sqrt().asin()
}

// The way to `other`, on a flat map that's true at this point's latitude.
pub fn Point.offset_to(self, other: Point) -> Offset {
  Offset {
    east: F64(other.lon - @lon) * meters_per_unit * radians(@lat).cos(),
    north: F64(other.lat - @lat) * meters_per_unit,
  }
}

fn radians(units: Int) -> F64 { degrees(units).to_radians() }

// A step across the ground, in meters.
pub data Offset { east: F64, north: F64 }

pub fn Offset.length(self) -> F64 { (@east * @east + @north * @north).sqrt() }

// In clockwise order.
pub table Compass | label: Str {
  north           | "north"
  northeast       | "northeast"
  east            | "east"
  southeast       | "southeast"
  south           | "south"
  southwest       | "southwest"
  west            | "west"
  northwest       | "northwest"
}

// The shorter way around.
pub fn Compass.points_from(self, other: Compass) -> Int {
  apart = (Int(self) - Int(other)).abs()
  min(apart, 8 - apart)
}

pub fn Offset.direction(self) -> Compass {
  eighths =
    (@east.atan2(@north).to_degrees() / 45.0).round().to_int() else panic("an offset is finite")
  Compass.all[eighths.floor_mod(8)]
}

// A rectangle on the map, including its edges.
pub data Bounds { south: Latitude, west: Longitude, north: Latitude, east: Longitude }
  where south <= north and west <= east

pub const whole_map = Bounds {
  south: -90_000_000,
  west: -180_000_000,
  north: 90_000_000,
  east: 180_000_000,
}

// Returns the square that reaches `meters` each way from `center`, cut off at the edges of the map.
pub fn Bounds.around(center: Point, meters: Int) -> Bounds {
  claim result.has(center)

  units = F64(meters) / meters_per_unit
  half_height = units.ceil().to_int_clamped(0, 180_000_000)
  half_width = (units / radians(center.lat).cos().abs()).ceil().to_int_clamped(0, 360_000_000)
  Bounds {
    south: max(center.lat - half_height, -90_000_000),
    west: max(center.lon - half_width, -180_000_000),
    north: min(center.lat + half_height, 90_000_000),
    east: min(center.lon + half_width, 180_000_000),
  }
}

// Returns the smallest rectangle that has all of the points.
pub fn Bounds.enclosing(points: [Point]) -> Bounds {
  require not points.is_empty()

  first = points[0]
  var south = first.lat, west = first.lon, north = first.lat, east = first.lon
  for point in points {
    south = min(south, point.lat)
    west = min(west, point.lon)
    north = max(north, point.lat)
    east = max(east, point.lon)
  }

  Bounds { south, west, north, east }
}

pub fn Bounds.has(self, point: Point) -> Bool {
  @south <= point.lat <= @north and @west <= point.lon <= @east
}

pub fn Bounds.contains(self, other: Bounds) -> Bool {
  claim result == other.corners().all(corner => @has(corner))

  @south <= other.south and other.north <= @north and @west <= other.west and other.east <= @east
}

pub fn Bounds.overlaps(self, other: Bounds) -> Bool {
  @south <= other.north and other.south <= @north and @west <= other.east and other.west <= @east
}

pub fn Bounds.center(self) -> Point {
  Point { lat: (@south + @north) / 2, lon: (@west + @east) / 2 }
}

pub fn Bounds.corners(self) -> [Point; 4] {
  [
    Point { lat: @south, lon: @west },
    Point { lat: @south, lon: @east },
    Point { lat: @north, lon: @east },
    Point { lat: @north, lon: @west },
  ]
}

// Returns the rectangle's closest point, which is `point` itself if that's inside.
pub fn Bounds.nearest_to(self, point: Point) -> Point {
  claim @has(result)
  claim every other: Point {
    if @has(other) {
      (result.lat - point.lat).abs() <= (other.lat - point.lat).abs()
        and (result.lon - point.lon).abs() <= (other.lon - point.lon).abs()
    }
  }

  Point { lat: point.lat.clamp(@south, @north), lon: point.lon.clamp(@west, @east) }
}

// The distance to the rectangle's closest point on the globe. Meridians draw together, so on an
// edge to the east or west, that point is a little toward the pole.
pub fn Bounds.meters_from(self, point: Point) -> F64 {
  beside = @nearest_to(point)
  (lat, apart) = (radians(point.lat), radians(beside.lon - point.lon))
  poleward = lat.sin().atan2(lat.cos() * apart.cos()).to_degrees() * units_per_degree
  point.meters_to(Point { ..beside, lat: poleward.round().to_int_clamped(@south, @north) })
}
