// Polygons, for the ground that a pass flew over and the clouds that hid it. All the arithmetic is
// on whole numbers, so no rounding decides whether a cloud was in the way.
import bytes { Bytes }
import ./geo { Bounds, Point }

type Corners = List<Point> where it.size >= 3

// The last corner joins the first. `bounds` is kept so that far outlines are quick to rule out.
pub type Outline { corners: Corners, bounds: Bounds }

pub Outline is Bytes

// Returns none if there are fewer than three corners.
pub fn Outline.of(corners: [Point]) -> Outline? {
  if corners.size < 3 { return none }
  Outline { corners: copy corners, bounds: Bounds.enclosing(corners) }
}

// Whether an edge's short way is across the 180° meridian. The map here is flat, so it would take
// that edge the long way, over the rest of the world.
pub fn Outline.wraps_around(self) -> Bool {
  var from = @corners[@corners.size - 1]
  for to in @corners {
    if (to.lon - from.lon).abs() > 180_000_000 { return true }
    from = to
  }

  false
}

// Whether all of `patch` is inside, clear of the edges.
pub fn Outline.covers(self, patch: Bounds) -> Bool {
  @bounds.overlaps(patch) and @surrounds(patch.center()) and not @has_edge_on(patch)
}

// Whether any of `patch` is inside, or on an edge.
pub fn Outline.touches(self, patch: Bounds) -> Bool {
  @bounds.overlaps(patch) and (@surrounds(patch.center()) or @has_edge_on(patch))
}

// Counts the times that the outline winds around the point. Unlike a count of crossings, this
// leaves no hole where a cloud's outline overlaps itself.
fn Outline.surrounds(self, point: Point) -> Bool {
  var turns = 0, from = @corners[@corners.size - 1]
  for to in @corners {
    if from.lat <= point.lat < to.lat and side(from, to, point) > 0 { turns += 1 }
    if to.lat <= point.lat < from.lat and side(from, to, point) < 0 { turns -= 1 }
    from = to
  }

  turns != 0
}

fn Outline.has_edge_on(self, patch: Bounds) -> Bool {
  var from = @corners[@corners.size - 1]
  for to in @corners {
    if edge_meets(from, to, patch) { return true }
    from = to
  }

  false
}

fn edge_meets(from: Point, to: Point, patch: Bounds) -> Bool {
  if max(from.lat, to.lat) < patch.south or min(from.lat, to.lat) > patch.north { return false }
  if max(from.lon, to.lon) < patch.west or min(from.lon, to.lon) > patch.east { return false }
  corners = patch.corners()
  corners.any(corner => side(from, to, corner) >= 0)
    and corners.any(corner => side(from, to, corner) <= 0)
}

// Positive if `point` is to the left of the line from `from` to `to`, and 0 if it's on it.
fn side(from: Point, to: Point, point: Point) -> Int {
  (to.lon - from.lon) * (point.lat - from.lat) - (to.lat - from.lat) * (point.lon - from.lon)
}
