// Cuts the map into squares, so that detections can be indexed by place.
import ./geo { Bounds, Point }

// The side of a square: 0.02°, or about 2 km.
const tile_units = 20_000

pub data Tile { row: Int, column: Int }

pub fn tile_at(point: Point) -> Tile {
  Tile { row: point.lat.floor_div(tile_units), column: point.lon.floor_div(tile_units) }
}

pub fn tiles_under(bounds: Bounds) -> List<Tile> {
  claim every tile: Tile {
    if is_under(tile, bounds) { result.has(tile) }
  }

  var tiles = List<Tile>()
  for row in bounds.south.floor_div(tile_units)..bounds.north.floor_div(tile_units) + 1 {
    for column in bounds.west.floor_div(tile_units)..bounds.east.floor_div(tile_units) + 1 {
      invariant every tile: Tile {
        if is_under(tile, bounds)
            and (tile.row < row or (tile.row == row and tile.column < column)) {
          tiles.has(tile)
        }
      }

      tiles.push(Tile { row, column })
    }
  }

  tiles
}

pub spec fn is_under(tile: Tile, bounds: Bounds) -> Bool {
  bounds.south.floor_div(tile_units) <= tile.row <= bounds.north.floor_div(tile_units)
    and bounds.west.floor_div(tile_units) <= tile.column <= bounds.east.floor_div(tile_units)
}

// If two rectangles overlap, this is under both.
pub spec fn shared_tile(a: Bounds, b: Bounds) -> Tile {
  Tile {
    row: max(a.south, b.south).floor_div(tile_units),
    column: max(a.west, b.west).floor_div(tile_units),
  }
}
