// Detections by where they're centered, to find the heat on a fire's ground whatever became of it.
import ./satellite { Detection, Service }
import ./tile { Tile, tile_at, tiles_under }

pub type HotSpots { by_tile: Map<Tile, List<Detection>> }
  claim every key, spots in @by_tile {
    every spot in spots { tile_at(spot.center) == key }
  }

  // So a burning fire's thousands of cells needn't each go through all of its own heat.
  claim every _, spots in @by_tile { is_oldest_first(spots) }

spec fn is_oldest_first(spots: [Detection]) -> Bool {
  every i in 0..spots.size {
    every j in i..spots.size { spots[i].time <= spots[j].time }
  }
}

pub fn HotSpots.of(detections: [Detection]) -> HotSpots {
  claim every spot: Detection { result.has(spot) == detections.has(spot) }

  var by_tile = detections.group_by(spot => tile_at(spot.center))
  for _, edit spots in by_tile { spots.sort_by(spot => spot.time) }
  HotSpots { by_tile }
}

pub fn HotSpots.only(self, service: Service) -> HotSpots {
  claim every spot: Detection { result.has(spot) == (@has(spot) and spot.service == service) }

  HotSpots.of(@by_tile.values().flat_map(spots => spots.filter(spot => spot.service == service)))
}

pub spec fn HotSpots.has(self, spot: Detection) -> Bool {
  @by_tile.get(tile_at(spot.center)) is some(spots) and spots.has(spot)
}

// Returns the detections since `time` that are centered in this cell.
pub fn HotSpots.on(self, cell: Detection, time: Moment) -> List<Detection> {
  claim every spot: Detection {
    result.has(spot) == (@has(spot) and spot.time > time and cell.cell().has(spot.center))
  }

  ground = cell.cell()
  var found = List<Detection>()
  under = tiles_under(ground)
  for done, key in under {
    invariant every spot: Detection {
      found.has(spot)
        == (@has(spot)
          and spot.time > time
          and ground.has(spot.center)
          and under[..done].has(tile_at(spot.center)))
    }

    spots = @by_tile.get(key) else continue
    later = spots[spots.partition_point(spot => spot.time <= time)..]
    found.append(later.filter(spot => ground.has(spot.center)))
  }

  found
}
