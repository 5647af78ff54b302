// The rules for a village's level, in the terms that the claims use, and the lemmas behind them.
part of threat

spec fn has_alarming_fire(place: Point, seen: Picture) -> Bool {
  opaque

  any fire in seen.fires { live.is_counting(fire) and is_alarming(fire, place, seen) }
}

spec fn has_near_fire(place: Point, seen: Picture) -> Bool {
  opaque

  any fire in seen.fires {
    live.is_counting(fire) and is_near(fire, place, seen.station)
  }
}

spec fn is_alarming(fire: Fire, place: Point, seen: Picture) -> Bool {
  any cell in fire.cells {
    live.is_live(cell, fire.cells, seen.history)
      and closes_in(cell, fire.cells, place, seen.station)
  }
}

spec fn is_near(fire: Fire, place: Point, station: District) -> Bool {
  any cell in fire.cells { rounded_meters(cell, place) <= station.watch_meters() }
}

// The cell is within watch_km, and its distance less its gain is within alert_km.
spec fn closes_in(cell: Detection, fire: [Detection], place: Point, station: District) -> Bool {
  (meters, alert) = (rounded_meters(cell, place), station.alert_meters())
  meters <= station.watch_meters()
    and (meters <= alert
      or (any other in fire { is_baseline(other, cell, fire) } and every other in fire {
        if is_baseline(other, cell, fire) {
          meters - (rounded_meters(other, place) - meters) <= alert
        }
      }))
}

// A cell's gain is measured against those that are a day older. Failing any, it's measured against
// the fire's first cells, which have no gain themselves.
spec fn is_baseline(other: Detection, cell: Detection, fire: [Detection]) -> Bool {
  if any each in fire { cell.time - each.time >= 24h } { return cell.time - other.time >= 24h }
  other.time < cell.time and every each in fire { other.time <= each.time }
}

spec fn had_a_recent_view(square: Bounds, seen: Picture) -> Bool {
  opaque

  any survey in seen.history.surveys {
    seen.now - survey.pass.time <= 24h
      and coverage.is_full_view(survey, square, seen.history.watched)
  }
}

// Each fire that's listed is as far as its nearest cell.
spec fn give_true_ground(listed: [NearFire], place: Point, seen: Picture) -> Bool {
  opaque

  every near in listed {
    any fire in seen.fires {
      fire.number == near.number and is_ground(near.ground, fire, place)
    }
  }
}

spec fn detections_of(cells: [Cell]) -> [Detection] { cells.map(cell => cell.detection) }

// Its gain is 0, or else is over the nearest cell of its baseline.
spec fn Measured.is_measure_of(self, cell: Cell, cells: [Cell], place: Point) -> Bool {
  @detection == cell.detection
    and @is_live == cell.is_live
    and @meters == rounded_meters(@detection, place)
    and @gain >= 0
    and every other in cells {
      if @gain > 0 and is_baseline(other.detection, @detection, detections_of(cells)) {
        @meters + @gain <= rounded_meters(other.detection, place)
      }
    }
    and if @gain > 0 or any other in cells {
      is_baseline(other.detection, @detection, detections_of(cells))
    } {
      any other in cells {
        is_baseline(other.detection, @detection, detections_of(cells))
          and rounded_meters(other.detection, place) <= @meters + @gain
      }
    }
}

// `meters` is the least of the first `count` distances.
spec fn is_nearest(meters: Int?, found: [Measured], count: Int) -> Bool {
  least = meters else return count == 0
  0 < count <= found.size
    and every i in 0..count { least <= found[i].meters }
    and any i in 0..count { least == found[i].meters }
}

proof fn gain_decides(each: Measured, cell: Cell, cells: [Cell], place: Point, station: District) {
  require each.is_measure_of(cell, cells, place)

  claim closes_in(each.detection, detections_of(cells), place, station)
    == (each.meters <= station.watch_meters() and each.meters - each.gain <= station.alert_meters())
}

spec fn sums_up(summary: NearFire?, fire: CountingFire, place: Point, station: District) -> Bool {
  near = summary else return every cell in fire.cells {
    rounded_meters(cell.detection, place) > station.watch_meters()
  }

  near.number == fire.number
    and near.ground <= station.watch_meters()
    and every cell in fire.cells { near.ground <= rounded_meters(cell.detection, place) }
    and any cell in fire.cells { near.ground == rounded_meters(cell.detection, place) }
    and near.raises_alert == any cell in fire.cells {
      cell.is_live and closes_in(cell.detection, detections_of(fire.cells), place, station)
    }
}

spec fn is_true_of(near: NearFire, fire: Fire, place: Point, seen: Picture) -> Bool {
  near.number == fire.number
    and is_near(fire, place, seen.station)
    and is_ground(near.ground, fire, place)
    and near.raises_alert == is_alarming(fire, place, seen)
}

spec fn is_ground(meters: Int, fire: Fire, place: Point) -> Bool {
  every cell in fire.cells { meters <= rounded_meters(cell, place) }
    and any cell in fire.cells { meters == rounded_meters(cell, place) }
}

spec fn tells_of(summary: NearFire?, fire: Fire, place: Point, seen: Picture) -> Bool {
  near = summary else return not is_near(fire, place, seen.station)
  is_true_of(near, fire, place, seen)
}

proof fn carries_over(
  summary: NearFire?,
  each: CountingFire,
  fire: Fire,
  place: Point,
  seen: Picture,
) {
  require sums_up(summary, each, place, seen.station)

  claim if each.stands_for(fire, seen.history) { tells_of(summary, fire, place, seen) }

  if each.stands_for(fire, seen.history) {
    prove every cell in fire.cells { detections_of(each.cells).has(cell) }
    prove every cell in detections_of(each.cells) { fire.cells.has(cell) }
    prove every cell in fire.cells {
      closes_in(cell, fire.cells, place, seen.station)
        == closes_in(cell, detections_of(each.cells), place, seen.station)
    }
  }
}
