// The record as it stands at one moment, with the status of each fire in it.
import zone
import ./district { District }
import ./evidence { History, Status }
import ./ledger { Ledger }
import ./logbook { Logbook }
import ./record { Record }
import ./satellite { Detection, Pass, is_oldest_first }

pub data Fire { number: Size, cells: List<Detection>, status: Status }

pub type Picture {
  pub readonly saved: Record,
  pub readonly station: District,
  pub readonly now: Moment,
  pub readonly history: History,
  pub readonly fires: List<Fire>,  // without those that have merged into another
  clock: zone.Zone,
}
  claim is_oldest_first(@history.surveys)
  claim every fire in @fires {
    not fire.cells.is_empty()
      and (fire.status is :ended(_)) == evidence.has_ended(fire.cells, @history)
  }

pub fn Picture.new(take saved: Record, take station: District, now: Moment) -> Picture {
  // A fire is only shown as quiet or ended by passes that still stand in the record.
  claim every fire in result.fires { is_borne_out(fire, result.saved.passes) }

  // Nor by a pass that saw its own ground hot, wherever that heat was put.
  claim every fire in result.fires { had_cold_ground(fire, result.saved.book) }

  // Its status is what the evidence gives, with each pass's detections counted from the record.
  claim result.history.surveys == result.saved.surveys()
  claim result.history.watched == result.station.bounds()
  claim every spot: Detection {
    result.history.spots.has(spot) == result.saved.book.known_spots().has(spot)
  }

  claim every fire in result.fires {
    not fire.cells.is_empty() and fire.status == evidence.status(fire.cells, result.history, now)
  }

  // Every detection of a fire is shown, under the name that its own leads to and no other.
  claim every detection, place in result.saved.book.places {
    if place is :fire(number) {
      any fire in result.fires {
        fire.number == result.saved.book.leads_to[number] and fire.cells.has(detection)
      }
    }
  }

  claim every fire in result.fires {
    every cell in fire.cells {
      result.saved.book.places.get(cell) is some(:fire(number))
        and result.saved.book.leads_to[number] == fire.number
    }
  }

  history = saved.history(station.bounds())
  var fires = List<Fire>()
  by_fire = saved.book.detections_by_fire()
  for number, cells in by_fire {
    invariant every fire in fires {
      not fire.cells.is_empty() and fire.status == evidence.status(fire.cells, history, now)
    }

    invariant every fire in fires { fire.number < number and fire.cells == by_fire[fire.number] }
    invariant every done in 0..number {
      by_fire[done].is_empty() or any fire in fires { fire.number == done }
    }

    if cells.is_empty() { continue }
    found = Fire { number, cells, status: evidence.status(cells, history, now) }
    proof status_is_borne_out(found, history, saved.passes, now)
    fires.push(found)
  }

  clock = station.clock()
  Picture { saved, station, now, history, fires, clock }
}

proof fn status_is_borne_out(fire: Fire, history: History, log: Logbook, now: Moment) {
  require not fire.cells.is_empty() and fire.status == evidence.status(fire.cells, history, now)
  require every survey in history.surveys { log.standing.get(survey.pass.id()) == survey.pass }

  claim is_borne_out(fire, log)
}

spec fn is_borne_out(fire: Fire, log: Logbook) -> Bool {
  match fire.status {
    :burning | :unseen | :unwatched => true
    :quiet => any _, pass in log.standing { is_later_and_cloudless(pass, fire.cells) }
    :ended(end) => any _, second in log.standing {
      second.time == end and is_later_and_cloudless(second, fire.cells)
    }
      and any _, first in log.standing {
        end - first.time >= 24h and is_later_and_cloudless(first, fire.cells)
      }
  }
}

// There was no heat on an ended fire's ground in the day up to its end. Heat that's dated in the
// future doesn't count, and nor does that of a coarser service than has seen the fire.
spec fn had_cold_ground(fire: Fire, book: Ledger) -> Bool {
  :ended(end) = fire.status else return true
  every spot, place in book.places {
    if 0s <= end - spot.time <= 24h and any cell in fire.cells { cell.cell().has(spot.center) } {
      place == :aside(:in_the_future)
        or any cell in fire.cells { cell.service.cell_meters < spot.service.cell_meters }
    }
  }
}

spec fn is_later_and_cloudless(pass: Pass, cells: [Detection]) -> Bool {
  every cell in cells {
    cell.time < pass.time
      and pass.swath.covers(cell.surroundings())
      and every cloud in pass.clouds { not cloud.touches(cell.surroundings()) }
  }
}

pub fn Picture.local(self, time: Moment) -> Text { @clock.format("%Y-%m-%d %H:%M", time) }
