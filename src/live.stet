// Which cells of the continuing fires may still be burning. The rest is ground that they've passed.
part proofs/live

import ./evidence { History, Status }
import ./hot_spots { HotSpots }
import ./picture { Fire, Picture }
import ./satellite { Detection, Service, Survey, is_oldest_first }

pub data Cell { detection: Detection, is_live: Bool }

// A fire that counts toward a village's level. Its cells are oldest first.
pub data CountingFire { number: Size, cells: List<Cell> }

table counts(status: Status) -> Bool {
  :burning or :unseen or :quiet => true
  :ended(_) or :unwatched       => false
}

pub fn counting_fires(seen: Picture) -> List<CountingFire> {
  claim are_counting_fires(result, seen)

  fine_only = History {
    surveys: seen.history.surveys.filter(survey => survey.pass.service == :fine),
    spots: seen.history.spots.only(:fine),
  }

  seen.fires.filter(fire => counts(fire.status)).map(fire => judge(fire, seen.history, fine_only))
}

fn judge(fire: Fire, history: History, fine_only: History) -> CountingFire {
  proved require is_oldest_first(history.surveys) and is_fine_part(fine_only, history)

  claim result.stands_for(fire, history)

  evidence_for_cells = if evidence.is_too_coarse(:coarse, fire.cells) { fine_only } else { history }
  prove every cell in fire.cells {
    is_live(cell, fire.cells, history) == not evidence.has_ended([cell], evidence_for_cells)
  } by {
    goes_by_the_right_service(cell, fire.cells, history, fine_only)
  }

  cells = fire.cells.sorted_by(detection => detection.time).map(detection => Cell {
    detection,
    is_live: not has_ended_alone(detection, evidence_for_cells),
  })

  CountingFire { number: fire.number, cells }
}

// A cell is live unless this is true.
fn has_ended_alone(cell: Detection, history: History) -> Bool {
  proved require is_oldest_first(history.surveys)

  claim result == evidence.has_ended([cell], history)

  evidence.ended_at([cell], history) is not none
}

// These are just the fires that count, with all of their cells.
pub spec fn are_counting_fires(found: [CountingFire], seen: Picture) -> Bool {
  opaque

  every each in found {
    any fire in seen.fires { is_counting(fire) and each.stands_for(fire, seen.history) }
  }
    and every fire in seen.fires {
      if is_counting(fire) {
        any each in found { each.stands_for(fire, seen.history) }
      }
    }
}

pub spec fn is_counting(fire: Fire) -> Bool { fire.status is :burning | :unseen | :quiet }

pub spec fn CountingFire.stands_for(self, fire: Fire, history: History) -> Bool {
  @number == fire.number
    and is_in_order(@cells)
    and every cell in @cells {
      fire.cells.has(cell.detection)
        and cell.is_live == is_live(cell.detection, fire.cells, history)
    }
    and every detection in fire.cells {
      any cell in @cells { cell.detection == detection }
    }
}

pub spec fn is_in_order(cells: [Cell]) -> Bool {
  every i in 0..cells.size {
    every j in i..cells.size { cells[i].detection.time <= cells[j].detection.time }
  }
}

// No two passes would end the cell as a fire by itself.
pub spec fn is_live(cell: Detection, fire: [Detection], history: History) -> Bool {
  every first in history.surveys {
    every second in history.surveys { not end_cell(first, second, cell, fire, history.spots) }
  }
}

// Both passes saw the cell cold, a day apart, and it had no heat on it from one to the other.
pub spec fn end_cell(
  first: Survey,
  second: Survey,
  cell: Detection,
  fire: [Detection],
  spots: HotSpots,
) -> Bool {
  second.pass.time - first.pass.time >= 24h
    and has_a_say(first.pass.service, fire)
    and has_a_say(second.pass.service, fire)
    and evidence.saw_it_cold(first, [cell])
    and evidence.saw_it_cold(second, [cell])
    and every spot: Detection {
      if spots.has(spot) and has_a_say(spot.service, fire) and cell.cell().has(spot.center) {
        spot.time < first.pass.time or second.pass.time < spot.time
      }
    }
}

// Only the 375 m service counts if it has seen any of the fire.
spec fn has_a_say(service: Service, fire: [Detection]) -> Bool {
  service == :fine or every cell in fire { cell.service == :coarse }
}
