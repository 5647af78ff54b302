// Which cells of the continuing fires may still be burning. The rest is ground that they've passed.
import ./evidence { History, Status }
import ./picture { Picture }
import ./satellite { Detection }

pub data Cell { detection: Detection, is_live: Bool }

// A fire that counts toward a village's level. Its cells are oldest first.
pub data CountingFire { number: Size, cells: List<Cell> }

table counts(status: Status) -> Bool {
  :burning or :unseen or :quiet => true
  :ended(_) or :unwatched       => false
}

pub fn counting_fires(seen: Picture) -> List<CountingFire> {
  fine_only = History {
    surveys: seen.history.surveys.filter(survey => survey.pass.service == :fine),
    spots: seen.history.spots.only(:fine),
  }

  seen.fires.filter(fire => counts(fire.status)).map(fire => {
    cells = if evidence.is_too_coarse(:coarse, fire.cells) {
      judge(fire.cells, fine_only)
    } else {
      judge(fire.cells, seen.history)
    }

    CountingFire { number: fire.number, cells }
  })
}

// A cell is live unless it would have ended as a fire by itself.
fn judge(fire: [Detection], history: History) -> List<Cell> {
  fire.sorted_by(detection => detection.time).map(detection => Cell {
    detection,
    is_live: evidence.ended_at([detection], history.surveys, history.spots) is none,
  })
}
