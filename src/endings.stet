// Remembers that a fire was found ended while its passes are in doubt. A merger is never undone, so
// it has to wait for late heat or a correction, and can't follow from news that's only missing.
import ./evidence { History }
import ./ledger { Ledger }
import ./satellite { Detection, PassId, Survey, is_oldest_first }

// An update found a fire ended. `passes` were quiet for it then, and may be in doubt now.
pub data Ending { as_of: Moment, passes: Set<PassId> }

// By fire, the endings that the passes no longer show in full, though nothing has undone them. Only
// these are saved, since `found` can work the others out again.
pub type Doubts = Map<Size, Ending>

// What an update knows of when each fire went out.
pub data Hindsight {
  history: History = History {},       // with this update's news
  endings: Map<Size, Ending> = Map(),  // all that `found` gives, whether or not they're in doubt
}

// Returns the ending of each fire that the last update found ended, or left in doubt. That update
// left `previous` and `doubts`. Of its quiet passes, each ending has those that `surveys` or
// `new_heat` could put in doubt.
pub fn found(
  fires: [List<Detection>],
  previous: History,
  doubts: Doubts,
  surveys: [Survey],
  new_heat: [Detection],
) -> Map<Size, Ending> {
  // A fire has an ending if, and only if, the last update left it ended or in doubt.
  claim every number: Size {
    result.has(number) == was_found_ended(number, fires, previous, doubts)
  }

  var endings = copy doubts
  shaken = previous.surveys[count_unshaken(previous.surveys, surveys, new_heat)..]
  for number, fire in fires {
    invariant every each: Size {
      endings.has(each) == was_found_ended(each, fires[..number], previous, doubts)
    }

    if fire.is_empty() { continue }
    end = evidence.ended_at(fire, previous)
    as_of = (end else endings.get(number)?.as_of) else continue
    passes = Set.of(evidence.quiet_passes(fire, shaken))
    combine(edit endings, number, Ending { as_of, passes })
  }

  endings
}

pub spec fn was_found_ended(
  number: Size,
  fires: [List<Detection>],
  previous: History,
  doubts: Doubts,
) -> Bool {
  doubts.has(number)
    or (fires.get(number) is some(fire)
      and not fire.is_empty()
      and evidence.ended_at(fire, previous) is not none)
}

// How many of the oldest surveys are just as they were, with no new heat before them. Leaving those
// out saves judging every fire that has ever ended by every pass since, in each update.
fn count_unshaken(previous: [Survey], surveys: [Survey], new_heat: [Detection]) -> Int {
  first_heat = new_heat.min_by(detection => detection.time)?.time
  for at, survey in previous {
    if surveys.get(at) != survey or (first_heat is some(time) and time <= survey.pass.time) {
      return at
    }
  }

  previous.size
}

fn combine(edit endings: Map<Size, Ending>, number: Size, ending: Ending) {
  edit both = endings.get_or_insert(number, Ending { as_of: ending.as_of, passes: Set() })
  both.as_of = min(both.as_of, ending.as_of)
  both.passes.add_all(ending.passes)
}

// Returns the endings to remember, once the heat has been filed: those that haven't been undone,
// with the passes that are in doubt.
pub fn in_doubt(book: Ledger, hindsight: Hindsight) -> Doubts {
  var merged = Map<Size, Ending>()
  for number, ending in hindsight.endings { combine(edit merged, book.leads_to[number], ending) }

  var kept = Map<Size, Ending>()
  fires = book.detections_by_fire()
  history = hindsight.history
  for number, ending in merged {
    fire = fires[number]
    passes = passes_in_doubt(ending, fire, history)
    if passes.is_empty() { continue }
    if evidence.ended_at(fire, history) is not none or would_end_with(passes, fire, history) {
      kept[number] = Ending { as_of: ending.as_of, passes: Set.of(passes) }
    }
  }

  kept
}

fn would_end_with(doubted: [PassId], fire: [Detection], history: History) -> Bool {
  evidence.would_end(fire, evidence.quiet_passes(fire, history.surveys) + doubted, history)
}

// Whether heat at `time` is later than this ending, and nothing but missing news is against it.
pub fn keeps_apart(ending: Ending, time: Moment, fire: [Detection], history: History) -> Bool {
  require not fire.is_empty()
  proved require is_oldest_first(history.surveys)

  claim if result {
    every cell in fire { holds_for(ending, time, cell, history) }
  }

  if time <= ending.as_of { return false }
  quiet = evidence.quiet_passes(fire, history.surveys_before(time))
  doubted = passes_in_doubt(ending, fire, history).filter(id => id.time < time)
  evidence.would_end(fire, quiet + doubted, history)
}

// This fire was found ended, and that holds for the cell.
pub spec fn holds(fire: Size?, time: Moment, cell: Detection, hindsight: Hindsight) -> Bool {
  fire is some(number)
    and hindsight.endings.get(number) is some(ending)
    and holds_for(ending, time, cell, hindsight.history)
}

// The ending is from before `time`, and so are two passes a day apart that count for this cell.
spec fn holds_for(ending: Ending, time: Moment, cell: Detection, history: History) -> Bool {
  ending.as_of < time and any first: PassId {
    any second: PassId {
      second.time < time
        and second.time - first.time >= 24h
        and counts_for(ending, first, cell, history)
        and counts_for(ending, second, cell, history)
    }
  }
}

// The pass came after this cell's heat. It saw the cell cold, or it's one of the ending's, and no
// correction hides the cell from it.
spec fn counts_for(ending: Ending, id: PassId, cell: Detection, history: History) -> Bool {
  cell.time < id.time
    and (any survey in history.surveys {
      survey.pass.id() == id and evidence.had_a_clear_view(survey, [cell])
    }
      or (ending.passes.has(id) and every survey in history.surveys {
        survey.pass.id() != id or not evidence.hides(survey, cell, history.watched)
      }))
}

// The ending's passes that aren't quiet for the fire any more, though nothing has ruled them out.
fn passes_in_doubt(ending: Ending, fire: [Detection], history: History) -> List<PassId> {
  require not fire.is_empty()

  claim every id in result {
    every cell in fire { counts_for(ending, id, cell, history) }
  }

  var settled = Set<PassId>()
  for at, survey in history.surveys {
    invariant every done in history.surveys[..at] {
      if ending.passes.has(done.pass.id()) and not settled.has(done.pass.id()) {
        every cell in fire { not evidence.hides(done, cell, history.watched) }
      }
    }

    id = survey.pass.id()
    if ending.passes.has(id) and evidence.is_settled(survey, fire, history.watched) {
      settled.add(id)
    }
  }

  hot = evidence.last_heat(fire)
  ending.passes.keys().filter(id => {
    not settled.has(id) and id.time > hot and not evidence.is_too_coarse(id.service, fire)
  })
}
