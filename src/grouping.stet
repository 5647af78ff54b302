// Works out which detections are the same fire. Reports come late and out of order, so each update
// replays the whole history in the order that it was observed. A detection joins every nearby group
// that hadn't ended by then. There's no limit on the time between them, since that would let a week
// of cloud end a fire.
import ./evidence
import ./geo { Bounds }
import ./satellite { Detection, Survey }

// The side of a square in the index of detections by place: 0.02°, or about 2 km.
const tile_units = 20_000

// `fire` is the fire that an earlier update put it in. Members of one fire stay together.
pub data Member { detection: Detection, fire: Size? = none }

// Returns a label for each member, which is the same for two members if they're the same fire.
// `surveys` has to be oldest first.
pub fn label(members: [Member], surveys: [Survey]) -> List<Size> {
  var replay = Replay {
    labels: List.filled_by(members.size, at => at),
    groups: List.filled_by(members.size, at => Group {
      members: [at],
      cells: [members[at].detection],
    }),
  }

  // A fire is whole from the start, so that a lull between its detections isn't taken for its end.
  var first_of_fire = Map<Size, Size>()
  for at, member in members {
    if member.fire is some(fire) {
      replay.join(at, first_of_fire.get_or_insert(fire, at), member.detection.time)
    }
  }

  var tiles = Map<(Int, Int), List<Indexed>>()
  for at in oldest_first(members) {
    detection = members[at].detection
    reach = detection.reach()
    for tile in tiles_under(reach) {
      edit neighbors = tiles.get_or_insert(tile, [])
      for other in neighbors {
        if other.reach.overlaps(reach)
            and replay.labels[other.at] != replay.labels[at]
            and not replay.had_ended(other.at, detection.time, surveys) {
          replay.join(at, other.at, detection.time)
        }
      }

      neighbors.push(Indexed { at, reach })
    }
  }

  replay.labels
}

data Indexed { at: Size, reach: Bounds }

fn oldest_first(members: [Member]) -> List<Size> {
  var order: List<Size> = List.filled_by(members.size, at => at)
  order.sort_by(at => members[at].detection.time)
  order
}

fn tiles_under(bounds: Bounds) -> List<(Int, Int)> {
  var tiles = List<(Int, Int)>()
  for row in bounds.south.floor_div(tile_units)..=bounds.north.floor_div(tile_units) {
    for column in bounds.west.floor_div(tile_units)..=bounds.east.floor_div(tile_units) {
      tiles.push((row, column))
    }
  }

  tiles
}

// Each member starts in a group of its own. A member's label is the position of its group.
type Replay { labels: List<Size>, groups: List<Group> }

// `state` saves asking about the same group for each detection of a pass.
type Group { members: List<Size>, cells: List<Detection>, state: State = :unknown }

type State = unknown | going_at(Moment) | ended

// Whether this member's group had ended before `time`, which never goes back from call to call.
fn Replay.had_ended(edit self, member: Size, time: Moment, surveys: [Survey]) -> Bool {
  edit group = @groups[@labels[member]]
  if group.state != :ended and group.state != :going_at(time) {
    hot = evidence.last_heat(group.cells)
    later = surveys[surveys.partition_point(survey => survey.pass.time <= hot)..]
    between = later[..later.partition_point(survey => survey.pass.time < time)]
    has_ended = evidence.ended_at(group.cells, between) is not none
    group.state = if has_ended { :ended } else { :going_at(time) }
  }

  group.state == :ended
}

// Joins two members' groups, at a time when one of them is hot.
fn Replay.join(edit self, a: Size, b: Size, time: Moment) {
  var kept = @labels[a], emptied = @labels[b]
  if kept == emptied { return }

  // Moving the smaller group means that no member is moved more than log n times.
  if @groups[kept].cells.size < @groups[emptied].cells.size { swap(edit kept, edit emptied) }
  moved = replace(edit @groups[emptied], Group { members: [], cells: [] })
  for member in moved.members { @labels[member] = kept }

  edit group = @groups[kept]
  group.members.extend(moved.members)
  group.cells.extend(moved.cells)
  group.state = :going_at(time)
}
