// Works out which detections are the same fire. Reports come late and out of order, so each update
// replays the whole history in the order that it was observed. A detection joins every nearby group
// that hadn't ended by then. There's no limit on the time between them, since that would let a week
// of cloud end a fire. One that an earlier update found ended stays apart while that's in doubt.
part proofs/grouping

import ./endings { Hindsight }
import ./evidence { was_out_before }
import ./geo { Bounds }
import ./satellite { Detection, is_oldest_first }
import ./tile { Tile, is_under, shared_tile, tiles_under }

// `fire` is the fire that an earlier update put it in. Members of one fire stay together.
pub data Member { detection: Detection, fire: Size? = none }

// Returns a label for each member, which is the same for two members if they're the same fire.
pub fn label(members: [Member], hindsight: Hindsight) -> List<Size> {
  proved require is_oldest_first(hindsight.history.surveys)

  claim result.size == members.size and keeps_fires_whole(members, result)

  // Nearby heat is only in two groups if all of one had gone out before the other's heat came, or
  // if one has a fire that was found ended before that, and nothing has undone its ending.
  claim every a in 0..members.size {
    every b in 0..members.size {
      if are_nearby(members[a].detection, members[b].detection) and result[a] != result[b] {
        went_out_first(a, b, members, result, hindsight)
          or went_out_first(b, a, members, result, hindsight)
      }
    }
  }

  var replay = Replay.of(members), tiles = Map<Tile, List<Indexed>>()
  order = oldest_first(members)
  for done, at in order {
    invariant replay.has_cells_of(members)
    invariant every later in done..order.size {
      replay.ends_are_true_at(members[order[later]].detection.time, hindsight)
    }

    invariant every i in 0..done {
      is_indexed(tiles, order[i], members[order[i]].detection.reach())
    }

    invariant every j in 0..done {
      every i in 0..j {
        if are_nearby(members[order[i]].detection, members[order[j]].detection) {
          replay.has_settled(order[i], order[j], members[order[j]].detection.time, hindsight)
        }
      }
    }

    replay.add(edit tiles, at, members[at].detection, hindsight)
  }

  prove every a in 0..members.size {
    every b in 0..members.size {
      if replay.was_out(a, members[b].detection.time, hindsight) {
        went_out_first(a, b, members, replay.labels, hindsight)
      }
    }
  }

  replay.labels
}

pub spec fn keeps_fires_whole(members: [Member], labels: [Size]) -> Bool {
  labels.size == members.size and every a, first in members {
    every b, second in members {
      if first.fire is not none and first.fire == second.fire { labels[a] == labels[b] }
    }
  }
}

pub spec fn are_nearby(a: Detection, b: Detection) -> Bool { a.reach().overlaps(b.reach()) }

pub spec fn went_out_first(
  a: Int,
  b: Int,
  members: [Member],
  labels: [Size],
  hindsight: Hindsight,
) -> Bool {
  labels.size == members.size
    and 0 <= a < labels.size
    and 0 <= b < labels.size
    and every at, member in members {
      if labels[at] == labels[a] {
        was_out_before(members[b].detection.time, member.detection, hindsight.history)
          or any own, other in members {
            labels[own] == labels[a]
              and endings.holds(other.fire, members[b].detection.time, member.detection, hindsight)
          }
      }
    }
}

fn oldest_first(members: [Member]) -> List<Size> {
  claim every at in result { at < members.size }
  claim every at in 0..members.size { result.has(at) }
  claim every j in 0..result.size {
    every i in 0..j {
      members[result[i]].detection.time <= members[result[j]].detection.time
    }
  }

  var order: List<Size> = List.filled_by(members.size, at => at)
  order.sort_by(at => members[at].detection.time)
  order
}

data Indexed { at: Size, reach: Bounds }

// A member's label is the position of its group. `fires` has each member's `fire`.
type Replay { labels: List<Size>, groups: List<Group>, fires: List<Size?> }
  claim @fires.size == @labels.size
  claim every member, group in @labels {
    group < @groups.size and @groups[group].members.has(member)
  }
  claim every at, group in @groups {
    every member in group.members { member < @labels.size and @labels[member] == at }
  }

// `state` saves asking about the same group for each detection of a pass.
type Group { members: List<Size>, cells: List<Detection>, state: State = :unknown }

type State = unknown | going_at(Moment) | ended

// Each new member starts in a group of its own. A fire is whole from the start, so that a lull
// between its detections isn't taken for its end.
fn Replay.of(members: [Member]) -> Replay {
  claim result.has_cells_of(members) and keeps_fires_whole(members, result.labels)
  claim every at in 0..members.size { not result.is_over(at) }

  var replay = Replay {
    labels: List.filled_by(members.size, at => at),
    groups: List.filled_by(members.size, at => Group {
      members: [at],
      cells: [members[at].detection],
    }),
    fires: members.map(member => member.fire),
  }

  var first_of_fire = Map<Size, Size>()
  for at, member in members {
    invariant every each in 0..members.size { not replay.is_over(each) }
    invariant every done in 0..at {
      if members[done].fire is some(fire) {
        first_of_fire.get(fire) is some(first) and replay.are_together(done, first)
      }
    }

    if member.fire is some(fire) {
      replay.join(at, first_of_fire.get_or_insert(fire, at), member.detection.time)
    }
  }

  replay
}

// Joins a member to the nearby ones that came before it, and adds it to the index.
fn Replay.add(
  edit self,
  edit tiles: Map<Tile, List<Indexed>>,
  at: Size,
  detection: Detection,
  hindsight: Hindsight,
) {
  proved require @is_ready_for(at, detection, hindsight)

  claim @follows(old self) and @is_ready_for(at, detection, hindsight)
  claim is_indexed(tiles, at, detection.reach()) and keeps_entries(old tiles, tiles)
  claim every other: Indexed {
    if is_indexed(old tiles, other.at, other.reach) and other.reach.overlaps(detection.reach()) {
      @has_settled(other.at, at, detection.time, hindsight)
    }
  }

  reach = detection.reach()
  under = tiles_under(reach)
  for done, tile in under {
    invariant @follows(old self) and @is_ready_for(at, detection, hindsight)
    invariant keeps_entries(old tiles, tiles)
    invariant every each in under[..done] { is_listed(tiles, each, Indexed { at, reach }) }
    invariant every each in under[..done] {
      every other: Indexed {
        if is_listed(old tiles, each, other) and other.reach.overlaps(reach) {
          @has_settled(other.at, at, detection.time, hindsight)
        }
      }
    }

    edit neighbors = tiles.get_or_insert(tile, [])
    @meet(neighbors, Indexed { at, reach }, detection, hindsight)
    neighbors.push(Indexed { at, reach })
  }

  prove every other: Indexed {
    if other.reach.overlaps(reach) {
      is_under(shared_tile(other.reach, reach), other.reach)
        and under.has(shared_tile(other.reach, reach))
    }
  }
}

fn Replay.meet(
  edit self,
  neighbors: [Indexed],
  hot: Indexed,
  detection: Detection,
  hindsight: Hindsight,
) {
  proved require @is_ready_for(hot.at, detection, hindsight)

  claim @follows(old self) and @is_ready_for(hot.at, detection, hindsight)
  claim every other in neighbors {
    if other.reach.overlaps(hot.reach) { @has_settled(other.at, hot.at, detection.time, hindsight) }
  }

  for other in neighbors {
    invariant @follows(old self) and @is_ready_for(hot.at, detection, hindsight)

    if other.reach.overlaps(hot.reach)
        and @labels[other.at] != @labels[hot.at]
        and not @had_ended(other.at, detection.time, hindsight) {
      @join(hot.at, other.at, detection.time)
    }
  }
}

// Whether this member's group had ended before `time`, which never goes back from call to call.
fn Replay.had_ended(edit self, member: Size, time: Moment, hindsight: Hindsight) -> Bool {
  proved require is_oldest_first(hindsight.history.surveys) and @ends_are_true_at(time, hindsight)

  claim result == @is_over(member)
  claim @follows(old self) and @ends_are_true_at(time, hindsight)

  edit group = @groups[@labels[member]]
  if group.state != :ended and group.state != :going_at(time) {
    has_ended = evidence.had_ended_before(time, group.cells, hindsight.history)
      or is_kept_apart(time, group, @fires, hindsight)
    group.state = if has_ended { :ended } else { :going_at(time) }
  }

  group.state == :ended
}

// Whether one of the group's fires was found ended before `time`, and that's only in doubt.
fn is_kept_apart(time: Moment, group: Group, fires: [Size?], hindsight: Hindsight) -> Bool {
  proved require is_oldest_first(hindsight.history.surveys)

  claim if result {
    any member in group.members {
      every cell in group.cells { endings.holds(fires[member], time, cell, hindsight) }
    }
  }

  Set.of(group.members.filter_map(member => fires[member])).any(fire => {
    hindsight.endings.get(fire) is some(ending)
      and endings.keeps_apart(ending, time, group.cells, hindsight.history)
  })
}

// Joins two members' groups, at a time when one of them is hot.
fn Replay.join(edit self, a: Size, b: Size, time: Moment) {
  proved require not @is_over(a) and not @is_over(b)

  claim @are_together(a, b) and @follows(old self)
  claim every each in 0..@labels.size { @is_over(each) == (old self).is_over(each) }

  var kept = @labels[a], emptied = @labels[b]
  if kept == emptied { return }

  // Moving the smaller group means that no member is moved more than log n times.
  if @groups[kept].cells.size < @groups[emptied].cells.size { swap(edit kept, edit emptied) }
  moved = replace(edit @groups[emptied], Group { members: [], cells: [] })
  for member in moved.members { @labels[member] = kept }

  prove every each, was in old @labels {
    @labels[each] == if was == emptied { kept } else { was }
  }

  edit group = @groups[kept]
  group.members.extend(moved.members)
  group.cells.extend(moved.cells)
  group.state = :going_at(time)
}
