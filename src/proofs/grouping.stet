// The terms for the proof of `label`. Groups only grow, and one that has ended never changes again.
// So once two nearby members are settled, they stay that way to the end of the replay.
part of grouping

spec fn Replay.is_over(self, member: Int) -> Bool {
  0 <= member < @labels.size and @groups[@labels[member]].state == :ended
}

spec fn Replay.has_cell(self, member: Int, cell: Detection) -> Bool {
  0 <= member < @labels.size and @groups[@labels[member]].cells.has(cell)
}

spec fn Replay.are_together(self, a: Int, b: Int) -> Bool {
  0 <= a < @labels.size and 0 <= b < @labels.size and @labels[a] == @labels[b]
}

spec fn Replay.has_cells_of(self, members: [Member]) -> Bool {
  @labels.size == members.size and every at, member in members {
    @has_cell(at, member.detection) and @fires[at] == member.fire
  }
}

spec fn Replay.follows(self, before: Replay) -> Bool {
  @labels.size == before.labels.size and @fires == before.fires and every a in 0..@labels.size {
    every b in 0..@labels.size {
      if before.are_together(a, b) { @are_together(a, b) }
    }
      and every cell: Detection {
        if before.has_cell(a, cell) { @has_cell(a, cell) }
      }
      and if before.is_over(a) {
        @is_over(a) and every cell: Detection {
          if @has_cell(a, cell) { before.has_cell(a, cell) }
        }
      }
  }
}

spec fn Replay.was_out(self, member: Int, time: Moment, hindsight: Hindsight) -> Bool {
  every cell: Detection {
    if @has_cell(member, cell) {
      was_out_before(time, cell, hindsight.history) or any other in 0..@labels.size {
        @are_together(member, other) and endings.holds(@fires[other], time, cell, hindsight)
      }
    }
  }
}

spec fn Replay.ends_are_true_at(self, time: Moment, hindsight: Hindsight) -> Bool {
  every member in 0..@labels.size {
    if @is_over(member) { @was_out(member, time, hindsight) }
  }
}

spec fn Replay.is_ready_for(self, at: Int, detection: Detection, hindsight: Hindsight) -> Bool {
  is_oldest_first(hindsight.history.surveys)
    and @has_cell(at, detection)
    and @ends_are_true_at(detection.time, hindsight)
}

// They're in one group, or the earlier one's had ended before the later one's time.
spec fn Replay.has_settled(
  self,
  earlier: Int,
  later: Int,
  time: Moment,
  hindsight: Hindsight,
) -> Bool {
  @are_together(earlier, later) or (@is_over(earlier) and @was_out(earlier, time, hindsight))
}

spec fn is_listed(tiles: Map<Tile, List<Indexed>>, tile: Tile, entry: Indexed) -> Bool {
  tiles.get(tile) is some(entries) and entries.has(entry)
}

spec fn is_indexed(tiles: Map<Tile, List<Indexed>>, at: Size, reach: Bounds) -> Bool {
  every tile: Tile {
    if is_under(tile, reach) { is_listed(tiles, tile, Indexed { at, reach }) }
  }
}

spec fn keeps_entries(before: Map<Tile, List<Indexed>>, after: Map<Tile, List<Indexed>>) -> Bool {
  every tile: Tile {
    every entry: Indexed {
      if is_listed(before, tile, entry) { is_listed(after, tile, entry) }
    }
  }
}
