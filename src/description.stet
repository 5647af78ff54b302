// A fire in words, as the report and `show` print it.
import unicode
import ./evidence { Look, Status }
import ./ledger
import ./picture { Fire, Picture }
import ./shape { Advance }
import ./units { km_rounded_down, km_to_nearest, position }

// Unless it's `in_full`, this only has the nearest village and those within watch_km.
pub fn describe(seen: Picture, fire: Fire, in_full: Bool = true) -> Text {
  sections: [(Str, List<Text>); 7] = [
    ("Includes", mergers(seen, fire)),
    ("Heat", [span_of_heat(seen, fire)]),
    ("Since then", later_passes(seen, fire)),
    ("Extent", [extent(fire)]),
    ("Growth", [growth(seen, fire)]),
    ("Villages", villages(seen, fire, in_full)),
    ("Careful", blind_spots(seen, fire)),
  ]
  var rows = List<List<Text>>()
  for (label, lines) in sections {
    for at, line in lines {
      rows.push([if at == 0 { "  {label}" } else { "" }, line])
    }
  }

  name = seen.saved.book.full_name(fire.number)
  "{name}: {headline(seen, fire.status)}\n{unicode.format_table(rows, [])}"
}

fn headline(seen: Picture, status: Status) -> Text {
  match status {
    :burning => "BURNING"
    :unseen => "NOT SEEN CLEARLY since its last heat, so treat it as burning"
    :quiet => "QUIET, but not yet for long enough to have ended"
    :ended(time) => "ENDED, by clear and quiet passes a day apart, as of {seen.local(time)}"
    :unwatched => "NO LONGER WATCHED, as it's outside the area"
  }
}

fn mergers(seen: Picture, fire: Fire) -> List<Text> {
  book = seen.saved.book
  book.mergers.filter(merger => book.leads_to[merger.absorbed] == fire.number).map(merger => {
    (absorbed, into) = (book.full_name(merger.absorbed), ledger.name(merger.into))
    "{absorbed}, merged into {into} on {seen.local(merger.noticed)}"
  })
}

fn span_of_heat(seen: Picture, fire: Fire) -> Text {
  first = fire.cells.min_by(cell => cell.time) else panic("a fire has a detection")
  count = fire.cells.size.with_noun("detection", "detections")
  "{count}, first {seen.local(first.time)}, last {seen.local(evidence.last_heat(fire.cells))}"
}

fn later_passes(seen: Picture, fire: Fire) -> List<Text> {
  if fire.status is :ended(_) { return [] }
  looks = evidence.later_looks(fire.cells, seen.history)
  if looks.is_empty() { return ["no pass has been reported"] }

  var lines = List<Text>()
  for look in Look.all {
    count = looks.count(each => each == look)
    if count > 0 {
      lines.push("{count.with_noun("pass", "passes")} {look.label}")
    }
  }

  lines
}

fn extent(fire: Fire) -> Text {
  found = shape.extent(fire.cells)
  corners = found.bounds.corners()
  span = corners[0].offset_to(corners[2])
  size = "{km_to_nearest(span.east)} east-west by {km_to_nearest(span.north)} north-south"
  "{found.hectares.to_fixed(0)} ha, {size}, around {position(found.bounds.center())}"
}

fn growth(seen: Picture, fire: Fire) -> Text {
  match shape.growth(fire.cells) {
    :one_pass => "unknown, as only one pass has seen it"
    :no_new_ground(since) => "no new ground seen after {seen.local(since)}"
    :advanced(advance) => {
      "{way_of(advance)}, by up to {km_to_nearest(advance.meters)} after {seen.local(advance.since)}"
    }
  }
}

fn way_of(advance: Advance) -> Text {
  mostly = advance.direction else return "on several sides"
  farthest = advance.farthest else return "to the {mostly.label}"
  "mostly to the {mostly.label}, but farthest to the {farthest.label}"
}

// Nearest first. Distances are rounded down, so that a fire never seems farther than it is.
fn villages(seen: Picture, fire: Fire, in_full: Bool) -> List<Text> {
  by_distance = seen.station.villages
    .map(village => (copy village.name, shape.approach(fire.cells, village.location())))
    .sorted_by(((_, approach)) => approach.meters)
  var lines = List<Text>()
  for at, (name, approach) in by_distance {
    meters = shape.rounded_down(approach.meters)
    if at > 0 and meters > seen.station.watch_meters() and not in_full { break }
    lines.push(
      if meters == 0 {
        "{name}: IN OR WITHIN 100 m OF A HOT CELL"
      } else {
        "{name}: {km_rounded_down(meters)} to the {approach.direction.label} of it"
      }
    )
  }

  lines
}

// Where the fire could go on burning without its heat being counted.
fn blind_spots(seen: Picture, fire: Fire) -> List<Text> {
  patches = fire.cells.map(cell => cell.surroundings())
  var lines = List<Text>()
  for site in seen.station.industrial_sites {
    if patches.any(patch => site.meters_from(patch) <= 0.0) {
      lines.push("it's next to {site.name}, where any heat is set aside")
    }
  }

  area = seen.station.bounds()
  if patches.any(patch => patch.corners().any(corner => not area.has(corner))) {
    lines.push("it's at the edge of the watched area, and may go on beyond it")
  }

  lines
}
