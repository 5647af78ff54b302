// The record as it stands at one moment, and the description of each fire in it.
import unicode
import zone
import ./district { District }
import ./evidence { History, Look, Status }
import ./geo { Point, degrees }
import ./ledger { Ledger }
import ./logbook { Logbook }
import ./record { Record }
import ./satellite { Detection, Pass, is_oldest_first }
import ./shape { Advance, kilometers }

pub data Fire { number: Size, cells: List<Detection>, status: Status }

pub type Picture {
  pub readonly saved: Record,
  pub readonly station: District,
  pub readonly now: Moment,
  pub readonly history: History,
  pub readonly fires: List<Fire>,  // without those that have merged into another
  clock: zone.Zone,
}
  claim is_oldest_first(@history.surveys)
  claim every fire in @fires {
    not fire.cells.is_empty()
      and (fire.status is :ended(_)) == evidence.has_ended(fire.cells, @history)
  }

pub fn Picture.new(take saved: Record, take station: District, now: Moment) -> Picture {
  // A fire is only shown as quiet or ended by passes that still stand in the record.
  claim every fire in result.fires { is_borne_out(fire, result.saved.passes) }

  // Nor by a pass that saw its own ground hot, wherever that heat was put.
  claim every fire in result.fires { had_cold_ground(fire, result.saved.book) }

  // Its status is what the evidence gives, with each pass's detections counted from the record.
  claim result.history.surveys == result.saved.surveys()
  claim result.history.watched == result.station.bounds()
  claim every spot: Detection {
    result.history.spots.has(spot) == result.saved.book.known_spots().has(spot)
  }

  claim every fire in result.fires {
    not fire.cells.is_empty() and fire.status == evidence.status(fire.cells, result.history, now)
  }

  // Every detection of a fire is shown, under the name that its own leads to and no other.
  claim every detection, place in result.saved.book.places {
    if place is :fire(number) {
      any fire in result.fires {
        fire.number == result.saved.book.leads_to[number] and fire.cells.has(detection)
      }
    }
  }

  claim every fire in result.fires {
    every cell in fire.cells {
      result.saved.book.places.get(cell) is some(:fire(number))
        and result.saved.book.leads_to[number] == fire.number
    }
  }

  history = saved.history(station.bounds())
  var fires = List<Fire>()
  by_fire = saved.book.detections_by_fire()
  for number, cells in by_fire {
    invariant every fire in fires {
      not fire.cells.is_empty() and fire.status == evidence.status(fire.cells, history, now)
    }

    invariant every fire in fires { fire.number < number and fire.cells == by_fire[fire.number] }
    invariant every done in 0..number {
      by_fire[done].is_empty() or any fire in fires { fire.number == done }
    }

    if cells.is_empty() { continue }
    found = Fire { number, cells, status: evidence.status(cells, history, now) }
    proof status_is_borne_out(found, history, saved.passes, now)
    fires.push(found)
  }

  clock = station.clock()
  Picture { saved, station, now, history, fires, clock }
}

proof fn status_is_borne_out(fire: Fire, history: History, log: Logbook, now: Moment) {
  require not fire.cells.is_empty() and fire.status == evidence.status(fire.cells, history, now)
  require every survey in history.surveys { log.standing.get(survey.pass.id()) == survey.pass }

  claim is_borne_out(fire, log)
}

spec fn is_borne_out(fire: Fire, log: Logbook) -> Bool {
  match fire.status {
    :burning | :unseen | :unwatched => true
    :quiet => any _, pass in log.standing { is_later_and_cloudless(pass, fire.cells) }
    :ended(end) => any _, second in log.standing {
      second.time == end and is_later_and_cloudless(second, fire.cells)
    }
      and any _, first in log.standing {
        end - first.time >= 24h and is_later_and_cloudless(first, fire.cells)
      }
  }
}

// There was no heat on an ended fire's ground in the day up to its end. Heat that's dated in the
// future doesn't count, and nor does that of a coarser service than has seen the fire.
spec fn had_cold_ground(fire: Fire, book: Ledger) -> Bool {
  :ended(end) = fire.status else return true
  every spot, place in book.places {
    if 0s <= end - spot.time <= 24h and any cell in fire.cells { cell.cell().has(spot.center) } {
      place == :aside(:in_the_future)
        or any cell in fire.cells { cell.service.cell_meters < spot.service.cell_meters }
    }
  }
}

spec fn is_later_and_cloudless(pass: Pass, cells: [Detection]) -> Bool {
  every cell in cells {
    cell.time < pass.time
      and pass.swath.covers(cell.surroundings())
      and every cloud in pass.clouds { not cloud.touches(cell.surroundings()) }
  }
}

pub fn Picture.local(self, time: Moment) -> Text { @clock.format("%Y-%m-%d %H:%M", time) }

pub fn position(point: Point) -> Text {
  "{degrees(point.lat).to_fixed(4)}, {degrees(point.lon).to_fixed(4)}"
}

// Unlike `kilometers`, this never rounds up.
pub fn distance(meters: Int) -> Text { "{meters / 1000}.{meters / 100 % 10} km" }

// Unless it's `in_full`, this only has the nearest village and those within watch_km.
pub fn Picture.describe(self, fire: Fire, in_full: Bool = true) -> Text {
  sections: [(Str, List<Text>); 7] = [
    ("Includes", @mergers(fire)),
    ("Heat", [@heat(fire)]),
    ("Since then", @later_passes(fire)),
    ("Extent", [extent(fire)]),
    ("Growth", [@growth(fire)]),
    ("Villages", @villages(fire, in_full)),
    ("Careful", @blind_spots(fire)),
  ]
  var rows = List<List<Text>>()
  for (label, lines) in sections {
    for at, line in lines {
      rows.push([if at == 0 { "  {label}" } else { "" }, line])
    }
  }

  name = @saved.book.full_name(fire.number)
  "{name}: {@headline(fire.status)}\n{unicode.format_table(rows, [])}"
}

fn Picture.headline(self, status: Status) -> Text {
  match status {
    :burning => "BURNING"
    :unseen => "NOT SEEN CLEARLY since its last heat, so treat it as burning"
    :quiet => "QUIET, but not yet for long enough to have ended"
    :ended(time) => "ENDED, by clear and quiet passes a day apart, as of {@local(time)}"
    :unwatched => "NO LONGER WATCHED, as it's outside the area"
  }
}

fn Picture.mergers(self, fire: Fire) -> List<Text> {
  book = @saved.book
  book.mergers.filter(merger => book.leads_to[merger.absorbed] == fire.number).map(merger => {
    (absorbed, into) = (book.full_name(merger.absorbed), ledger.name(merger.into))
    "{absorbed}, merged into {into} on {@local(merger.noticed)}"
  })
}

fn Picture.heat(self, fire: Fire) -> Text {
  first = fire.cells.min_by(cell => cell.time) else panic("a fire has a detection")
  count = fire.cells.size.with_noun("detection", "detections")
  "{count}, first {@local(first.time)}, last {@local(evidence.last_heat(fire.cells))}"
}

fn Picture.later_passes(self, fire: Fire) -> List<Text> {
  if fire.status is :ended(_) { return [] }
  looks = evidence.later_looks(fire.cells, @history)
  if looks.is_empty() { return ["no pass has been reported"] }

  var lines = List<Text>()
  for look in Look.all {
    count = looks.count(each => each == look)
    if count > 0 {
      lines.push("{count.with_noun("pass", "passes")} {look.label}")
    }
  }

  lines
}

fn extent(fire: Fire) -> Text {
  found = shape.extent(fire.cells)
  corners = found.bounds.corners()
  span = corners[0].offset_to(corners[2])
  size = "{kilometers(span.east)} east-west by {kilometers(span.north)} north-south"
  "{found.hectares.to_fixed(0)} ha, {size}, around {position(found.bounds.center())}"
}

fn Picture.growth(self, fire: Fire) -> Text {
  match shape.growth(fire.cells) {
    :one_pass => "unknown, as only one pass has seen it"
    :no_new_ground(since) => "no new ground seen after {@local(since)}"
    :advanced(advance) => {
      "{way_of(advance)}, by up to {kilometers(advance.meters)} after {@local(advance.since)}"
    }
  }
}

fn way_of(advance: Advance) -> Text {
  mostly = advance.direction else return "on several sides"
  farthest = advance.farthest else return "to the {mostly.label}"
  "mostly to the {mostly.label}, but farthest to the {farthest.label}"
}

// Nearest first. Distances are rounded down, so that a fire never seems farther than it is.
fn Picture.villages(self, fire: Fire, in_full: Bool) -> List<Text> {
  by_distance = @station.villages
    .map(village => (copy village.name, shape.approach(fire.cells, village.location())))
    .sorted_by(((_, approach)) => approach.meters)
  var lines = List<Text>()
  for at, (name, approach) in by_distance {
    meters = shape.rounded_down(approach.meters)
    if at > 0 and meters > @station.watch_meters() and not in_full { break }
    lines.push(
      if meters == 0 {
        "{name}: IN OR WITHIN 100 m OF A HOT CELL"
      } else {
        "{name}: {distance(meters)} to the {approach.direction.label} of it"
      }
    )
  }

  lines
}

// Where the fire could go on burning without its heat being counted.
fn Picture.blind_spots(self, fire: Fire) -> List<Text> {
  patches = fire.cells.map(cell => cell.surroundings())
  var lines = List<Text>()
  for site in @station.industrial_sites {
    if patches.any(patch => site.meters_from(patch) <= 0.0) {
      lines.push("it's next to {site.name}, where any heat is set aside")
    }
  }

  area = @station.bounds()
  if patches.any(patch => patch.corners().any(corner => not area.has(corner))) {
    lines.push("it's at the edge of the watched area, and may go on beyond it")
  }

  lines
}
