// The morning's news by village, with those to warn first at the top.
import ./district { District }
import ./gaps
import ./geo { Bounds, Point }
import ./picture { Picture }
import ./report
import ./satellite { Service }
import ./threat { Measured, NearFire, Threat }
import ./units { km_rounded_down }

pub fn morning(seen: Picture) -> Text {
  claim gaps.sites_explain_their_heat(seen) or result.contains("INCOMPLETE")
  claim every service: Service {
    gaps.is_complete(seen, service) or result.contains("INCOMPLETE")
  }

  threats = threat.by_urgency(seen)
  "{report.opening(seen, threats)}\n{threats.map(each => block(seen, each)).join("")}"
}

fn block(seen: Picture, found: Threat) -> Text {
  var text = "{found.name}: {found.level.label}\n"
  for fire in found.fires { text.add("  {fire_line(seen, found.place, fire)}\n") }

  view = if found.last_full_view is some(time) { seen.local(time) } else { "never" }
  text.add("  Last full view: {view}\n")
  for warning in blind_spots(seen.station, found.square) { text.add("  Careful: {warning}\n") }
  text
}

fn fire_line(seen: Picture, place: Point, fire: NearFire) -> Text {
  live = if fire.live is some(cell) { live_cell(seen, place, cell) } else { "none" }
  gained = if fire.gained == 0 { "" } else { "; gained {km_rounded_down(fire.gained)}" }
  name = seen.saved.book.full_name(fire.number)
  "{name}: ground {km_rounded_down(fire.ground)}; live {live}{gained}"
}

fn live_cell(seen: Picture, place: Point, cell: Measured) -> Text {
  direction = place.offset_to(cell.detection.center).direction()
  way = if cell.meters == 0 { "" } else { " to the {direction.label}" }
  "{km_rounded_down(cell.meters)}{way}, hot {seen.local(cell.detection.time)}"
}

// Where a fire could burn in a village's square without its heat being counted.
fn blind_spots(station: District, square: Bounds) -> List<Text> {
  var lines = station.industrial_sites
    .filter(site => site.meters_from(square) <= 0.0)
    .map(site => "it's near {site.name}, where any heat is set aside")
  if not station.bounds().contains(square) {
    lines.push("some ground near it is outside the watched area")
  }

  lines
}
