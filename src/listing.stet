// Lists detections one by one, so that anyone can check where each of them went.
import unicode
import ./description { describe }
import ./ledger
import ./picture { Picture }
import ./satellite { Detection }
import ./units { position }

// An unusable pass can be thousands of corners long.
const max_shown_bytes = 200

// Returns the record that a name leads to, or none if no fire has had that name.
pub fn fire_named(seen: Picture, name: Str) -> Text? {
  number = try seen.saved.book.number_named(name)
  current = seen.saved.book.leads_to[number]
  fire = seen.fires.first_where(each => each.number == current)
    else panic("a fire that hasn't merged into another has detections")

  var text = ""
  if current != number {
    text.add("{ledger.name(number)} is now part of {ledger.name(current)}.\n\n")
  }

  rows = fire.cells.sorted_by(cell => cell.time).map(cell => row(seen, cell))
  "{text}{describe(seen, fire)}\n{unicode.format_table(rows, [])}"
}

pub fn set_aside(seen: Picture) -> Text {
  found = seen.saved.book.places.filter_map((detection, place) => {
    if place is :aside(reason) { some((copy detection, reason.label())) } else { none }
  })

  if found.is_empty() and seen.saved.rejected.is_empty() { return "Nothing has been set aside.\n" }

  readable = found
    .sorted_by(((detection, _)) => detection.time)
    .map(((detection, reason)) => row(seen, detection) + [copy reason])
  unusable = seen.saved.rejected.map((item, _) => {
    cells: List<Text> = [
      item.service.title,
      "unusable {item.feed.item}: {item.why}",
      item.text.words().list().join(" ").first_bytes(max_shown_bytes),
    ]
    cells
  })

  unicode.format_table(readable, []) + unicode.format_table(unusable, [])
}

fn row(seen: Picture, detection: Detection) -> List<Text> {
  [seen.local(detection.time), detection.service.title, position(detection.center)]
}
