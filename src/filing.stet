// Gives each detection its place in the ledger.
import ./district { District }
import ./grouping { Member }
import ./ledger { Ledger }
import ./satellite { Detection, Pass }

// `arrived` may repeat itself, or what's in the ledger. Detections that were set aside before are
// screened again, so that a mistake in the district's file or the clock doesn't hide heat for good.
pub fn file(
  edit book: Ledger,
  arrived: [Detection],
  passes: [Pass],
  station: District,
  now: Moment,
) {
  claim every detection in arrived { book.places.has(detection) }
  claim ledger.continues(old book, book)

  // Heat is only set aside for a reason that holds now.
  claim every detection, place in book.places {
    if place is :aside(reason) { station.reason_to_set_aside(detection, now) == reason }
  }

  var unplaced = List<Detection>()
  all = book.places.keys() + arrived
  for at, detection in all {
    invariant every done in all[..at] { book.places.has(done) or unplaced.has(done) }
    invariant every each, place in book.places {
      if place is :aside(reason) {
        station.reason_to_set_aside(each, now) == reason
          or unplaced.has(each)
          or all[at..].has(each)
      }
    }

    if book.is_in_a_fire(detection) { continue }
    match station.reason_to_set_aside(detection, now) {
      some(reason) => book.set_aside(detection, reason)
      none => unplaced.push(detection)
    }
  }

  // Older fires get lower numbers.
  unplaced.sort_by(detection => detection.time)
  join_fires(edit book, unplaced, passes, now)
}

fn join_fires(edit book: Ledger, unplaced: [Detection], passes: [Pass], now: Moment) {
  claim every detection in unplaced { book.is_in_a_fire(detection) }
  claim ledger.continues(old book, book)
  claim every detection, place in book.places {
    if place is :aside(_) { (old book).places.get(detection) == place }
  }

  var members = List<Member>()
  for detection, place in book.places {
    if place is :fire(number) {
      members.push(Member { detection, fire: book.leads_to[number] })
    }
  }

  placed = members.size
  for detection in unplaced { members.push(Member { detection }) }
  surveys = satellite.surveys(passes, book.places.keys() + unplaced)
  labels = grouping.label(members, surveys)

  // The fires in a group merge, and then its new detections join them or start a fire.
  var fire_of_label = Map<Size, Size>()
  for at, member in members {
    if member.fire is some(fire) {
      book.merge(fire, fire_of_label.get_or_insert(labels[at], fire), now)
    }
  }

  for at, detection in unplaced {
    if book.is_in_a_fire(detection) { continue }
    label = labels[placed + at]
    match fire_of_label.get(label) {
      some(fire) => book.add_to_fire(detection, fire)
      none => fire_of_label[label] = book.start_fire(detection)
    }
  }
}
