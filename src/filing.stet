// Gives each detection its place in the ledger.
import ./district { District }
import ./endings { Doubts, Hindsight }
import ./evidence { History }
import ./grouping { Member }
import ./hot_spots { HotSpots }
import ./ledger { Ledger }
import ./satellite { Detection, Pass }

// `arrived` may repeat itself, or what's in the ledger. Detections that were set aside before are
// screened again, so that a mistake in the district's file or the clock doesn't hide heat for good.
// `previous` and `doubts` are as the last update left them. Returns the doubts that there are now.
pub fn file(
  edit book: Ledger,
  arrived: [Detection],
  passes: [Pass],
  previous: History,
  doubts: Doubts,
  station: District,
  now: Moment,
) -> Doubts {
  claim every detection in arrived { book.places.has(detection) }
  claim ledger.continues(old book, book)

  // Heat is only set aside for a reason that holds now.
  claim every detection, place in book.places {
    if place is :aside(reason) { station.reason_to_set_aside(detection, now) == reason }
  }

  // It goes by these passes, and only makes an exception for the fires that were found ended.
  claim any hindsight: Hindsight {
    joins_nearby_heat(book, hindsight)
      and hindsight.history.surveys == satellite.surveys(passes, known_heat(old book, arrived))
      and hindsight.history.watched == station.bounds()
      and every number, _ in hindsight.endings {
        endings.was_found_ended(number, (old book).detections_by_fire(), previous, doubts)
      }
  }

  fires = book.detections_by_fire()
  var unplaced = List<Detection>()
  all = known_heat(book, arrived)
  for at, detection in all {
    invariant every done in all[..at] { book.places.has(done) or unplaced.has(done) }
    invariant every each, place in book.places {
      if place is :aside(reason) {
        station.reason_to_set_aside(each, now) == reason
          or unplaced.has(each)
          or all[at..].has(each)
      }
    }

    if book.is_in_a_fire(detection) { continue }
    match station.reason_to_set_aside(detection, now) {
      some(reason) => book.set_aside(detection, reason)
      none => unplaced.push(detection)
    }
  }

  // Older fires get lower numbers.
  unplaced.sort_by(detection => detection.time)
  surveys = satellite.surveys(passes, all)
  hindsight = Hindsight {
    endings: endings.found(fires, previous, doubts, surveys, unplaced),
    history: History {
      surveys,
      spots: HotSpots.of(book.known_spots() + unplaced),
      watched: station.bounds(),
    },
  }

  join_fires(edit book, unplaced, hindsight, now)
  endings.in_doubt(book, hindsight)
}

fn known_heat(book: Ledger, arrived: [Detection]) -> List<Detection> {
  book.places.keys() + arrived
}

// Nearby heat is only in two fires if all of one had gone out before the other's heat came, or if
// one was found ended before that, and nothing has undone its ending.
pub spec fn joins_nearby_heat(book: Ledger, hindsight: Hindsight) -> Bool {
  every a: Detection {
    every b: Detection {
      if book.is_in_a_fire(a) and book.is_in_a_fire(b) and grouping.are_nearby(a, b) {
        book.fire_of(a) == book.fire_of(b)
          or went_out_first(a, b, book, hindsight)
          or went_out_first(b, a, book, hindsight)
      }
    }
  }
}

spec fn went_out_first(a: Detection, b: Detection, book: Ledger, hindsight: Hindsight) -> Bool {
  every cell: Detection {
    if book.fire_of(cell) == book.fire_of(a) {
      evidence.was_out_before(b.time, cell, hindsight.history)
        or any number, _ in hindsight.endings {
          book.leads_to.get(number) == book.fire_of(a)
            and endings.holds(number, b.time, cell, hindsight)
        }
    }
  }
}

fn join_fires(edit book: Ledger, unplaced: [Detection], hindsight: Hindsight, now: Moment) {
  proved require satellite.is_oldest_first(hindsight.history.surveys)

  claim every detection in unplaced { book.is_in_a_fire(detection) }
  claim ledger.continues(old book, book)
  claim every detection, place in book.places {
    if place is :aside(_) { (old book).places.get(detection) == place }
  }

  claim joins_nearby_heat(book, hindsight)

  members = members_of(book, unplaced)
  labels = grouping.label(members, hindsight)

  // A detection that's listed twice is near itself, and can't have gone out before itself.
  prove every a, first in members {
    grouping.are_nearby(first.detection, first.detection) and every b, second in members {
      if first.detection == second.detection { labels[a] == labels[b] }
    }
  }

  follow_labels(edit book, members, labels, now)
  prove every member in members {
    if member.fire is some(number) { book.leads_to.get(number) == book.fire_of(member.detection) }
  }

  prove every a, first in members {
    every b, second in members {
      if grouping.went_out_first(a, b, members, labels, hindsight) {
        went_out_first(first.detection, second.detection, book, hindsight)
      }
    }
  }
}

fn members_of(book: Ledger, unplaced: [Detection]) -> List<Member> {
  claim every member in result { member.fire == book.fire_of(member.detection) }
  claim every detection: Detection {
    if book.is_in_a_fire(detection) or unplaced.has(detection) { is_member(detection, result) }
  }

  placed = book.places.keys().filter(detection => book.is_in_a_fire(detection))
  (placed + unplaced).map(detection => Member { detection, fire: book.fire_of(detection) })
}

// Makes one fire of each group. Its fires merge, and its new detections join them or start a fire.
fn follow_labels(edit book: Ledger, members: [Member], labels: [Size], now: Moment) {
  proved require keeps_groups_apart(book, members, labels)

  claim ledger.continues(old book, book) and keeps_groups_apart(book, members, labels)
  claim every member in members { book.is_in_a_fire(member.detection) }
  claim every a, first in members {
    every b, second in members {
      if labels[a] == labels[b] {
        book.fire_of(first.detection) == book.fire_of(second.detection)
      }
    }
  }

  claim every other: Detection {
    is_member(other, members) or book.places.get(other) == (old book).places.get(other)
  }

  var fire_of_label = Map<Size, Size>()
  for at, member in members {
    invariant keeps_groups_apart(book, members, labels)
    invariant every each, fire in fire_of_label {
      fire < book.leads_to.size and any done in 0..at { labels[done] == each }
    }

    invariant every done in 0..at {
      fire_of_label.get(labels[done]) is some(fire)
        and book.fire_of(members[done].detection) == book.leads_to.get(fire)
    }

    label = labels[at]
    fire_of_label[label] = put_with(edit book, member.detection, copy fire_of_label.get(label), now)
  }
}

// Puts a detection, and any fire that it's in, with its group's fire. Returns that fire.
fn put_with(edit book: Ledger, detection: Detection, group: Size?, now: Moment) -> Size {
  claim ledger.continues(old book, book) and result < book.leads_to.size
  claim book.fire_of(detection) == book.leads_to[result] and result == (group else result)
  claim every other: Detection {
    other == detection or book.places.get(other) == (old book).places.get(other)
  }

  // No other fire is touched.
  claim every number, was in (old book).leads_to {
    if (old book).fire_of(detection) == was
        or (group is some(fire) and (old book).leads_to.get(fire) == was) {
      book.leads_to[number] == book.leads_to[result]
    } else {
      book.leads_to[number] == was and was != book.leads_to[result]
    }
  }

  own = book.fire_of(detection)
  fire = (group else own) else return book.start_fire(detection)
  match own {
    some(number) => book.merge(number, fire, now)
    none => book.add_to_fire(detection, fire)
  }

  fire
}

spec fn is_member(detection: Detection, members: [Member]) -> Bool {
  any member in members { member.detection == detection }
}

// No detection, and no fire, is in two groups.
spec fn keeps_groups_apart(book: Ledger, members: [Member], labels: [Size]) -> Bool {
  labels.size == members.size and every a, first in members {
    every b, second in members {
      if labels[a] != labels[b] {
        first.detection != second.detection
          and (not book.is_in_a_fire(first.detection)
            or book.fire_of(first.detection) != book.fire_of(second.detection))
      }
    }
  }
}
