// All that's kept between runs. It's saved as one file, so a cursor never gets ahead of its data.
import bytes { Bytes }
import ./district { District }
import ./endings { Doubts }
import ./evidence { History }
import ./feeds { Delivery, Feed, Rejected, UrlHash }
import ./filing
import ./geo { Bounds }
import ./hot_spots { HotSpots }
import ./ledger { Ledger }
import ./logbook { Logbook }
import ./radio_name { RadioName }
import ./satellite { Pass, PassId, Service, Survey }

pub type Record {
  pub readonly book: Ledger,
  pub readonly passes: Logbook,
  pub readonly rejected: Map<Rejected, Moment>,  // and when each last came
  pub readonly contacts: Map<Service, Contact>,
  doubts: Doubts = Map(),
}
  claim every method { ledger.continues(old @book, @book) }

// The record has had five layouts, and src/golden/ has a file in each:
//   1. `RecordV1`.
//   2. One copy of each pass, in a Logbook, and a time for each unusable item.
//   3. The endings in doubt.
//   4. Radio names.
//   5. Each URL's hash, and what was known of a pass before its feed broke off.
// `version` only counts the changes that need an `upgrade`. The last three just added fields with
// defaults, which older files are read with, so it's still 2.
pub Record is Bytes {
  is_saved = true
  version = 2

  fn upgrade(take old: RecordV1) -> Record {
    // What was said of the area that was asked about last is the latest.
    copies = old.passes.values().sorted_by(pass => {
      old.contacts.get(pass.service) is some(contact) and contact.area == pass.area
    })

    var passes = Logbook.new()
    for pass in copies { passes.take_in_whole(pass.service, [:readable(pass)]) }

    // That version passed over corrections that it couldn't read, so the passes are read again.
    var contacts = copy old.contacts
    for _, edit contact in contacts { contact.cursors.swap_remove(:passes) }

    // Nor did it note when an unusable item came, so that may have been in its last update.
    rejected = Map.of(old.rejected.keys(), item => {
      (copy item, old.contacts.get(item.service)?.time else Moment.epoch())
    })

    Record { book: old.book, passes, rejected, contacts }
  }
}

// The record as the first version saved it, with a copy of a pass for each area.
type RecordV1 {
  book: Ledger,
  passes: Map<(Service, Moment, Bounds), Pass>,
  rejected: Set<Rejected>,
  contacts: Map<Service, Contact>,
}

pub RecordV1 is Bytes

// How the latest update went with one service.
pub data Contact {
  time: Moment,
  area: Bounds,
  cursors: Map<Feed, Text>,
  problem: Text?,
  url_hash: UrlHash? = none,  // Earlier versions didn't note it.
}

fn Contact.of(delivery: Delivery, now: Moment) -> Contact {
  Contact {
    time: now,
    area: delivery.area,
    cursors: delivery.cursors,
    problem: delivery.problem,
    url_hash: delivery.url_hash,
  }
}

pub fn Record.new() -> Record {
  Record { book: Ledger.new(), passes: Logbook.new(), rejected: Map(), contacts: Map() }
}

// A cursor only holds for the URL and the area that it came from. Any other is read from the start.
pub fn Record.cursors(self, service: Service, url_hash: UrlHash, area: Bounds) -> Map<Feed, Text> {
  if @contacts.get(service) is some(contact)
      and contact.url_hash == url_hash
      and contact.area == area {
    contact.cursors
  } else {
    Map()
  }
}

pub fn Record.give_name(edit self, number: Size, given: RadioName) {
  require number < @book.leads_to.size

  claim differ_only_in_names(old self, self)

  @book.give_name(number, given)
}

// They agree on all that a fire's state or a village's level is worked out from.
pub spec fn differ_only_in_names(a: Record, b: Record) -> Bool {
  ledger.differ_only_in_names(a.book, b.book) and identical(b, Record { ..a, book: b.book })
}

pub fn Record.take_in(edit self, deliveries: [Delivery], station: District, now: Moment) {
  proved require are_separate(deliveries)

  // Whatever was delivered has a place, or is kept with the reason that it couldn't be read.
  claim every delivery in deliveries {
    every detection in delivery.detections { @book.places.has(detection) }
      and every item in delivery.rejected { @rejected.has(item) }
  }

  // Each service's passes are as it last sent them, whatever the other one sent.
  claim every delivery in deliveries { heeds(@passes, delivery) }

  // Whatever the clock says, a pass that can end a fire has none of its heat hidden by its date.
  claim every detection, place in @book.places {
    if place == :aside(:in_the_future) { not @passes.standing.has(detection.pass_id()) }
  }

  previous = @history(station.bounds())
  for at, delivery in deliveries {
    invariant every i in 0..at { heeds(@passes, deliveries[i]) }

    log_passes(edit @passes, delivery, @contacts.get(delivery.service)?.url_hash)
    note_arrivals(edit @rejected, delivery, now)
    @contacts[delivery.service] = Contact.of(delivery, now)
  }

  arrived = deliveries.flat_map(delivery => delivery.detections)
  standing = @passes.standing.values()
  screened_at = no_earlier_than(standing, now)
  @doubts = filing.file(edit @book, arrived, standing, previous, @doubts, station, screened_at)
}

// `last_url` is where the service was read from before this delivery.
fn log_passes(edit log: Logbook, delivery: Delivery, last_url: UrlHash?) {
  proved require delivery.is_from(delivery.service)

  claim heeds(log, delivery)
  claim every id: PassId {
    id.service == delivery.service or logbook.is_untouched(old log, log, id)
  }

  if delivery.url_hash != last_url { log.abandon_feed(delivery.service) }
  if not delivery.broken_off.has(:passes) {
    return log.take_in_whole(delivery.service, delivery.passes)
  }

  // A cursor that expired on the way is one more place where the feed broke off.
  log.take_in_part(delivery.passes[..delivery.restarted_at])
  log.take_in_part(delivery.passes[delivery.restarted_at..])
}

// The clock may have been set back since these passes were accepted.
fn no_earlier_than(passes: [Pass], now: Moment) -> Moment {
  claim result >= now and every pass in passes { pass.time <= result }

  var latest = now
  for pass in passes { latest = max(latest, pass.time) }
  latest
}

// A known item is news if it was published again, but not if its feed was only read again.
fn note_arrivals(edit came: Map<Rejected, Moment>, delivery: Delivery, now: Moment) {
  claim every item in delivery.rejected {
    came.has(item) and (delivery.from_start.has(item.feed) or came.get(item) == now)
  }

  claim every item, time in came { time == now or (old came).get(item) == time }
  claim every item, time in old came {
    came.has(item) and (not delivery.from_start.has(item.feed) or came.get(item) == time)
  }

  for item in delivery.rejected {
    if not came.has(item) or not delivery.from_start.has(item.feed) { came[item] = now }
  }
}

// Each delivery is from a different service, and has only that service's passes.
spec fn are_separate(deliveries: [Delivery]) -> Bool {
  every at, delivery in deliveries {
    delivery.is_from(delivery.service)
      and every other in 0..at { deliveries[other].service != delivery.service }
  }
}

pub spec fn heeds(log: Logbook, delivery: Delivery) -> Bool {
  every at, word in delivery.passes {
    if delivery.broken_off.has(:passes) {
      not log.stands_against(word)
    } else {
      log.goes_by(word) or not logbook.is_last_word(delivery.passes, at)
    }
  }
}

pub fn Record.history(self, watched: Bounds) -> History {
  History { surveys: @surveys(), spots: HotSpots.of(@book.known_spots()), watched }
}

pub fn Record.surveys(self) -> List<Survey> {
  // These are the passes that stand, once each.
  claim result.size == @passes.standing.size and satellite.is_oldest_first(result)
  claim every survey in result { @passes.standing.get(survey.pass.id()) == survey.pass }
  claim every _, pass in @passes.standing {
    any survey in result { survey.pass == pass }
  }

  // Each is counted from the detections that the record has.
  claim every survey in result { survey.is_counted_from(Set.of(@book.places.keys()).keys()) }

  satellite.surveys(@passes.standing.values(), @book.places.keys())
}
