// What's missing from today's picture, so that a gap in the news doesn't read as a quiet morning.
import ./coverage
import ./picture { Picture }
import ./satellite { PassId, Service, Survey }

// News that's older than this doesn't describe today.
const recent = 24h

pub fn is_recent(time: Moment, now: Moment) -> Bool { now - time <= recent }

// The service has been read to the end today, for the whole area, and has had a pass. Nothing that
// came today was unusable, and each pass that still matters came with its detections.
pub spec fn is_complete(seen: Picture, service: Service) -> Bool {
  (saved, now) = (seen.saved, seen.now)
  contact = saved.contacts.get(service) else return false
  contact.problem is none
    and now - contact.time <= 24h
    and contact.area.contains(seen.station.bounds())
    and any each in seen.history.surveys {
      each.pass.service == service and now - each.pass.time <= 24h
    }
    and every item, came in saved.rejected { item.service != service or now - came > 24h }
    and every each in seen.history.surveys {
      if each.pass.service == service and still_matters(seen, each.pass.id()) {
        each.received == each.pass.hot_cells
      }
    }
    and every detection, _ in saved.book.places {
      stands_if_it_matters(seen, service, detection.pass_id())
    }
    and every id, _ in saved.passes.held { stands_if_it_matters(seen, service, id) }
}

// A fire that this pass found could still be burning unreported, because the pass is today's, or
// some of the area hasn't been seen since.
spec fn still_matters(seen: Picture, id: PassId) -> Bool {
  since = coverage.all_seen_since(seen.history.surveys, seen.station.bounds(), id.service)
    else return true
  seen.now - id.time <= 24h or since <= id.time
}

// A time that's more than a day ahead is left out, or one mistake could warn for years.
spec fn stands_if_it_matters(seen: Picture, service: Service, id: PassId) -> Bool {
  id.service != service
    or not still_matters(seen, id)
    or id.time - seen.now > 24h
    or seen.saved.passes.standing.has(id)
}

pub fn warning_lines(seen: Picture, service: Service) -> Text {
  claim if is_complete(seen, service) { result == "" } else { result.starts_with("INCOMPLETE") }

  var lines = ""
  for at, warning in warnings(seen, service) {
    invariant if at == 0 { lines == "" } else { lines.starts_with("INCOMPLETE") }

    lines.add("INCOMPLETE: the {service.title} {warning}\n")
  }

  lines
}

fn warnings(seen: Picture, service: Service) -> List<Text> {
  claim result.is_empty() == is_complete(seen, service)

  (saved, now) = (seen.saved, seen.now)
  contact = saved.contacts.get(service) else return ["has never been read"]
  var found = List<Text>()
  if contact.problem is some(why) { found.push("couldn't be read to the end ({why})") }
  if not is_recent(contact.time, now) { found.push("was last asked on {seen.local(contact.time)}") }
  if not contact.area.contains(seen.station.bounds()) {
    found.push("hasn't yet been asked about all of the area")
  }

  unusable = saved.rejected.count((item, came) => item.service == service and is_recent(came, now))
  if unusable > 0 {
    items = unusable.with_noun("unusable item", "unusable items")
    found.push("has sent {items} in the last 24 hours")
  }

  today = seen.history.surveys.filter(
    each => each.pass.service == service and is_recent(each.pass.time, now)
  )
  if today.is_empty() { found.push("has reported no pass in the last 24 hours") }

  since = coverage.all_seen_since(seen.history.surveys, seen.station.bounds(), service)
  if latest_missing_pass(seen, service, since) is some(time) {
    found.push("hasn't said what its pass of {seen.local(time)} could see")
  }

  // Of the earlier passes only the latest is named, as a long outage leaves hundreds.
  earlier = seen.history.surveys.last_where(each => {
    each.pass.service == service
      and not is_recent(each.pass.time, now)
      and not is_outdated(each.pass.time, since)
      and not each.has_all_detections()
  })

  if earlier is some(survey) {
    found.push("{shortfall(seen, survey)}, and not all of the area has been seen since")
  }

  found + today.filter(each => not each.has_all_detections()).map(each => shortfall(seen, each))
}

fn shortfall(seen: Picture, survey: Survey) -> Text {
  counts = "{survey.received} of the {survey.pass.hot_cells} detections"
  "has sent {counts} from its pass of {seen.local(survey.pass.time)}"
}

fn is_outdated(time: Moment, all_seen_since: Moment?) -> Bool {
  all_seen_since is some(since) and time < since
}

// Looks for a pass that's only known from its detections, or from a word that's held.
fn latest_missing_pass(seen: Picture, service: Service, since: Moment?) -> Moment? {
  proved require since
    == coverage.all_seen_since(seen.history.surveys, seen.station.bounds(), service)

  claim (result is none)
    == (every detection, _ in seen.saved.book.places {
      stands_if_it_matters(seen, service, detection.pass_id())
    } and every id, _ in seen.saved.passes.held { stands_if_it_matters(seen, service, id) })

  known = seen.saved.book.places.keys().map(each => each.pass_id()) + seen.saved.passes.held.keys()
  known.filter(id => is_missing(seen, service, id, since)).max_by(id => id.time)?.time
}

fn is_missing(seen: Picture, service: Service, id: PassId, since: Moment?) -> Bool {
  id.service == service
    and (is_recent(id.time, seen.now) or not is_outdated(id.time, since))
    and id.time - seen.now <= recent
    and not seen.saved.passes.standing.has(id)
}

// All the heat that's set aside as industrial touches a site in today's file.
pub spec fn sites_explain_their_heat(seen: Picture) -> Bool {
  every detection, place in seen.saved.book.places {
    if place is :aside(:industrial(_)) {
      any site in seen.station.industrial_sites { site.meters_from(detection.cell()) <= 0.0 }
    }
  }
}

// Only an update screens heat again, so until then a site that has been corrected still hides it.
pub fn site_warning_line(seen: Picture) -> Text {
  claim if sites_explain_their_heat(seen) { result == "" } else { result.starts_with("INCOMPLETE") }

  is_hidden = seen.saved.book.places.any((detection, place) => {
    place is :aside(:industrial(_)) and seen.station.site_at(detection) is none
  })

  if not is_hidden { return "" }
  "INCOMPLETE: heat is set aside for a site that has changed, so run update\n"
}
