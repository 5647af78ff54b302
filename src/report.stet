// The morning report: how far it can be trusted, and then the fires.
import ./coverage
import ./evidence { Status }
import ./gaps
import ./picture { Fire, Picture }
import ./satellite { Service }
import ./shape

// A fire stays in the report for this long after it has ended.
const ended_fires_stay = 72h

pub fn morning(seen: Picture, with_old_fires: Bool) -> Text {
  claim every service: Service {
    gaps.is_complete(seen, service) or result.contains("INCOMPLETE")
  }

  title = "Fires around {seen.station.name}, {seen.local(seen.now)} ({seen.station.time_zone})\n"
  (fine, coarse) = (gaps.warning_lines(seen, :fine), gaps.warning_lines(seen, :coarse))
  "{title}{fine}{coarse}{findings(seen, with_old_fires)}"
}

fn findings(seen: Picture, with_old_fires: Bool) -> Text {
  var text = "In the last 24 hours, {percent_seen(seen)}% of the area was seen clear of cloud.\n\n"

  listed = seen.fires.filter(fire => with_old_fires or not is_old(fire.status, seen.now))
  if listed.all(fire => fire.status is :ended(_)) { text.add("No continuing fires are known.\n\n") }
  for fire in most_pressing_first(seen, listed) { text.add("{seen.describe(fire)}\n") }

  unlisted = seen.fires.size - listed.size
  if unlisted > 0 {
    text.add("Not listed: {unlisted.with_noun("fire", "fires")} that ended over 3 days ago.\n")
  }

  text + aside_summary(seen)
}

fn is_old(status: Status, now: Moment) -> Bool {
  // Only a fire that has ended is ever left out.
  claim if result { status is :ended(_) }

  status is :ended(time) and now - time > ended_fires_stay
}

// A fire that's out of sight counts as burning, so among those the nearest to a village is first.
table urgency(status: Status) -> Int {
  :burning or :unseen => 0
  :quiet              => 1
  :ended(_)           => 2
}

fn most_pressing_first(seen: Picture, fires: [Fire]) -> List<Fire> {
  var ranked = fires.map(fire => {
    distances =
      seen.station.villages.map(each => shape.approach(fire.cells, each.location()).meters)
    ((urgency(fire.status), distances.sorted()), copy fire)
  })

  ranked.sort_with((a, b) => a.0 < b.0)
  ranked.map(((_, fire)) => copy fire)
}

// Without this, a morning with no fires would read the same as a morning with no view.
fn percent_seen(seen: Picture) -> Int {
  today = seen.history.surveys.filter(each => gaps.is_recent(each.pass.time, seen.now))
  coverage.percent_seen(today, seen.station.bounds())
}

fn aside_summary(seen: Picture) -> Text {
  var counts = Map<Text, Int>()
  for _, place in seen.saved.book.places {
    if place is :aside(reason) { counts.increment(reason.label()) }
  }

  for item, _ in seen.saved.rejected { counts.increment("unusable {item.feed.item}") }
  if counts.is_empty() { return "Nothing has been set aside.\n" }
  "Set aside so far: {counts.map((label, count) => "{label} ({count})").join(", ")}.\n"
}
