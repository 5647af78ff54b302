// The morning report: how far it can be trusted, which villages to warn, and then the fires.
import ./coverage
import ./description { describe }
import ./district { District }
import ./evidence { Status }
import ./gaps
import ./picture { Fire, Picture }
import ./satellite { Service }
import ./shape
import ./threat { Level, Threat }

// A fire stays in the report for this long after it has ended.
const ended_fires_stay = 72h

pub fn morning(seen: Picture, in_full: Bool) -> Text {
  claim gaps.sites_explain_their_heat(seen) or result.contains("INCOMPLETE")
  claim every service: Service {
    gaps.is_complete(seen, service) or result.contains("INCOMPLETE")
  }

  "{opening(seen, threat.by_urgency(seen))}\n{findings(seen, in_full)}"
}

pub fn opening(seen: Picture, threats: [Threat]) -> Text {
  claim gaps.sites_explain_their_heat(seen) or result.contains("INCOMPLETE")
  claim every service: Service {
    gaps.is_complete(seen, service) or result.contains("INCOMPLETE")
  }

  title = "Fires around {seen.station.name}, {seen.local(seen.now)} ({seen.station.time_zone})\n"
  (fine, coarse) = (gaps.warning_lines(seen, :fine), gaps.warning_lines(seen, :coarse))
  sites = gaps.site_warning_line(seen)
  view = "In the last 24 hours, {percent_seen(seen)}% of the area was seen clear of cloud.\n"
  "{title}{fine}{coarse}{sites}{view}{village_warnings(seen.station)}{level_lines(threats)}"
}

fn findings(seen: Picture, in_full: Bool) -> Text {
  var text = ""
  if seen.fires.all(fire => fire.status is :ended(_) | :unwatched) {
    text.add("No continuing fires are known.\n\n")
  }

  listed = seen.fires.filter(fire => mention(fire.status, seen.now, in_full) == :listed)
  for fire in most_pressing_first(seen, listed) { text.add("{describe(seen, fire, in_full)}\n") }

  named = seen.fires.filter(fire => mention(fire.status, seen.now, in_full) == :named)
  if not named.is_empty() {
    names = named.map(fire => seen.saved.book.full_name(fire.number))
    text.add("No longer watched: {names.join(", ")}.\n")
  }

  unlisted = seen.fires.size - listed.size - named.size
  if unlisted > 0 {
    text.add("Not listed: {unlisted.with_noun("fire", "fires")} that ended over 3 days ago.\n")
  }

  text + aside_summary(seen)
}

fn village_warnings(station: District) -> Text {
  station.villages
    .filter(each => not station.bounds().has(each.location()))
    .map(each => {
      "Careful: {each.name} is outside the watched area, so no fire beside it can be seen.\n"
    })
    .join("")
}

fn level_lines(threats: [Threat]) -> Text {
  var lines = ""
  for level in [Level.alert, :watch, :not_seen] {
    names = threats.filter(each => each.level == level).map(each => copy each.name)
    if not names.is_empty() { lines.add("{level.label}: {names.join(", ")}.\n") }
  }

  lines
}

type Mention = listed | named | counted

fn mention(status: Status, now: Moment, in_full: Bool) -> Mention {
  // Only a fire that has ended ever goes unnamed, and one that's still watched is given in full.
  claim if result == :counted { status is :ended(_) }
  claim if result == :named { status == :unwatched }

  if in_full { return :listed }
  match status {
    :unwatched => :named
    :ended(time) if now - time > ended_fires_stay => :counted
    else => :listed
  }
}

// A fire that's out of sight counts as burning, so among those the nearest to a village is first.
table urgency(status: Status) -> Int {
  :burning or :unseen => 0
  :quiet              => 1
  :ended(_)           => 2
  :unwatched          => 3
}

fn most_pressing_first(seen: Picture, fires: [Fire]) -> List<Fire> {
  var ranked = fires.map(fire => {
    distances =
      seen.station.villages.map(each => shape.approach(fire.cells, each.location()).meters)
    ((urgency(fire.status), distances.sorted()), copy fire)
  })

  ranked.sort_with((a, b) => a.0 < b.0)
  ranked.map(((_, fire)) => copy fire)
}

// Without this, a morning with no fires would read the same as a morning with no view.
fn percent_seen(seen: Picture) -> Int {
  today = seen.history.surveys.filter(each => gaps.is_recent(each.pass.time, seen.now))
  coverage.percent_seen(today, seen.station.bounds())
}

fn aside_summary(seen: Picture) -> Text {
  var counts = Map<Text, Int>()
  for _, place in seen.saved.book.places {
    if place is :aside(reason) { counts.increment(reason.label()) }
  }

  for item, _ in seen.saved.rejected { counts.increment("unusable {item.feed.item}") }
  if counts.is_empty() { return "Nothing has been set aside.\n" }
  "Set aside so far: {counts.map((label, count) => "{label} ({count})").join(", ")}.\n"
}
