// The morning report: how far it can be trusted, and then the fires.
import ./evidence { Status }
import ./gaps
import ./geo { Bounds, Point }
import ./picture { Fire, Picture }
import ./satellite { Service, Survey }
import ./shape

// A fire stays in the report for this long after it has ended.
const ended_fires_stay = 72h

// The share of the area that was seen is judged at this many points each way.
const samples_per_side = 20

pub fn morning(seen: Picture, with_old_fires: Bool) -> Text {
  claim every service: Service {
    gaps.is_complete(seen, service) or result.contains("INCOMPLETE")
  }

  title = "Fires around {seen.station.name}, {seen.local(seen.now)} ({seen.station.time_zone})\n"
  (fine, coarse) = (gaps.warning_lines(seen, :fine), gaps.warning_lines(seen, :coarse))
  "{title}{fine}{coarse}{findings(seen, with_old_fires)}"
}

fn findings(seen: Picture, with_old_fires: Bool) -> Text {
  var text = "In the last 24 hours, {percent_seen(seen)}% of the area was seen clear of cloud.\n\n"

  listed = seen.fires.filter(fire => with_old_fires or not is_old(fire.status, seen.now))
  if listed.all(fire => fire.status is :ended(_)) { text.add("No continuing fires are known.\n\n") }
  for fire in most_pressing_first(seen, listed) { text.add("{seen.describe(fire)}\n") }

  unlisted = seen.fires.size - listed.size
  if unlisted > 0 {
    text.add("Not listed: {unlisted.with_noun("fire", "fires")} that ended over 3 days ago.\n")
  }

  text + aside_summary(seen)
}

fn is_old(status: Status, now: Moment) -> Bool {
  // Only a fire that has ended is ever left out.
  claim if result { status is :ended(_) }

  status is :ended(time) and now - time > ended_fires_stay
}

// A fire that's out of sight counts as burning, so among those the nearest to a village is first.
table urgency(status: Status) -> Int {
  :burning or :unseen => 0
  :quiet              => 1
  :ended(_)           => 2
}

fn most_pressing_first(seen: Picture, fires: [Fire]) -> List<Fire> {
  var ranked = fires.map(fire => {
    distances =
      seen.station.villages.map(each => shape.approach(fire.cells, each.location()).meters)
    ((urgency(fire.status), distances.sorted()), copy fire)
  })

  ranked.sort_with((a, b) => a.0 < b.0)
  ranked.map(((_, fire)) => copy fire)
}

// Without this, a morning with no fires would read the same as a morning with no view.
fn percent_seen(seen: Picture) -> Int {
  today = seen.surveys.filter(
    each => gaps.is_recent(each.pass.time, seen.now) and each.received == each.pass.hot_cells
  )
  area = seen.station.bounds()
  var clear = 0
  for row in 0..samples_per_side {
    for column in 0..samples_per_side {
      point = Point {
        lat: sample(area.south, area.north, row),
        lon: sample(area.west, area.east, column),
      }

      if today.any(survey => saw(survey, point)) { clear += 1 }
    }
  }

  100 * clear / (samples_per_side * samples_per_side)
}

// The middle of one of the equal parts from `low` to `high`.
fn sample(low: Int, high: Int, part: Int) -> Int {
  low + (high - low) * (2 * part + 1) / (2 * samples_per_side)
}

fn saw(survey: Survey, point: Point) -> Bool {
  (pass, spot) = (survey.pass, Bounds.around(point, 0))
  survey.was_asked_about(point)
    and pass.swath.covers(spot)
    and not pass.clouds.any(cloud => cloud.touches(spot))
}

fn aside_summary(seen: Picture) -> Text {
  var counts = Map<Text, Int>()
  for _, place in seen.saved.book.places {
    if place is :aside(reason) { counts.increment(reason.label()) }
  }

  for item, _ in seen.saved.rejected { counts.increment("unusable {item.feed.item}") }
  if counts.is_empty() { return "Nothing has been set aside.\n" }
  "Set aside so far: {counts.map((label, count) => "{label} ({count})").join(", ")}.\n"
}
