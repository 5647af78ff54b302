import ./samples { watched_area }

const hot = `{"time": "2020-02-20T14:00:00-03:00", "lat": -37.0000004, "lon": -73, "power": 9}`
const triangle = "[[-74, -38], [-72, -38], [-73, -36]]"

fn page(items: [Str], next: Str, more: Bool = false) -> web.SendResult {
  web.reply(200, "\{\"items\": [{items.join(",")}], \"next\": \"{next}\", \"more\": {more}}")
}

fn pass(year: Int, rest: Str) -> Text {
  "\{\"time\": \"{year}-02-20T17:00:00Z\", \"hot_cells\": 1, \"swath\": {triangle}{rest}}"
}

fn example_client() -> Client { client("https://fine.example", "https://fine.example") }

// Returns the delivery, and the addresses that were asked for.
fn fetch_from(take replies: List<web.SendResult>, after: Str = "") -> (Delivery, List<Text>) {
  var http = web.FakeHttp { replies }
  cursors = Map.of_pairs([(Feed.passes, copy after)])
  delivery = with Http = edit http { fetch(example_client(), :fine, watched_area(), cursors) }

  (delivery, http.sent.map(request => "{request.url}"))
}

test "each feed is followed to its end, even past an empty page" {
  (delivery, asked) = fetch_from(
    [page([pass(2020, `, "clouds": []`)], "p1"), page([], "a&b", true), page([hot], "d2")],
    "p0",
  )
  query = "bbox=-73.500000%2C-37.500000%2C-72.500000%2C-36.500000&after="
  expect asked == [
    "https://fine.example/passes?{query}p0",
    "https://fine.example/detections?{query}",
    "https://fine.example/detections?{query}a%26b",
  ]
  expect delivery.problem is none and delivery.cursors.values() == ["p1", "d2"]
  center = Point { lat: -37_000_000, lon: -73_000_000 }
  [:readable(sent)] = delivery.passes else panic("one pass was sent")
  expect delivery.detections == [Detection { time: sent.time, service: :fine, center }]
  expect sent.swath.covers(delivery.detections[0].cell())
}

test "a failure keeps the pages before it, and doesn't stop the other feed" {
  (delivery, _) = fetch_from([web.reply(403), page([hot], "d1", true), web.reply(200, "<html>")])
  expect delivery.detections.size == 1 and delivery.cursors.values() == ["", "d1"]
  expect delivery.problem is some(why) and why.starts_with("passes: ") and why.contains("403")
}

test "pages that go around in a circle are a problem" {
  (delivery, _) =
    fetch_from([page([], ""), page([], "a", true), page([], "b", true), page([], "a", true)])
  expect delivery.problem == "detections: its pages go around in a circle"
}

test "an expired cursor starts its feed again" {
  (delivery, asked) = fetch_from([web.reply(410), page([], "new"), page([], "")], "old")
  expect asked[1].ends_with("after=") and delivery.problem is none
  expect delivery.cursors.get(:passes) == "new"
}

test "items that can't be used are kept with the reason, and the rest are read" {
  passes = [pass(2020, ""), pass(2020, `, "clouds": [[[0, 0]]]`), pass(2999, `, "clouds": []`)]
  (delivery, _) = fetch_from([
    page(passes.map(text => text[..]), "p"),
    page(["null", hot.replace("-73", "-730"), hot], "d"),
  ])
  expect delivery.passes is [:withdrawal(_), :withdrawal(_), :withdrawal(_)]
  expect delivery.detections.size == 1 and delivery.problem is none
  expect delivery.rejected.map(item => item.why) == [
    `"clouds": is needed`,
    "an outline has fewer than three corners",
    "it was dated in the future",
    "is null",
    "there's no such position",
  ]
}

test "a feed that starts again can be given the cursor that had expired" {
  (delivery, _) = fetch_from(
    [web.reply(410), page([], "2", true), page([], "4", true), page([], "5"), page([], "")],
    "4",
  )
  expect delivery.problem is none and delivery.cursors.get(:passes) == "5"
}

type PageNumber = Int where 0 <= it <= 6

// Page n has a detection at longitude n, and its cursor is n. Page 0 has no cursor.
fn numbered_pages(from: Int, until: Int) -> List<web.SendResult> {
  List.filled_by(until - from, at => {
    page([hot.replace("-73", "{from + at}")], "{from + at + 1}", from + at < 6)
  })
}

test "wherever a cursor expires, the feed is still read to its end" (a: PageNumber, b: PageNumber) {
  (saved, expired) = (min(a, b), max(max(a, b), 1))
  var http = web.FakeHttp {
    replies: [page([], "")]
      + numbered_pages(saved, expired)
      + [web.reply(410)]
      + numbered_pages(0, 7),
  }

  cursors = Map.of_pairs([(Feed.detections, if saved == 0 { "" } else { "{saved}" })])
  delivery = with Http = edit http { fetch(example_client(), :fine, watched_area(), cursors) }

  expect delivery.problem is none and delivery.cursors.get(:detections) == "7"
  expect Set.of(delivery.detections).size == 7
}

test "a feed whose cursors keep expiring only starts again once" {
  (delivery, asked) =
    fetch_from([web.reply(410), page([], "a", true), web.reply(410), page([], "")], "old")
  expect asked.size == 4 and delivery.problem is some(why) and why.contains("410")
}

type Degrees = Int where 0 <= it < 360
type Width = Int where 1 <= it < 180

// The band starts `start` degrees east of the 180° meridian, and runs east. It may be the swath or
// a cloud, which are read alike.
test "an outline that's accepted is on the ground that was meant" (start: Degrees, width: Width) {
  (west, east) = (F64(start - 180), F64((start + width) % 360 - 180))
  band = read_outline([(west, -45.0), (east, -45.0), (east, -30.0), (west, -30.0)]) catch _ {
    expect start + width >= 360
    return
  }

  for degree in 0..360 {
    spot = Bounds.around(Point { lat: -37_000_000, lon: (degree - 180) * 1_000_000 + 500_000 }, 0)
    is_in_band = (degree - start).floor_mod(360) < width
    expect band.covers(spot) == is_in_band and band.touches(spot) == is_in_band
  }
}
