// Pages through a service's two feeds. A feed is in the order that its items were published, and
// not observed, so carrying on from a saved cursor picks up whatever was delayed.
import error
import json { Json, RawJson }
import sha256
import web
import ./district
import ./geo { Bounds, Point, degrees }
import ./logbook { Word }
import ./outline { Outline }
import ./satellite { Detection, Pass, PassId, Service }

// A feed that goes on for longer is left for the next update, so that the report still comes.
const feed_time_limit = 5m

// Passes are read first, so that the detections which they announce have had longer to appear.
pub table Feed | item: Str {
  passes       | "pass"
  detections   | "detection"
}

// An item that can't be used. It's kept as it came, so that it neither blocks its feed nor
// vanishes.
pub data Rejected { service: Service, feed: Feed, text: Text, why: Text }

// What one service sent. After a problem it has the pages that did come, and cursors to match.
pub data Delivery {
  service: Service,
  area: Bounds,
  cursors: Map<Feed, Text>,
  url_hash: UrlHash? = none,
  passes: List<Word> = [],
  restarted_at: Size = 0,  // how many of `passes` had come when their cursor expired, if it did
  detections: List<Detection> = [],
  rejected: List<Rejected> = [],
  from_start: List<Feed> = [],  // those that were read from their start, and so may repeat
  broken_off: List<Feed> = [],  // those that weren't read to their end
  problem: Text? = none,
}

pub spec fn Delivery.is_from(self, service: Service) -> Bool {
  @service == service and every word in @passes { word.id().service == service }
}

// A URL may hold the station's key, so this is all of it that's ever saved.
pub type UrlHash = [u8; 32]

pub type Client { http: web.Client, pub readonly url_hash: UrlHash }

// `as_written` is the setting's own text, since parsing it loses how its scheme was spelled.
pub fn client(url: Url, as_written: Str) -> Client {
  retry = web.Retry { max_attempts: 3, statuses: [429, 500, 502, 503, 504], time_limit: 2m }
  http = web.Client { site: web.site(url), timeout: 30s, retry }
  Client { http, url_hash: sha256.sha256(as_written) }
}

// A feed with no cursor is read from its start.
pub fn fetch(api: Client, service: Service, area: Bounds, cursors: Map<Feed, Text>) -> Delivery {
  claim result.is_from(service)

  var delivery = Delivery { service, area, cursors, url_hash: api.url_hash }
  for feed in Feed.all {
    delivery.read_feed(api.http, feed) catch e {
      why = match e {
        error.Error(failure) => failure.operator_message()
        Endless(endless) => copy endless.message
      }

      delivery.broken_off.push(feed)
      if delivery.problem is none { delivery.problem = "{feed.name}: {why}" }
    }
  }

  delivery
}

table Endless | message: Str {
  repeats     | "its pages go around in a circle"
  too_long    | "it had more pages than there was time for"
}

data Page is Json { items: List<RawJson>, next: Text, more: Bool }

fn Delivery.read_feed(edit self, api: web.Client, feed: Feed) {
  claim if (old self).is_from(old @service) { @is_from(old @service) }

  started = Clock.monotonic()
  bbox = [@area.west, @area.south, @area.east, @area.north]
    .map(units => degrees(units).to_fixed(6))
    .join(",")
  var asked = Set<Text>(), has_restarted = false
  loop {
    after = copy @cursors.get(feed) else ""
    if not asked.add(after) { fail Endless.repeats }
    if Clock.monotonic() - started > feed_time_limit { fail Endless.too_long }
    if after.is_empty() { @from_start.push_unique(feed) }

    page = api.get_json<Page>("/{feed.name}?bbox={bbox}&after={after}") catch e {
      if e.code != "410" or after.is_empty() or has_restarted { fail e }

      // The cursor has expired. Starting again is safe, since repeated items are recognized, and
      // the service may then give out the same cursors afresh.
      @cursors[feed] = ""
      if feed == :passes { @restarted_at = @passes.size }
      asked.clear()
      has_restarted = true
      continue
    }

    now = Clock.now()
    for item in page.items { @add(feed, item, now) }
    @cursors[feed] = page.next
    if not page.more { return }
  }
}

fn Delivery.add(edit self, feed: Feed, item: RawJson, now: Moment) {
  claim if (old self).is_from(old @service) { @is_from(old @service) }

  {
    match feed {
      :passes => @passes.push(:readable(read_pass(item, @service, @area, now)))
      :detections => @detections.push(read_detection(item, @service))
    }
  } catch e {
    why = match e {
      json.Error(failure) => "{failure}"
      Flaw(flaw) => copy flaw.message
    }

    @rejected.push(Rejected { service: @service, feed, text: item.text(), why })
    if feed == :passes and json.try_decode<Dated>(item.text()) is some(dated) {
      @passes.push(:withdrawal(PassId { service: @service, time: dated.time }))
    }
  }
}

// Enough of a pass to tell which one it is.
data Dated is Json { time: Moment }

table Flaw      | message: Str {
  off_the_map   | "there's no such position"
  no_outline    | "an outline has fewer than three corners"
  wraps_around  | "an outline crosses the 180° meridian"
  in_the_future | "it was dated in the future"
}

data SentDetection is Json { time: Moment, lat: F64, lon: F64 }

fn read_detection(item: RawJson, service: Service) -> Detection {
  sent = item.decode<SentDetection>()
  Detection { time: sent.time, service, center: read_point(sent.lat, sent.lon) }
}

// Longitude and then latitude, as in GeoJSON.
type Corner = (F64, F64)

// No field has a default: a pass that says nothing about cloud isn't a clear one.
data SentPass is Json {
  time: Moment,
  hot_cells: Size,
  swath: List<Corner>,
  clouds: List<List<Corner>>,
}

fn read_pass(item: RawJson, service: Service, area: Bounds, now: Moment) -> Pass {
  sent = item.decode<SentPass>()

  // Such a pass would seem to come after heat that really came later.
  if district.is_in_the_future(sent.time, now) { fail Flaw.in_the_future }
  Pass {
    time: sent.time,
    service,
    area,
    swath: read_outline(sent.swath),
    clouds: sent.clouds.map(cloud => read_outline(cloud)),
    hot_cells: sent.hot_cells,
  }
}

fn read_outline(corners: [Corner]) -> Outline {
  points = corners.map(((lon, lat)) => read_point(lat, lon))
  shape = Outline.of(points) else fail Flaw.no_outline
  if shape.wraps_around() { fail Flaw.wraps_around }
  shape
}

fn read_point(lat: F64, lon: F64) -> Point {
  Point.from_degrees(lat, lon) else fail Flaw.off_the_map
}
