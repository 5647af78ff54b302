// What the scenes share. A scene runs the real main against two fake services, on a simulated
// network, disk and clock. Each begins on 2027-03-01 at 09:00 UTC, and its times are in hours from
// then, so -3 is 3 hours before. Places are in meters east and north of the village of Alto.
import server/scenarios { FakeResponse, PeerRequest, Peers, peer_address, run_command, write_file }
import /src/district { Site, Village }
import /src/geo { Bounds, degrees }
import /src/main
import /src/samples { hour, place }

with scenarios

// Each service's feeds, as JSON. A cursor is a position.
pub shared type Services {
  items: Map<(Text, Text), List<Text>> = Map(),
  // A status to answer with in place of the page of passes at this cursor.
  refusals: Map<Int, u16> = Map(),
  broken_feeds: List<Text> = [],
  // How many more calls for the 375 m detections are answered with 503.
  busy_calls: Int = 0,
  page_size: Int = 2,
}

pub Services is Peers {
  fn respond(edit self, request: PeerRequest) -> FakeResponse {
    ["GET", .., feed] = request.route else return FakeResponse { status: 404 }

    // One host has a provider for each path and region.
    path = request.route[1..request.route.size - 1].join("")
    provider = "{request.peer}{path}{request.query.get("region") else ""}"
    items = @items.get_or_insert((provider, copy feed), [])
    start = request.query.get("after")?.to_int() else 0
    if feed == "passes" and @refusals.get(start) is some(status) { return FakeResponse { status } }
    if @broken_feeds.has(feed) { return FakeResponse { status: 500 } }
    if provider == "fine" and feed == "detections" and @busy_calls > 0 {
      @busy_calls -= 1
      return FakeResponse { status: 503 }
    }

    end = min(start + @page_size, items.size)
    page = items[start..end].join(",")
    FakeResponse {
      body: "\{\"items\": [{page}], \"next\": \"{end}\", \"more\": {end < items.size}}",
    }
  }
}

pub fn Services.new() -> Services { Services {} }

pub fn Services.publish(edit self, provider: Str, feed: Str, item: Str) {
  @items.get_or_insert((copy provider, copy feed), []).push(item)
}

pub fn Services.refuse(edit self, take pages: List<(Int, u16)>) { @refusals = Map.of_pairs(pages) }

pub fn Services.break_feeds(edit self, take feeds: List<Text>) { @broken_feeds = feeds }

pub fn Services.set_busy_calls(edit self, count: Int) { @busy_calls = count }

pub fn Services.set_page_size(edit self, size: Int) { @page_size = size }

// For listing everything afresh, when the area has changed.
pub fn Services.clear(edit self) { @items.clear() }

with Peers = Services.new()

pub fn with_services(scene: fn()) {
  variables: [Str] = ["FINE_URL={peer_address("fine")}", "COARSE_URL={peer_address("coarse")}"]
  scenarios.run(main.main, autostart: false, settings: variables, () => {
    write_district()
    scene()
  })
}

// Replaces the whole file, so whatever isn't given goes back to how each scene begins. The services
// keep their items. `more` has any other fields, each with a comma after it.
pub fn write_district(
  villages: [Village] = [Village { name: "Alto", lat: -37.0, lon: -73.0 }],
  sites: [Site] = [],
  west: F64 = -73.5,
  east: F64 = -72.5,
  north: F64 = -36.5,
  more: Str = "",
) {
  listed = villages.map(each => "\{{place_fields(each.name, each.lat, each.lon)}}")
  industrial = sites.map(each => {
    "\{{place_fields(each.name, each.lat, each.lon)}, \"radius_m\": {each.radius_m}}"
  })

  write_file(
    "district.json",
    """
      \{
        "name": "Río Claro", {more}
        "area": \{"south": -37.5, "west": {west}, "north": {north}, "east": {east}},
        "villages": [{listed.join(", ")}],
        "industrial_sites": [{industrial.join(", ")}]
      }
      """,
  )
}

fn place_fields(name: Str, lat: F64, lon: F64) -> Text {
  "\"name\": \"{name}\", \"lat\": {lat}, \"lon\": {lon}"
}

// A scene begins at hour 225 of the samples.
pub fn time_at(hours: Int) -> Moment { hour(225 + hours) }

// As it's printed. Santiago is 3 hours behind UTC.
pub fn local(hours: Int) -> Text { "{time_at(hours - 3)}"[..16].replace("T", " ") }

pub const everywhere = "[[-75, -39], [-71, -39], [-71, -35], [-75, -35]]"

pub fn cloud_between(southwest: (Int, Int), northeast: (Int, Int)) -> Text {
  box = Bounds.enclosing([place(southwest.0, southwest.1), place(northeast.0, northeast.1)])
  "[{box.corners()[..].map(corner => "[{degrees(corner.lon)}, {degrees(corner.lat)}]").join(", ")}]"
}

pub fn publish_pass(hours: Int, hot_cells: Int = 0, clouds: Str = "", provider: Str = "fine") {
  view = "\"swath\": {everywhere}, \"clouds\": [{clouds}]"
  Peers.publish(
    provider,
    "passes",
    "\{\"time\": \"{time_at(hours)}\", \"hot_cells\": {hot_cells}, {view}}",
  )
}

// Its cloud has only one corner.
pub fn publish_unreadable_pass(hours: Int) { publish_pass(hours, clouds: "[[-73, -37]]") }

pub fn publish_heat(hours: Int, spots: [(Int, Int)], provider: Str = "fine") {
  for (east, north) in spots {
    center = place(east, north)
    position = "\"lat\": {degrees(center.lat)}, \"lon\": {degrees(center.lon)}"
    Peers.publish(provider, "detections", "\{\"time\": \"{time_at(hours)}\", {position}}")
  }
}

// Publishes a pass with all of its heat.
pub fn publish_whole(hours: Int, spots: [(Int, Int)] = [], clouds: Str = "") {
  publish_pass(hours, spots.size, clouds)
  publish_heat(hours, spots)
}

// F1 is hot at -60, and has clear passes at -40 and -10.
pub fn end_a_fire() {
  publish_heat(-60, [(0, 0)])
  for hours in [-40, -10] { publish_pass(hours) }
  expect output("update").contains("F1: ENDED")
}

pub fn output(arguments: Str) -> Text {
  result = run_command(arguments)
  expect result.exit_code == 0 and result.stderr == ""
  result.stdout
}

pub fn expect_fire(name: Str, headline: Str, detections: Int = 1) {
  shown = output("show {name}")
  expect shown.starts_with(headline) and shown.contains(" {detections} detection")
}

// What `villages` prints after the opening lines, which have to be the report's.
pub fn blocks() -> Text {
  (opening, some(rest)) = output("villages").cut_text("\n\n") else panic("it has a blank line")
  expect output("report").starts_with("{opening}\n\n")
  rest
}

pub fn blocks_after_update() -> Text {
  _ = output("update")
  blocks()
}
