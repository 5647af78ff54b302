// Builds test data on a map whose origin is in the Biobío region, with distances in meters east and
// north of it. Times are in hours from 2027-02-20 00:00 UTC.
import json
import ./district { Area, District, Site, Village }
import ./evidence { History }
import ./feeds { Delivery }
import ./geo { Bounds, Point, degrees }
import ./hot_spots { HotSpots }
import ./logbook { Word }
import ./outline { Outline }
import ./picture { Picture }
import ./record { Record }
import ./satellite { Detection, Pass, Service, Survey }

pub fn hour(hours: Int) -> Moment { Moment.from_seconds(1_803_081_600) + 1h * hours }

pub fn place(east: Int, north: Int) -> Point {
  Point { lat: -37_000_000 + north * 8993 / 1000, lon: -73_000_000 + east * 11_261 / 1000 }
}

pub fn watched_area() -> Bounds {
  Bounds { south: -37_500_000, west: -73_500_000, north: -36_500_000, east: -72_500_000 }
}

pub fn square(east: Int, north: Int, half_side: Int) -> Outline {
  Outline.of(Bounds.around(place(east, north), half_side).corners()) else panic("it has 4 corners")
}

pub fn heat(hours: Int, east: Int, north: Int = 0, service: Service = :fine) -> Detection {
  Detection { time: hour(hours), service, center: place(east, north) }
}

// A pass that saw the whole area, and no heat.
pub fn clear_pass(hours: Int, service: Service = :fine) -> Pass {
  swath = square(0, 0, 200_000)
  Pass { time: hour(hours), service, area: watched_area(), swath, clouds: [], hot_cells: 0 }
}

pub fn cloudy_pass(hours: Int) -> Pass {
  Pass { ..clear_pass(hours), clouds: [square(0, 0, 100_000)] }
}

pub fn complete(passes: [Pass]) -> List<Survey> {
  passes.map(pass => Survey { pass, received: pass.hot_cells })
}

pub fn history_of(passes: [Pass], spots: [Detection] = []) -> History {
  History { surveys: complete(passes), spots: HotSpots.of(spots) }
}

pub fn village_at(name: Str, east: Int, north: Int) -> Village {
  point = place(east, north)
  Village { name, lat: degrees(point.lat), lon: degrees(point.lon) }
}

pub fn site_at(name: Str, east: Int, north: Int, radius: Int = 300) -> Site {
  point = place(east, north)
  Site { name, lat: degrees(point.lat), lon: degrees(point.lon), radius_m: F64(radius) }
}

// The mill is 20 km west of the origin. Alto is 10 km north of it, and Bajo 5 km east.
pub const district_file = """
  \{
    "name": "Río Claro",
    "area": \{"south": -37.5, "west": -73.5, "north": -36.5, "east": -72.5},
    "villages": [
      \{"name": "Alto", "lat": -36.91007, "lon": -73},
      \{"name": "Bajo", "lat": -37, "lon": -72.943695}
    ],
    "industrial_sites": [\{"name": "Pulp mill", "lat": -37, "lon": -73.22522, "radius_m": 300}]
  }
  """

pub fn sample_district() -> District {
  json.decode_strict<District>(district_file) catch e { panic("the sample is valid: {e}") }
}

// The sample district, with any of these edges moved.
pub fn moved_district(west: F64 = -73.5, east: F64 = -72.5, north: F64 = -36.5) -> District {
  District { ..sample_district(), area: Area { ..sample_district().area, west, east, north } }
}

// Runs an update in which both services answer, and send these between them.
pub fn deliver(edit saved: Record, hours: Int, detections: [Detection], passes: [Pass] = []) {
  deliveries = Service.all.map(service => Delivery {
    service,
    area: watched_area(),
    cursors: Map(),
    passes: passes.filter(pass => pass.service == service).map(pass => Word.readable(pass)),
    detections: detections.filter(detection => detection.service == service),
  })

  saved.take_in(deliveries, sample_district(), hour(hours))
}

// The picture just after a first update. That always runs in the sample district, so another
// `station` is a change to the file since.
pub fn picture_after(
  hours: Int,
  detections: [Detection],
  passes: [Pass] = [],
  station: District = sample_district(),
) -> Picture {
  var saved = Record.new()
  deliver(edit saved, hours, detections, passes)
  Picture(saved, station, hour(hours))
}

// A record that the program's first version saved, with heat at hour 165 and clear passes at hours
// 185 and 215. The area was widened and put back, and the last pass then came again as all cloud.
// It also has one unusable item, and was last updated at hour 222.
pub const first_version_record: [u8] = embed "golden/first.record"

// A record that the second version saved. F1 was hot at the origin at hour 25, and was ended by
// passes at hours 35 and 65. F2 was hot there at hour 195.
pub const second_version_record: [u8] = embed "golden/second.record"

// A record that the third version saved, the last before radio names. F1 was hot at the origin at
// hour 25, and its ending is in doubt. F2 was hot there at hour 195, and F3 has merged into it.
pub const third_version_record: [u8] = embed "golden/third.record"

// A record that the fourth version saved, the last that didn't note where it was read from. F1,
// Santa Ana, was hot 2 km east at hour 221, and F2, Lomas, 4.4 km east at hour 222. Heat between
// them at hour 224 merged them. The 375 m cursors are both at 3.
pub const fourth_version_record: [u8] = embed "golden/fourth.record"

// A record in the fifth layout, which is today's. F1, Santa Ana, was hot at the origin at hour 165,
// and had clear passes at hours 185, 215, 217 and 218, in two areas. A feed then broke off after
// correcting the last three: to cloud, unreadably and to more heat. So its ending is in doubt.
pub const fifth_version_record: [u8] = embed "golden/fifth.record"
