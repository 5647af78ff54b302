// The station's own file: the area that it watches, its villages, and its known industrial heat.
import json { Json }
import tzdata
import zone
import ./geo { Bounds, Point }
import ./ledger { Reason }
import ./satellite { Detection }

type Lat = F64 where -90.0 <= it <= 90.0, "must be from -90 to 90"
type Lon = F64 where -180.0 <= it <= 180.0, "must be from -180 to 180"
type Meters = F64 where it >= 0.0, "can't be negative"
type Name = Text where not it.is_blank(), "can't be blank"
type ZoneName = Text where tzdata.tzif(it) is not none, "must be a zone such as America/Santiago"

pub data District is Json {
  name: Name,
  time_zone: ZoneName = "America/Santiago",
  area: Area,
  villages: List<Village>,
  industrial_sites: List<Site> = [],
  alert_km: F64 = 3.0,
  watch_km: F64 = 10.0,
} where 0.0 < alert_km <= watch_km <= 100.0, "needs 0 < alert_km <= watch_km <= 100"

pub data Area { south: Lat, west: Lon, north: Lat, east: Lon }
  where south < north and west < east, "south has to be less than north, and west less than east"

pub data Village { name: Name, lat: Lat, lon: Lon }
pub data Site { name: Name, lat: Lat, lon: Lon, radius_m: Meters }

fn point(lat: Lat, lon: Lon) -> Point {
  Point.from_degrees(lat, lon) else panic("a Lat and a Lon are on the map")
}

pub fn Village.location(self) -> Point { point(@lat, @lon) }

// How far the edge of the site is from `patch`. This is 0 or less if they touch.
pub fn Site.meters_from(self, patch: Bounds) -> F64 {
  patch.meters_from(point(@lat, @lon)) - @radius_m
}

pub fn District.bounds(self) -> Bounds {
  Bounds.enclosing([point(@area.south, @area.west), point(@area.north, @area.east)])
}

pub fn District.alert_meters(self) -> Int { whole_meters(@alert_km) }
pub fn District.watch_meters(self) -> Int { whole_meters(@watch_km) }

// The ground up to alert_km north, south, east and west of the village.
pub fn District.square_of(self, village: Village) -> Bounds {
  Bounds.around(village.location(), @alert_meters())
}

// Rounds down. `floor` alone would lose a meter from 32.3 km, as that product falls just short.
fn whole_meters(km: F64) -> Int {
  nearest = (km * 1000.0).round().to_int() else panic("a district's distances are up to 100 km")
  if F64(nearest) / 1000.0 <= km { nearest } else { nearest - 1 }
}

pub fn District.clock(self) -> zone.Zone {
  tzdata.load(@time_zone) else panic("a ZoneName names a zone")
}

// Allows an hour for a station clock that's slow.
pub fn is_in_the_future(time: Moment, now: Moment) -> Bool { time - now > 1h }

pub fn District.reason_to_set_aside(self, detection: Detection, now: Moment) -> Reason? {
  if not @bounds().has(detection.center) { return :outside_area }
  if is_in_the_future(detection.time, now) { return :in_the_future }
  site = try @site_at(detection)
  :industrial(site.name)
}

// The heat could be anywhere in the cell, so a site anywhere in it explains it.
pub fn District.site_at(self, detection: Detection) -> read Site? {
  cell = detection.cell()
  @industrial_sites.first_where(each => each.meters_from(cell) <= 0.0)
}
