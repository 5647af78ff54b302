import ./district { District, Village }
import ./record { Record }
import ./samples {
  clear_pass, cloudy_pass, deliver, heat, hour, moved_district, picture_after, sample_district,
  square,
}
import ./satellite { Detection, Pass }
import ./geo { Bounds }

fn report_at(hours: Int, detections: [Detection], passes: [Pass], all: Bool = false) -> Text {
  morning(picture_after(hours, detections, passes), all)
}

fn fire_names(report: Str) -> List<Text> {
  report.lines().filter_map(line => if line.get(2) == ':' { some(copy line[..2]) } else { none })
}

test "a quiet morning's report says that the area was seen, and that no fire is known" {
  passes = [Pass { ..clear_pass(5), hot_cells: 1 }, clear_pass(6, :coarse)]
  expect report_at(10, [heat(5, -20_000)], passes) == """
    Fires around Río Claro, 2027-02-20 07:00 (America/Santiago)
    In the last 24 hours, 100% of the area was seen clear of cloud.

    No continuing fires are known.

    Set aside so far: industrial heat at Pulp mill (1).

    """
}

test "a morning with no view doesn't read as a quiet one" {
  expect report_at(40, [], [clear_pass(5), cloudy_pass(30)]).contains(" 0% of the area")
  western_half = Pass { ..clear_pass(5), clouds: [square(100_000, 0, 100_000)] }
  expect report_at(10, [], [western_half]).contains(" 50% of the area")
}

test "the report warns of missing passes, missing detections and an old record" {
  text = report_at(10, [heat(5, 0)], [Pass { ..clear_pass(5), hot_cells: 3 }])
  expect text.contains("INCOMPLETE: the 375 m service has sent 1 of the 3 detections")
  expect text.contains("INCOMPLETE: the 1 km service has reported no pass")
  expect text.contains(" 0% of the area")

  var saved = Record.new()
  expect morning(Picture(saved, sample_district(), hour(0)), false).contains("never been read")
  deliver(edit saved, 10, [])
  expect morning(Picture(saved, sample_district(), hour(35)), false)
    .contains("was last asked on 2027-02-20 07:00")
}

test "fires that may be burning come first, and then those nearest a village" {
  detections = [heat(0, 4000), heat(13, 0, 8000), heat(50, 0, -30_000), heat(51, 0, -9000)]
  expect fire_names(report_at(60, detections, [clear_pass(12), clear_pass(36)]))
    == ["F4", "F3", "F2", "F1"]
}

test "only a fire that has ended drops out of the report" {
  (detections, passes) = ([heat(0, 0), heat(40, 9000)], [clear_pass(12), clear_pass(36)])
  expect fire_names(report_at(108, detections, passes)) == ["F2", "F1"]
  expect fire_names(report_at(each(109, 90_000), detections, passes)) == ["F2"]
  expect report_at(109, detections, passes).contains("Not listed: 1 fire that ended")
  expect fire_names(report_at(109, detections, passes, all: true)) == ["F2", "F1"]
}

test "a pass didn't see ground that it wasn't asked about" {
  pass = Pass { ..clear_pass(5), area: Bounds { ..clear_pass(5).area, east: -73_000_000 } }
  expect report_at(10, [], [pass]).contains(" 50% of the area")
}

test "heat that was announced and never came is still a gap after a day of cloud" {
  announced = Pass { ..clear_pass(10), hot_cells: 40 }
  expect report_at(40, [], [announced, cloudy_pass(35)])
    .contains("INCOMPLETE: the 375 m service has sent 0 of the 40 detections")
}

test "heat that's set aside because the station's clock is slow is a gap" {
  expect report_at(10, [heat(13, 0)], [clear_pass(5)]).contains("INCOMPLETE: the 375 m service")
}

// By hour 200.
table Fate | hot: Int | headline: Str {
  burning  | 190      | "BURNING"
  unseen   | 150      | "NOT SEEN CLEARLY"
  quiet    | 141      | "QUIET"
  ended    | 110      | "ENDED"
  long_out | 0        | "ENDED"
}

// Which side of the narrower area's northern edge the fire's two cells are on.
table Side | north: Int {
  inside   | 9000
  astride  | 11_000
  outside  | 11_200
}

data Case { fate: Fate, side: Side }

fn Case.is_dropped(self) -> Bool { @side == :outside and @fate is :unseen | :quiet }

test "after the area is narrowed, each fire is listed, named or counted, and only one of those" (
  cases: List<Case>,
  all: Bool,
) {
  // Each fire comes in an update of its own, so that it's numbered by its position.
  var saved = Record.new()
  fires = cases.first_items(12)
  for at, case in fires {
    cells = [0, 400].map(more => heat(case.fate.hot, 3000 * at, case.side.north + more))
    deliver(edit saved, 200, cells, [12, 36, 120, 145].map(hours => clear_pass(hours)))
  }

  text = morning(Picture(saved, moved_district(north: -36.9), hour(200)), all)
  var named = List<Text>(), counted = 0
  for at, case in fires {
    name = "F{at + 1}"
    headline = if case.is_dropped() { "NO LONGER WATCHED" } else { case.fate.headline }
    if all or not (case.is_dropped() or case.fate == :long_out) {
      expect text.contains("\n{name}: {headline}")
    } else {
      expect not text.contains("\n{name}: ")
      if case.is_dropped() { named.push(name) } else { counted += 1 }
    }
  }

  (before_dropped, after) = text.cut_text(": NO LONGER WATCHED")
  expect not (after else "").contains(": ENDED")
  expect if named.is_empty() {
    not text.contains("No longer watched")
  } else {
    text.contains("\n\nNo longer watched: {named.join(", ")}.\n")
  }

  expect text.contains(if counted == 0 { "" } else { "\nNot listed: {counted} fire" })
  expect text.contains("Not listed") == (counted > 0)
  expect before_dropped.contains("No continuing fires are known.")
    == fires.all(case => case.is_dropped() or case.fate is :ended | :long_out)
}

// Where a village is, north-south or east-west, in degrees from the middle of the area.
table Where  | degrees: F64 | is_inside: Bool {
  middle     | 0.0          | true
  low_edge   | -0.5         | true
  high_edge  | 0.5          | true
  just_below | -0.500001    | false
  just_above | 0.500001     | false
  far_off    | 74.0         | false
}

test "just the villages outside the area are warned of, in order" (places: List<(Where, Where)>) {
  var villages = List<Village>(), warnings = ""
  for at, (north, east) in places {
    name = "Village {places.size - at}"
    villages.push(Village { name, lat: -37.0 + north.degrees, lon: -73.0 + east.degrees })
    if not (north.is_inside and east.is_inside) {
      warnings.add(
        "Careful: {name} is outside the watched area, so no fire beside it can be seen.\n"
      )
    }
  }

  seen = Picture(Record.new(), District { ..sample_district(), villages }, hour(0))
  names = villages.map(village => copy village.name).join(", ")
  unseen = if villages.is_empty() { "" } else { "NOT SEEN: {names}.\n" }
  expect morning(seen, each(true, false))
    .contains("seen clear of cloud.\n{warnings}{unseen}\nNo continuing")
}

fn villages_under(fire: Detection, watch_km: F64, all: Bool) -> List<Str> {
  text = morning(picture_after(1, [fire], [], District { ..sample_district(), watch_km }), all)
  names: [Str] = ["Alto", "Bajo"]
  names.filter(name => text.contains(" {name}: "))
}

test "the plain report lists a fire's nearest village, and those within watch_km" {
  // Alto is 10,062 m from the first cell, and 10,112 m from the second.
  expect villages_under(heat(0, 0, -250), 10.0, all: false) == ["Alto", "Bajo"]
  expect villages_under(heat(0, 0, -300), 10.0, all: false) == ["Bajo"]
  expect villages_under(heat(0, 0, 40_000), 10.0, all: false) == ["Alto"]
  expect villages_under(heat(0, 0, 0), 3.0, all: false) == ["Bajo"]
  expect villages_under(heat(0, 0, 40_000), 3.0, all: true) == ["Alto", "Bajo"]
}

test "the opening lines end with the villages at each level but CLEAR" {
  expect report_at(10, [heat(5, 4000)], []).contains("cloud.\nALERT: Bajo.\nNOT SEEN: Alto.\n\nF1")
  expect report_at(10, [heat(5, 0)], []).contains("cloud.\nWATCH: Bajo, Alto.\n\nF1")
  expect report_at(10, [heat(5, 0, 8000)], [], all: true)
    .contains("cloud.\nALERT: Alto.\nWATCH: Bajo.\n\nF1")
  expect report_at(10, [heat(5, 4000)], [clear_pass(1)]).contains("cloud.\nALERT: Bajo.\n\nF1")
}
