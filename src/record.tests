import ./district { Site }
import ./evidence { Status }
import ./model { Fault, Flight, Item, Model, Plot, Spot }
import ./picture { Picture }
import ./samples {
  clear_pass, cloudy_pass, deliver, heat, hour, sample_district, square, watched_area,
}
import ./satellite { Detection }

test "a record reads back as it was saved" {
  var saved = Record.new()
  deliver(edit saved, 1, [heat(0, 0), heat(0, 2600), heat(0, -20_000)], [cloudy_pass(1)])
  deliver(edit saved, 2, [heat(2, 1300)])
  expect bytes.try_decode<Record>(bytes.encode(saved)) == saved
}

test "a pass that's corrected to cloudy takes back the ending that it gave" {
  var saved = Record.new()
  deliver(edit saved, 50, [heat(0, 0), heat(48, 0)], [clear_pass(12), clear_pass(36)])
  expect saved.book.leads_to == [0, 1]
  deliver(edit saved, 51, [], [cloudy_pass(36)])
  expect saved.book.leads_to == [0, 0] and saved.passes.standing.size == 2
}

test "a cursor is only used for its own service and area" {
  var saved = Record.new()
  cursors: Map<Feed, Text> = Map.of_pairs([(Feed.passes, "p7")])
  area = watched_area()
  saved.take_in([Delivery { service: :fine, area, cursors }], sample_district(), hour(0))
  expect saved.cursors(:fine, area) == cursors
  expect saved.cursors(:coarse, area).is_empty()
  expect saved.cursors(:fine, Bounds { ..area, north: 0 }).is_empty()
}

fn as_detection(spot: Spot) -> Detection { heat(spot.hours, spot.east, spot.north, spot.service) }

fn as_pass(flight: Flight, area: Bounds) -> Pass {
  Pass {
    time: hour(flight.hours),
    service: flight.service,
    area,
    swath: square(flight.swath.east, flight.swath.north, flight.swath.half_side),
    clouds: flight.clouds.map(cloud => square(cloud.east, cloud.north, cloud.half_side)),
    hot_cells: flight.hot_cells,
  }
}

fn as_deliveries(items: [Item], area: Bounds) -> List<Delivery> {
  var sent = Service.all.map(service => Delivery { service, area, cursors: Map() })
  for item in items {
    match item {
      :heat(spot) => sent[Int(spot.service)].detections.push(as_detection(spot))
      :pass(flight) => sent[Int(flight.service)].passes.push(:readable(as_pass(flight, area)))
      :unreadable(flight) => {
        sent[Int(flight.service)].passes.push(:unreadable(as_pass(flight, area).id()))
      }
    }
  }

  sent
}

const last_hour = 144

fn status_in(expected: Model, fire: [Spot]) -> Status {
  if expected.end_of(fire) is some(end) { return :ended(hour(end)) }
  if fire.any(cell => cell.hours >= last_hour - 24) { return :burning }
  if expected.is_quiet(fire) { :quiet } else { :unseen }
}

fn district_with(mill: Bool) -> District {
  site = Site { name: "Mill", lat: -37.0, lon: -73.0, radius_m: F64(model.mill_radius) }
  District { ..sample_district(), industrial_sites: if mill { [site] } else { [] } }
}

fn check_story(seed: Int, plot: Plot) {
  var saved = Record.new(), expected = Model {}
  for at, items in model.story(seed, plot) {
    has_mill = plot == :mill and at > seed.floor_mod(2)
    station = district_with(has_mill)

    // The area that's asked about keeps changing, far from the heat, which should change nothing.
    area = Bounds { ..watched_area(), east: -72_500_000 + at % 3 }
    saved.take_in(as_deliveries(items, area), station, hour(last_hour))
    expected.update(items, has_mill)

    fires = Picture(saved, station, hour(last_hour)).fires
    expect fires.size == expected.fires.size
    for spots in expected.fires {
      cells = Set.of(spots.map(as_detection))
      expect fires.first_where(fire => Set.of(fire.cells) == cells)?.status
        == status_in(expected, spots)
    }
  }
}

test "after each update, the fires and their states match a slow model's" {
  check_story(each(0..2000), each(Plot.all))
}

test "so do those of any other story" (seed: Int, plot: Plot) { check_story(seed, plot) }

test "the model's stories have each kind of pass that says nothing, and fires that reopen" {
  var deciding = Set<Fault>(), reopened = 0
  for seed in 0..20 {
    var expected = Model {}
    for items in model.story(seed, :plain) {
      ended = expected.fires.filter(fire => expected.end_of(fire) is not none)
      expected.update(items, has_mill: false)
      for fire in expected.fires {
        if expected.end_of(fire) is none { reopened += ended.count(each => fire.has(each[0])) }
        for flight in expected.flights_after(fire) {
          if expected.faults(flight, fire) is [only] { deciding.add(only) }
        }
      }
    }
  }

  expect deciding == Set.of(Fault.all) and reopened > 0
}

test "a pass that saw a fire burning doesn't end it when the clock has been set back" {
  var saved = Record.new()
  deliver(edit saved, 50, [heat(0, 0)], [clear_pass(12), Pass { ..clear_pass(48), hot_cells: 1 }])
  deliver(edit saved, 40, [heat(48, 0)])
  expect Picture(saved, sample_district(), hour(51)).fires[0].status == :burning
}
