// Runs the slow model's made-up stories through whole updates, and compares the two.
import random
import ./district { District }
import ./evidence { Status }
import ./feeds { Delivery }
import ./geo { Bounds }
import ./logbook { Word }
import ./model { Block, Fault, FireLine, Flight, Item, Model, Plot, Spot }
import ./picture { Picture }
import ./radio_name
import ./record { Record }
import ./samples {
  cloudy_pass, heat, hour, sample_district, site_at, square, village_at, watched_area,
}
import ./satellite { Detection, Pass, Service }
import ./threat { Level, Threat }

fn as_detection(spot: Spot) -> Detection { heat(spot.hours, spot.east, spot.north, spot.service) }

fn as_pass(flight: Flight, area: Bounds) -> Pass {
  Pass {
    time: hour(flight.hours),
    service: flight.service,
    area,
    swath: square(flight.swath.east, flight.swath.north, flight.swath.half_side),
    clouds: flight.clouds.map(cloud => square(cloud.east, cloud.north, cloud.half_side)),
    hot_cells: flight.hot_cells,
  }
}

fn as_deliveries(items: [Item], area: Bounds) -> List<Delivery> {
  var sent = Service.all.map(service => Delivery { service, area, cursors: Map() })
  for item in items {
    match item {
      :heat(spot) => sent[Int(spot.service)].detections.push(as_detection(spot))
      :pass(flight) => sent[Int(flight.service)].passes.push(:readable(as_pass(flight, area)))
      :unreadable(flight) => {
        sent[Int(flight.service)].passes.push(:withdrawal(as_pass(flight, area).id()))
      }
    }
  }

  sent
}

const last_hour = 144

fn status_in(expected: Model, fire: [Spot]) -> Status {
  if expected.end_of(fire) is some(end) { return :ended(hour(end)) }
  if fire.any(cell => cell.hours >= last_hour - 24) { return :burning }
  if expected.is_quiet(fire) { :quiet } else { :unseen }
}

fn district_with(mill: Bool) -> District {
  site = site_at("Mill", 0, 0, model.mill_radius)
  District {
    ..sample_district(),
    villages: model.villages.map(each => village_at("{each.east}", each.east, each.north)),
    industrial_sites: if mill { [site] } else { [] },
    alert_km: F64(model.alert_meters) / 1000.0,
    watch_km: F64(model.watch_meters) / 1000.0,
  }
}

// In the order of the model's villages.
fn threats_in(seen: Picture) -> List<Threat> {
  threat.by_urgency(seen).sorted_by(each => {
    seen.station.villages.find_where(village => village.name == each.name) else -1
  })
}

fn as_hours(time: Moment) -> Int { (time - hour(0)).seconds() / 3600 }

fn as_block(found: Threat) -> Block {
  lines = found.fires.map(fire => FireLine {
    ground: fire.ground,
    live: fire.live.map(cell => (cell.meters, as_hours(cell.detection.time))),
    gained: fire.gained,
  })

  last_full_view = found.last_full_view.map(time => as_hours(time))
  Block { level: found.level.label, fires: Set.of(lines), last_full_view }
}

// Names the fire that has this heat, if any, and checks that each name so far leads to its own.
fn name_a_fire(edit saved: Record, edit named: List<Detection>, fire: [Spot]?) {
  if fire is some([spot, ..]) {
    number = saved.book.fire_of(as_detection(spot)) else panic("the model has it in a fire")
    saved.give_name(number, radio_name.parse("Name {named.size}"))
    named.push(as_detection(spot))
  }

  for at, detection in named {
    expect saved.book.number_named("name {at}") is some(number)
      and saved.book.fire_of(detection) == saved.book.leads_to[number]
  }
}

fn check_story(seed: Int, plot: Plot) {
  var saved = Record.new(), expected = Model {}, named = List<Detection>()
  for at, items in model.story(seed, plot) {
    has_mill = plot == :mill and at > seed.floor_mod(2)
    station = district_with(has_mill)

    // The area that's asked about keeps changing, far from the heat, which should change nothing.
    area = Bounds { ..watched_area(), east: -72_500_000 + at % 3 }
    saved.take_in(as_deliveries(items, area), station, hour(last_hour))
    expected.update(items, has_mill)

    // The model knows nothing of names, so they can't change a fire or a level.
    if seed % 3 == 0 { name_a_fire(edit saved, edit named, expected.fires.last()) }

    seen = Picture(saved, station, hour(last_hour))
    expect threats_in(seen).map(as_block)
      == model.villages.map(village => expected.block_of(village, last_hour))

    fires = seen.fires
    expect fires.size == expected.fires.size
    for spots in expected.fires {
      cells = Set.of(spots.map(as_detection))
      expect fires.first_where(fire => Set.of(fire.cells) == cells)?.status
        == status_in(expected, spots)
    }
  }
}

test "after each update, the fires, their states and the villages' levels match a slow model's" {
  check_story(each(0..2000), each(Plot.all))
}

test "in a story from any seed, the fires, states and levels match the slow model's" (
  seed: Int,
  plot: Plot,
) {
  check_story(seed, plot)
}

test "the model's stories have each kind of pass that says nothing, and fires that reopen" {
  var deciding = Set<Fault>(), reopened = 0
  for seed in 0..20 {
    var expected = Model {}
    for items in model.story(seed, :plain) {
      ended = expected.fires.filter(fire => expected.end_of(fire) is not none)
      expected.update(items, has_mill: false)
      for fire in expected.fires {
        if expected.end_of(fire) is none { reopened += ended.count(each => fire.has(each[0])) }
        for flight in expected.flights_after(fire) {
          if expected.faults(flight, fire) is [only] { deciding.add(only) }
        }
      }
    }
  }

  expect deciding == Set.of(Fault.all) and reopened > 0
}

test "the model's stories have each level, an alert by gain alone, and ground that isn't live" {
  var blocks = List<Block>()
  for seed in 0..50 {
    var expected = Model {}
    for items in model.story(seed, :plain) {
      expected.update(items, has_mill: false)
      blocks.append(model.villages.map(village => expected.block_of(village, last_hour)))
    }
  }

  expect Level.all.all(level => blocks.any(block => block.level == level.label))
  expect blocks.any(block => {
    block.level == "ALERT" and block.fires.all(fire => fire.ground > model.alert_meters)
  })

  expect blocks.any(block => block.fires.any(fire => fire.live?.0 != fire.ground))
}

// News that can only hide something: a pass comes again with more cloud, unreadably or with a
// detection to follow, or a new one is all cloud.
fn bad_news(edit rng: random.Rng, known: [Pass]) -> Word {
  pass = rng.choice(known) else return :readable(cloudy_pass(last_hour))
  cloud = square(rng.below(8000) - 4000, rng.below(5000) - 2500, 100 + rng.below(1500))
  match rng.below(4) {
    0 => :readable(Pass { ..pass, clouds: pass.clouds + [cloud] })
    1 => :readable(Pass { ..pass, hot_cells: pass.hot_cells + 1 })
    2 => :withdrawal(pass.id())
    else => :readable(cloudy_pass(last_hour - rng.below(30)))
  }
}

fn check_bad_news(seed: Int, plot: Plot) {
  (station, area) = (district_with(plot == :mill), watched_area())
  var saved = Record.new(), now = hour(last_hour), rng = random.new(seed)
  for items in model.story(seed, plot) { saved.take_in(as_deliveries(items, area), station, now) }
  for _ in 0..6 {
    before = threats_in(Picture(saved, station, now))
    mergers = saved.book.mergers.size
    word = bad_news(edit rng, saved.passes.standing.values())
    now += 1h * rng.below(8)
    sent = Delivery { service: word.id().service, area, cursors: Map(), passes: [word] }
    saved.take_in([sent], station, now)
    if saved.book.mergers.size > mergers { continue }
    for at, after in threats_in(Picture(saved, station, now)) {
      expect Int(after.level) <= Int(before[at].level)
    }
  }
}

test "cloud, missing news and time never lower a village's level, unless fires merge" {
  check_bad_news(each(0..500), each(Plot.all))
}

test "in a story from any seed, cloud, missing news and time never lower a level" (
  seed: Int,
  plot: Plot,
) {
  check_bad_news(seed, plot)
}
