// A slow model of which heat is one fire, when a fire has ended, and which villages are threatened,
// written from README.md. It has a flat map of its own, in meters, and calls none of the program's
// geometry or rules. model_comparison.tests checks the program against it.
import random
import ./satellite { Service }

pub data Spot { hours: Int, service: Service, east: Int, north: Int }

// A square.
pub data Patch { east: Int, north: Int, half_side: Int }

pub data Flight { hours: Int, service: Service, swath: Patch, clouds: List<Patch>, hot_cells: Size }
pub type Item = heat(Spot) | pass(Flight) | unreadable(Flight)

// An update found the fire that has `cell` ended. `flights` are all that had been clear for it.
pub data Ending { cell: Spot, as_of: Int, flights: List<Flight> }

pub data Model {
  fires: List<List<Spot>> = [],
  aside: List<Spot> = [],
  flights: List<Flight> = [],
  endings: List<Ending> = [],
}

// The mill is at the origin. No cell's edge is within 50 m of its own.
pub const mill_radius = 880

// Once the mill is listed, it stays listed.
pub fn Model.update(edit self, items: [Item], has_mill: Bool) {
  for item in items {
    match item {
      :heat(spot) => if not @all_heat().has(spot) {
        if has_mill and spot.is_at_the_mill() { @aside.push(spot) } else { @fires.push([spot]) }
      }
      :pass(flight) | :unreadable(flight) => {
        @flights.retain(each => (each.hours, each.service) != (flight.hours, flight.service))
        if item is :pass(_) { @flights.push(flight) }
      }
    }
  }

  while @two_that_meet() is some((first, second)) {
    absorbed = @fires.remove(second)
    @fires[first].append(absorbed)
  }

  @endings = @fires.filter_map(fire => @ending_of(fire))
}

fn Model.ending_of(self, fire: [Spot]) -> Ending? {
  own = @endings.filter(ending => fire.has(ending.cell))
  doubted = own.flat_map(ending => @in_doubt(ending, fire))
  clear = @clear_flights(fire)
  end = try @end_by(doubted + clear, fire)
  found = [@end_of(fire), own.map(ending => ending.as_of).min()].filter_map(each => copy each)
  as_of = if doubted.is_empty() { end } else { try found.min() }
  Ending { cell: fire[0], as_of, flights: doubted + clear }
}

// Those of the ending's passes that would still be clear for the fire, but for missing news.
fn Model.in_doubt(self, ending: Ending, fire: [Spot]) -> List<Flight> {
  ending.flights.filter(was => {
    latest = @flights.first_where(each => (each.hours, each.service) == (was.hours, was.service))
    fire.all(cell => cell.hours < was.hours) and match latest {
      some(flight) => @faults(flight, fire) == [Fault.missing_heat]
      none => not @faults(was, fire).has(:coarse)
    }
  })
}

// The fire takes no heat from after this time.
fn Model.closed_at(self, fire: [Spot]) -> Int? {
  var ends = @endings.filter(ending => fire.has(ending.cell)).filter_map(ending => {
    end = try @end_by(@in_doubt(ending, fire) + @clear_flights(fire), fire)
    some(max(end, ending.as_of))
  })

  if @end_of(fire) is some(end) { ends.push(end) }
  ends.min()
}

fn Model.all_heat(self) -> List<Spot> { @fires.flat_map(fire => copy fire) + @aside }

fn Spot.is_at_the_mill(self) -> Bool {
  east = max(@east.abs() - @ground().half_side, 0)
  north = max(@north.abs() - @ground().half_side, 0)
  east * east + north * north <= mill_radius * mill_radius
}

// Returns the two that met first.
fn Model.two_that_meet(self) -> (Int, Int)? {
  var meetings = List<(Int, Int, Int)>()
  for first, a in @fires {
    end = @closed_at(a)
    for second, b in @fires {
      if first == second { continue }
      for spot in taken_in(a, end, b) {
        meetings.push((spot.hours, min(first, second), max(first, second)))
      }
    }
  }

  (_, first, second) = try meetings.min()
  (first, second)
}

// The `heat` that was next to where the fire had been by then, and no later than its end.
fn taken_in(fire: [Spot], end: Int?, heat: [Spot]) -> List<Spot> {
  heat.filter(spot => {
    spot.hours <= (end else spot.hours)
      and fire.any(cell => cell.hours <= spot.hours and gap(cell.ground(), spot.ground()) <= 1000)
  })
}

pub fn Model.end_of(self, fire: [Spot]) -> Int? { @end_by(@clear_flights(fire), fire) }

fn Model.end_by(self, flights: [Flight], fire: [Spot]) -> Int? {
  (clear, hot) = (flights.map(flight => flight.hours), @hot_hours(fire))
  clear
    .filter(second => {
      clear.any(first => second - first >= 24 and not hot.any(each => first <= each <= second))
    })
    .min()
}

pub fn Model.is_quiet(self, fire: [Spot]) -> Bool {
  @clear_flights(fire).any(clear => @hot_hours(fire).all(hot => hot < clear.hours))
}

// When there was heat on the fire's ground, wherever that heat was put.
fn Model.hot_hours(self, fire: [Spot]) -> List<Int> {
  @all_heat()
    .filter(spot => spot.service == :fine or fire.all(cell => cell.service == :coarse))
    .filter(spot => {
      fire.any(cell => between_centers(cell.ground(), spot.ground()) <= cell.ground().half_side)
    })
    .map(spot => spot.hours)
}

fn Model.clear_flights(self, fire: [Spot]) -> List<Flight> {
  @flights_after(fire).filter(flight => @faults(flight, fire).is_empty())
}

pub fn Model.flights_after(self, fire: [Spot]) -> List<Flight> {
  @flights.filter(flight => fire.all(cell => cell.hours < flight.hours))
}

pub type Fault = cloud | swath_edge | coarse | missing_heat

// Every reason that a pass doesn't show this fire to be cold.
pub fn Model.faults(self, flight: Flight, fire: [Spot]) -> List<Fault> {
  arrived = @all_heat().count(spot => spot.hours == flight.hours and spot.service == flight.service)
  Fault.all.filter(fault => match fault {
    :cloud => fire.any(cell => flight.clouds.any(cloud => gap(cell.ground(), cloud) <= 1000))
    :swath_edge => fire.any(cell => margin(cell.ground(), flight.swath) <= 1000)
    :coarse => flight.service == :coarse and fire.any(cell => cell.service == :fine)
    :missing_heat => arrived != flight.hot_cells
  })
}

pub const alert_meters = 1000
pub const watch_meters = 2500

// Each village's square. None is within 2 m of a whole 100 m from any cell that a story can have.
pub const villages: [Patch] = [
  Patch { east: -590, north: -90, half_side: alert_meters },
  Patch { east: 3610, north: -235, half_side: alert_meters },
  Patch { east: -2495, north: 2215, half_side: alert_meters },
]

// `live` is the distance and the hour of the fire's nearest live cell.
pub data FireLine { ground: Int, live: (Int, Int)?, gained: Int }
pub data Block { level: Text, fires: Set<FireLine>, last_full_view: Int? }

pub fn Model.block_of(self, village: Patch, now: Int) -> Block {
  var fires = Set<FireLine>(), is_alert = false
  for fire in @fires {
    ground = fire.map(cell => distance(cell, village)).sorted()[0]
    if ground > watch_meters or @end_of(fire) is not none { continue }
    live = fire.filter(cell => @is_live(cell, fire))
    var gained = 0
    for cell in live.filter(each => distance(each, village) <= watch_meters) {
      gained = max(gained, gain(cell, fire, village))
      if distance(cell, village) - gain(cell, fire, village) <= alert_meters { is_alert = true }
    }

    nearest = live.map(cell => (distance(cell, village), -cell.hours)).min()
    fires.add(FireLine { ground, live: nearest.map(each => (each.0, -each.1)), gained })
  }

  views = @flights.filter(flight => @has_full_view(flight, village)).map(flight => flight.hours)
  level = if is_alert {
    "ALERT"
  } else if not fires.is_empty() {
    "WATCH"
  } else if views.all(hours => hours < now - 24) {
    "NOT SEEN"
  } else {
    "CLEAR"
  }

  Block { level, fires, last_full_view: views.max() }
}

fn Model.is_live(self, cell: Spot, fire: [Spot]) -> Bool {
  if fire.all(each => each.service == :coarse) { return @end_of([cell]) is none }
  fine_only = Model {
    aside: @all_heat().filter(spot => spot.service == :fine),
    flights: @flights.filter(flight => flight.service == :fine),
  }

  fine_only.end_of([cell]) is none
}

fn gain(cell: Spot, fire: [Spot], village: Patch) -> Int {
  var older = fire.filter(each => each.hours <= cell.hours - 24)
  if older.is_empty() {
    older = fire.filter(each => fire.all(other => each.hours <= other.hours))
  }

  max(older.map(each => distance(each, village) - distance(cell, village)).min() else 0, 0)
}

fn distance(cell: Spot, village: Patch) -> Int {
  east = max((cell.east - village.east).abs() - cell.ground().half_side, 0)
  north = max((cell.north - village.north).abs() - cell.ground().half_side, 0)
  (east * east + north * north).isqrt() / 100 * 100
}

fn Model.has_full_view(self, flight: Flight, square: Patch) -> Bool {
  flight.service == :fine
    and not @faults(flight, []).has(:missing_heat)
    and margin(square, flight.swath) > 0
    and flight.clouds.all(cloud => gap(square, cloud) > 0)
}

pub fn Spot.ground(self) -> Patch {
  Patch { east: @east, north: @north, half_side: if @service == :fine { 187 } else { 500 } }
}

pub fn gap(a: Patch, b: Patch) -> Int { between_centers(a, b) - a.half_side - b.half_side }

fn margin(inner: Patch, outer: Patch) -> Int {
  outer.half_side - inner.half_side - between_centers(inner, outer)
}

fn between_centers(a: Patch, b: Patch) -> Int {
  max((a.east - b.east).abs(), (a.north - b.north).abs())
}

// On this grid no gap is within 50 m of 1 km, so the Earth's curve never decides one.
const step = 480
const updates = 6

pub type Plot =
  | plain
  | mill    // A place at the mill keeps flaring up, and the mill is only listed after a while.
  | doubts  // That place flares up, and many passes come again, unreadably or with heat to follow.

// Returns what each update brings, over six days. Any item may be late, come twice or never come,
// and a pass may be sent again with another view, or unreadably.
pub fn story(seed: Int, plot: Plot) -> List<List<Item>> {
  var rng = random.new(seed), batches = List.filled(updates, List<Item>())
  (heat_chance, pass_lag) = (0.1 + 0.4 * rng.float(), rng.below(3))
  for half_day in 0..12 {
    for service in Service.all {
      hours = 12 * half_day + if service == :coarse { rng.below(2) } else { 0 }
      for item in items_of_pass(edit rng, hours, service, heat_chance, plot) {
        earliest = half_day / 4 + if item is :heat(_) { 0 } else { pass_lag }
        for _ in 0..if rng.chance(0.1) { 2 } else { 1 } {
          due = earliest + if rng.chance(0.4) { rng.below(5) } else { 0 }
          if due < updates { batches[due].push(item) }
        }

        if plot == :doubts and item is :pass(flight) and rng.chance(0.5) {
          awaited = Flight { ..flight, hot_cells: flight.hot_cells + 1 }
          due = earliest + 1 + rng.below(3)
          word: Item = if rng.chance(0.5) { :pass(awaited) } else { :unreadable(flight) }
          if due < updates { batches[due].push(word) }
        }
      }
    }
  }

  for edit batch in batches { rng.shuffle(edit batch) }
  batches
}

fn items_of_pass(
  edit rng: random.Rng,
  hours: Int,
  service: Service,
  heat_chance: F64,
  plot: Plot,
) -> List<Item> {
  var items = List<Item>()
  if plot != :plain and rng.chance(0.2) {
    items.push(:heat(Spot { hours, service, east: on_grid(edit rng, 1), north: 0 }))
  }

  while rng.chance(heat_chance) {
    items.push_unique(:heat(Spot {
      hours,
      service,
      east: on_grid(edit rng, 6),
      north: on_grid(edit rng, 2),
    }))
  }

  hot_cells = items.size
  for _ in 0..if rng.chance(0.2) { 2 } else { 1 } {
    swath = patch(edit rng, if rng.chance(0.2) { 8 } else { 40 })
    var clouds = List<Patch>()
    while rng.chance(0.25) {
      size = 1 + rng.below(3)
      clouds.push(patch(edit rng, size))
    }

    flight = Flight { hours, service, swath, clouds, hot_cells }
    items.push(if rng.chance(0.1) { :unreadable(flight) } else { :pass(flight) })
  }

  items
}

fn patch(edit rng: random.Rng, steps: Int) -> Patch {
  Patch { east: on_grid(edit rng, 9), north: on_grid(edit rng, 5), half_side: steps * step }
}

fn on_grid(edit rng: random.Rng, steps: Int) -> Int { (rng.below(2 * steps + 1) - steps) * step }
