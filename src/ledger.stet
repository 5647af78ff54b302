// Where each detection belongs, and where each fire's name leads. Fires are numbered from 0 in the
// order that they were found, and a number is never reused.
import bytes { Bytes }
import ./radio_name { RadioName }
import ./satellite { Detection }

pub type Reason = industrial(site: Text) | outside_area | in_the_future
pub type Place = fire(Size) | aside(Reason)

pub fn Reason.label(self) -> Text {
  match self {
    :industrial(site) => "industrial heat at {site}"
    :outside_area => "outside the watched area"
    :in_the_future => "dated in the future"
  }
}

// `noticed` is the time of the update that found the two fires to be one.
pub data Merger { absorbed: Size, into: Size, noticed: Moment }

pub type Ledger {
  // A Map gives each detection one place. A fire there may since have merged into another.
  pub readonly places: Map<Detection, Place> = Map(),
  // For each number, the fire that has its detections today.
  pub readonly leads_to: List<Size> = [],
  pub readonly mergers: List<Merger> = [],
  // Every radio name that was ever given, by its key, and the number that its fire had then.
  pub readonly known_as: Map<Text, Size> = Map(),
  // By number, the radio name that a fire goes by, as it was typed. One that was absorbed keeps the
  // name that it went by then.
  pub readonly called: Map<Size, Text> = Map(),
}
  // A detection's fire exists.
  claim every _, place in @places {
    if place is :fire(number) { number < @leads_to.size }
  }

  // Every name leads, in one step, to a fire that goes by the oldest of its names.
  claim every number, fire in @leads_to { fire <= number and @leads_to[fire] == fire }

  // A radio name's fire exists, and the name that a fire goes by leads to it and no other.
  claim every _, number in @known_as { number < @leads_to.size }
  claim every number, text in @called {
    @known_as.get(radio_name.key(text)) is some(holder)
      and @leads_to.get(holder) == @leads_to.get(number)
  }

  claim every method { continues(old self, self) }

pub Ledger is Bytes

// No detection or name is lost, neither leaves its fire, and no merged fires come apart.
pub spec fn continues(before: Ledger, after: Ledger) -> Bool {
  before.leads_to.size <= after.leads_to.size
    and every detection, place in before.places {
      after.places.has(detection) and if place is :fire(_) { after.places.get(detection) == place }
    }
    and every number, fire in before.leads_to { after.leads_to[number] == after.leads_to[fire] }
    and every key, number in before.known_as {
      after.known_as.get(key) is some(holder) and after.leads_to[holder] == after.leads_to[number]
    }
}

pub spec fn differ_only_in_names(a: Ledger, b: Ledger) -> Bool {
  identical(a.places, b.places) and a.leads_to == b.leads_to and a.mergers == b.mergers
}

pub fn Ledger.new() -> Ledger { Ledger {} }

pub fn Ledger.is_in_a_fire(self, detection: Detection) -> Bool {
  @places.get(detection) is some(:fire(_))
}

// Returns the fire that has this detection today.
pub fn Ledger.fire_of(self, detection: Detection) -> Size? {
  if @places.get(detection) is some(:fire(number)) { @leads_to[number] } else { none }
}

pub fn Ledger.set_aside(edit self, detection: Detection, reason: Reason) {
  require not @is_in_a_fire(detection)

  claim @places.get(detection) == :aside(reason)

  @places[detection] = :aside(reason)
}

pub fn Ledger.add_to_fire(edit self, detection: Detection, number: Size) {
  require not @is_in_a_fire(detection), number < @leads_to.size

  claim @places.get(detection) == :fire(number)

  @places[detection] = :fire(number)
}

// Returns the new fire's number.
pub fn Ledger.start_fire(edit self, first: Detection) -> Size {
  require not @is_in_a_fire(first)

  claim result == old @leads_to.size and @leads_to == old @leads_to + [result]
  claim @places.get(first) == :fire(result)

  number = @leads_to.size
  @leads_to.push(number)
  @places[first] = :fire(number)
  number
}

pub fn Ledger.merge(edit self, a: Size, b: Size, now: Moment) {
  require a < @leads_to.size, b < @leads_to.size

  // Both names lead to the combined fire, and no other fire is touched.
  claim @leads_to[a] == @leads_to[b]
  claim every number, fire in old @leads_to {
    if fire != old @leads_to[a] and fire != old @leads_to[b] { @leads_to[number] == fire }
  }

  into = min(@leads_to[a], @leads_to[b])
  absorbed = max(@leads_to[a], @leads_to[b])
  if into == absorbed { return }
  @leads_to = @leads_to.map(fire => if fire == absorbed { into } else { fire })
  @mergers.push(Merger { absorbed, into, noticed: now })
  if not @called.has(into) and @called.get(absorbed) is some(text) { @called[into] = text }
}

// The name is, or once was, that of this other fire.
pub data NameTaken { fire: Size }

// The fire's earlier names still lead to it, so none of them is ever free for another.
pub fn Ledger.give_name(edit self, number: Size, given: RadioName) {
  require number < @leads_to.size

  // Only another fire's name is refused, and that changes nothing.
  claim fails
    == (old @known_as.get(radio_name.key(given.text)) is some(holder)
      and @leads_to[holder] != @leads_to[number])
  claim if fails { identical(self, old self) }

  // The whole fire goes by the name, no other is renamed, and only names change.
  claim if succeeds { @called.get(@leads_to[number]) == given.text }
  claim every other: Size {
    other == @leads_to[number] or @called.get(other) == (old @called).get(other)
  }

  claim differ_only_in_names(old self, self)

  (fire, key) = (@leads_to[number], radio_name.key(given.text))
  if @known_as.get(key) is some(holder) and @leads_to[holder] != fire {
    fail NameTaken { fire: @leads_to[holder] }
  }

  @known_as[key] = fire
  @called[fire] = given.text
}

// Returns the detections of each fire, by its number. One that merged into another has none.
pub fn Ledger.detections_by_fire(self) -> List<List<Detection>> {
  claim result.size == @leads_to.size

  // A detection is listed under the fire that its own leads to, and under no other.
  claim every detection, place in @places {
    if place is :fire(number) { result[@leads_to[number]].has(detection) }
  }

  claim every fire, detections in result {
    every detection in detections {
      @places.get(detection) is some(:fire(number)) and @leads_to[number] == fire
    }
  }

  var fires = List.filled(@leads_to.size, List<Detection>())
  for detection, place in @places {
    if place is :fire(number) { fires[@leads_to[number]].push(detection) }
  }

  fires
}

// All the heat that can keep a fire from ending, whether it's in a fire or set aside.
pub fn Ledger.known_spots(self) -> List<Detection> {
  claim every spot: Detection {
    result.has(spot) == (@places.has(spot) and @places.get(spot) != :aside(:in_the_future))
  }

  @places.filter_map((spot, place) => {
    if place == :aside(:in_the_future) { none } else { some(copy spot) }
  })
}

// People count from 1, so fire 0 is F1.
pub fn name(number: Size) -> Text { "F{number + 1}" }

// Such as F3, or F3 (Santa Ana).
pub fn Ledger.full_name(self, number: Size) -> Text {
  if @called.get(number) is some(text) { "{name(number)} ({text})" } else { name(number) }
}

// Returns the number for a name such as F12, f12 or Santa Ana, if a fire has ever had it.
pub fn Ledger.number_named(self, text: Str) -> Size? {
  @numbered(text) else copy @known_as.get(radio_name.key(text))
}

fn Ledger.numbered(self, text: Str) -> Size? {
  count = try (try text.upper_ascii().strip_prefix("F")).parse_digits(10)
  if 1 <= count <= @leads_to.size { Size(count - 1) } else { none }
}
