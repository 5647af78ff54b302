import ./feeds { Delivery }
import ./geo { Bounds }
import ./picture { Picture }
import ./logbook { Word }
import ./record { Record }
import ./samples {
  clear_pass, cloudy_pass, deliver, heat, hour, moved_district, sample_district, square,
}
import ./satellite { Pass }

fn awaited(hours: Int) -> Pass { Pass { ..clear_pass(hours), hot_cells: 1 } }

// F1 was hot at hour 0 and has ended, and F2 was hot in its place at hour 100.
fn two_fires(quiet_hours: [Int] = [12, 36], north: Int = 0) -> Record {
  var saved = Record.new()
  passes = quiet_hours.map(hours => clear_pass(hours))
  deliver(edit saved, 110, [heat(0, 0, north), heat(100, 0, north)], passes)
  expect saved.book.leads_to == [0, 1]
  saved
}

// Runs an update in which the area reaches this far north.
fn deliver_up_to(edit saved: Record, north: F64, detections: [Detection], passes: [Pass]) {
  station = moved_district(north: north)
  area = station.bounds()
  words = passes.map(pass => Word.readable(Pass { ..pass, area }))
  delivery = Delivery { service: :fine, area, cursors: Map(), passes: words, detections }
  saved.take_in([delivery], station, hour(110))
}

test "late heat or a correction undoes an ending, even while it's in doubt" {
  var saved = two_fires()
  deliver(edit saved, 110, [], [awaited(36)])
  expect saved.book.leads_to == [0, 1]
  each(
    deliver(edit saved, 110, [heat(20, 1000)]),
    deliver(edit saved, 110, [], [cloudy_pass(12)]),
    deliver(edit saved, 110, [], [Pass { ..awaited(36), swath: square(0, 0, 500) }]),
  )
  expect saved.book.leads_to == [0, 0]
}

test "late heat from before the quiet passes joins a fire, and leaves its ending in doubt" {
  var saved = two_fires()
  deliver(edit saved, 110, [heat(5, 1000)], [awaited(36)])
  expect saved.book.leads_to == [0, 1] and saved.book.fire_of(heat(5, 1000)) == 0
}

test "a correction doesn't merge a fire while the pass that would end it instead is in doubt" {
  var saved = two_fires([12, 36, 60])
  if each(true, false) { deliver(edit saved, 110, [], [awaited(60)]) }
  deliver(edit saved, 110, [], [cloudy_pass(36), awaited(60)])
  expect saved.book.leads_to == [0, 1]
  deliver(edit saved, 110, [heat(60, 400)])
  expect saved.book.leads_to == [0, 0]
}

test "a pass that was never quiet doesn't keep a fire apart" {
  var saved = two_fires()
  deliver(edit saved, 110, [], [cloudy_pass(36), awaited(60)])
  expect saved.book.leads_to == [0, 0]

  var never_ended = Record.new()
  deliver(edit never_ended, 110, [heat(0, 0)], [clear_pass(12), awaited(36)])
  deliver(edit never_ended, 110, [heat(100, 0)])
  expect never_ended.book.leads_to == [0]
}

test "an ending that has been undone is forgotten" {
  var saved = Record.new()
  deliver(edit saved, 110, [heat(0, 0)], [clear_pass(12), clear_pass(36)])
  deliver(edit saved, 110, [], [cloudy_pass(12), awaited(36)])
  deliver(edit saved, 110, [heat(100, 0)], [clear_pass(12)])
  expect saved.book.leads_to == [0]
}

test "a pass in doubt doesn't make an ending earlier than any update found it" {
  var saved = Record.new()
  deliver(edit saved, 110, [heat(0, 0)], [clear_pass(20), clear_pass(30), clear_pass(50)])
  deliver(edit saved, 110, [], [clear_pass(2), awaited(30)])
  deliver(edit saved, 110, [heat(40, 1000)])
  expect saved.book.leads_to == [0]
}

test "heat from newly watched ground doesn't merge a fire while its passes are awaited" {
  var saved = two_fires([12, 36, 60], north: 55_000)
  beyond = heat(each(5, 20), 0, 56_000)
  deliver_up_to(edit saved, -36.0, [beyond], [])
  expect saved.book.leads_to == [0, 1] and saved.book.fire_of(beyond) == 0
}

test "a correction only undoes an ending on the part of the fire that's still watched" {
  // The narrower area stops 11.1 km north.
  var saved = two_fires(north: 11_000)
  deliver(edit saved, 110, [heat(0, 0, 12_000)])
  deliver_up_to(
    edit saved,
    -36.9,
    [],
    [Pass { ..clear_pass(36), clouds: [square(0, 13_000, 100)] }],
  )
  expect saved.book.leads_to == [0, 1]
  deliver_up_to(
    edit saved,
    -36.9,
    [],
    [Pass { ..clear_pass(36), clouds: [square(0, 10_000, 100)] }],
  )
  expect saved.book.leads_to == [0, 0]
}

// The first area has all of a fire from 2 to 4 km east, and neither of the places that stay hot.
table Span      | west: F64 | east: F64 {
  first         | -73.5     | -72.5
  wider_west    | -73.6     | -72.5
  wider_east    | -73.5     | -72.4
  cut           | -73.5     | -72.96
  moved_and_cut | -73.6     | -72.96
  moved_off     | -72.9     | -72.4
}

// How many items of each feed come before a call fails.
type Items = Int where 0 <= it <= 9
data Attempt { span: Span, passes: Items = 9, detections: Items = 9, has_expired: Bool = false }

// Both feeds for an area. Two of the passes were wrong when they were first published.
fn feeds_for(area: Bounds) -> (List<Word>, List<Detection>) {
  elsewhere = [0, 12, 36].flat_map(hours => [-50_000, 50_000].map(east => heat(hours, east)))
  fire = [2000, 3000, 4000].map(east => heat(0, east))
  sent = (fire + elsewhere).filter(spot => area.has(spot.center))
  words = [cloudy_pass(12), clear_pass(0), clear_pass(12), clear_pass(36)].map(pass => {
    Word.readable(Pass { ..pass, area, hot_cells: sent.count(spot => spot.time == pass.time) })
  })

  ([Word.withdrawal(clear_pass(36).id())] + words, sent)
}

test "once its news has been read to the end, an ended fire is ended, whatever failed in any area" (
  attempts: List<Attempt>,
  last: Span,
) {
  var saved = Record.new(), span = Span.first, cursor = 0
  for attempt in [Attempt { span: :first }] + attempts + [Attempt { span: last }] {
    if attempt.span != span or attempt.has_expired { cursor = 0 }
    span = attempt.span
    station = moved_district(span.west, span.east)
    (words, sent) = feeds_for(station.bounds())
    passes = words[cursor..].first_items(attempt.passes)
    delivery = Delivery {
      service: :fine,
      area: station.bounds(),
      cursors: Map(),
      passes,
      detections: sent.first_items(attempt.detections),
      broken_off: if passes.size == attempt.passes { [:passes] } else { [] },
    }

    saved.take_in([delivery], station, hour(110))
    cursor += passes.size
  }

  expect Picture(saved, sample_district(), hour(110)).fires[0].status == :ended(hour(36))
}
