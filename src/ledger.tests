import ./samples { heat, hour }

fn with_fires(count: Int) -> Ledger {
  var ledger = Ledger.new()
  for at in 0..count { _ = ledger.start_fire(heat(0, 5000 * at)) }
  ledger
}

test "names follow a chain of mergers to the oldest fire" {
  var ledger = with_fires(4)
  ledger.merge(3, 2, hour(1))
  ledger.merge(0, 3, hour(2))
  ledger.merge(2, 0, hour(3))
  ledger.add_to_fire(heat(5, 0), 3)
  expect ledger.leads_to == [0, 1, 0, 0]
  expect ledger.detections_by_fire().map(cells => cells.size) == [4, 1, 0, 0]
  expect ledger.mergers == [
    Merger { absorbed: 3, into: 2, noticed: hour(1) },
    Merger { absorbed: 2, into: 0, noticed: hour(2) },
  ]
}

test "a detection that was set aside can move to a fire" {
  var ledger = with_fires(1)
  ledger.set_aside(heat(1, 0), :in_the_future)
  expect ledger.detections_by_fire() == [[heat(0, 0)]]
  ledger.add_to_fire(heat(1, 0), 0)
  expect ledger.places.size == 2 and ledger.detections_by_fire()[0].size == 2
}

test "a name reads back as its number" {
  ledger = with_fires(12)
  number = each(0..12)
  expect ledger.number_named(name(number)) == number
}

test "other names lead nowhere" {
  ledger = with_fires(12)
  expect ledger.number_named("f12") == 11
  expect ledger.number_named(each("", "F", "F0", "F13", "F-1", "3", "F99999999999999999999"))
    is none
}
