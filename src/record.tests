import ./samples { clear_pass, cloudy_pass, deliver, heat, hour, sample_district, watched_area }

test "a record reads back as it was saved" {
  var saved = Record.new()
  deliver(edit saved, 1, [heat(0, 0), heat(0, 2600), heat(0, -20_000)], [cloudy_pass(1)])
  deliver(edit saved, 2, [heat(2, 1300)])
  expect bytes.try_decode<Record>(bytes.encode(saved)) == saved
}

test "a pass that's corrected to cloudy takes back the ending that it gave" {
  var saved = Record.new()
  deliver(edit saved, 50, [heat(0, 0), heat(48, 0)], [clear_pass(12), clear_pass(36)])
  expect saved.book.leads_to == [0, 1]
  deliver(edit saved, 51, [], [cloudy_pass(36)])
  expect saved.book.leads_to == [0, 0] and saved.passes.standing.size == 2
}

test "a cursor is only used for its own service and area" {
  var saved = Record.new()
  cursors: Map<Feed, Text> = Map.of_pairs([(Feed.passes, "p7")])
  area = watched_area()
  saved.take_in([Delivery { service: :fine, area, cursors }], sample_district(), hour(0))
  expect saved.cursors(:fine, area) == cursors
  expect saved.cursors(:coarse, area).is_empty()
  expect saved.cursors(:fine, Bounds { ..area, north: 0 }).is_empty()
}
