import ./samples { cloudy_pass, deliver, fifth_version_record, heat }

fn small_record() -> Record {
  var saved = Record.new()
  deliver(edit saved, 1, [heat(0, 0), heat(0, 2600), heat(0, -20_000)], [cloudy_pass(1)])
  deliver(edit saved, 2, [heat(2, 1300)])
  saved
}

test "a file reads back as its record" {
  saved = each(Record.new(), small_record())
  expect decode(encode(saved)) == saved
}

test "a record in today's layout is written back byte for byte" {
  saved = decode(fifth_version_record) else panic("it opens")
  expect saved.passes.standing.size == 1 and saved.passes.held.size == 3
  expect encode(saved) == fifth_version_record
}

test "a change to any one bit of a record's file is noticed" {
  var contents = encode(small_record())
  for at in 0..contents.size {
    for bit in 0..8 {
      contents[at] ^= u8(1) << bit
      expect decode(contents) is none
      contents[at] ^= u8(1) << bit
    }
  }
}

test "a file that has lost either end, or gained one, is noticed" {
  contents = encode(small_record())
  for at in 0..contents.size {
    expect decode(contents[..at]) is none and decode(contents[at + 1..]) is none
  }

  expect decode(contents + [0]) is none and decode(contents + contents) is none
}
