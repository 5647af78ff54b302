import ./samples { heat, hour }

fn with_fires(count: Int) -> Ledger {
  var ledger = Ledger.new()
  for at in 0..count { _ = ledger.start_fire(heat(0, 5000 * at)) }
  ledger
}

test "names follow a chain of mergers to the oldest fire" {
  var ledger = with_fires(4)
  ledger.merge(3, 2, hour(1))
  ledger.merge(0, 3, hour(2))
  ledger.merge(2, 0, hour(3))
  ledger.add_to_fire(heat(5, 0), 3)
  expect ledger.leads_to == [0, 1, 0, 0]
  expect ledger.detections_by_fire().map(cells => cells.size) == [4, 1, 0, 0]
  expect ledger.mergers == [
    Merger { absorbed: 3, into: 2, noticed: hour(1) },
    Merger { absorbed: 2, into: 0, noticed: hour(2) },
  ]
}

test "a detection that was set aside can move to a fire" {
  var ledger = with_fires(1)
  ledger.set_aside(heat(1, 0), :in_the_future)
  expect ledger.detections_by_fire() == [[heat(0, 0)]]
  ledger.add_to_fire(heat(1, 0), 0)
  expect ledger.places.size == 2 and ledger.detections_by_fire()[0].size == 2
}

test "a name reads back as its number" {
  ledger = with_fires(12)
  number = each(0..12)
  expect ledger.number_named(name(number)) == number
}

test "a name that no fire has had leads nowhere" {
  ledger = with_fires(12)
  expect ledger.number_named("f12") == 11
  expect ledger.number_named(each("", "F", "F0", "F13", "F-1", "3", "F99999999999999999999"))
    is none
}

fn Ledger.call(edit self, number: Size, typed: Str) { @give_name(number, radio_name.parse(typed)) }

test "a fire goes by its latest radio name, and the earlier ones still lead to it" {
  var ledger = with_fires(2)
  for typed in ["Santa Ana", "Lomas", "SANTA ANA"] {
    ledger.call(1, typed)
    expect ledger.full_name(1) == "F2 ({typed})" and ledger.full_name(0) == "F1"
  }

  expect ledger.number_named(each("F2", "santa ana", "Lomas")) == 1
}

test "a name that another fire has, or had, is refused" {
  var ledger = with_fires(2)
  for typed in ["Santa Ana", "Lomas"] { ledger.call(0, typed) }
  before = copy ledger
  expect ledger.call(1, each("santa ana", "LOMAS")) fails NameTaken { fire: 0 }
  expect ledger == before
}

test "a merged fire keeps its radio name, or takes the other's if it has none" {
  var ledger = with_fires(3)
  ledger.call(1, "Santa Ana")
  ledger.call(2, "Lomas")
  ledger.merge(2, 1, hour(1))
  expect ledger.full_name(1) == "F2 (Santa Ana)"
  ledger.merge(0, 2, hour(2))
  expect ledger.full_name(0) == "F1 (Santa Ana)" and ledger.number_named("Lomas") == 2

  ledger.call(2, "Lomas")
  expect ledger.full_name(0) == "F1 (Lomas)" and ledger.number_named("Lomas") == 0
}

type Number = Int where 0 <= it < 4
type Step = merge(Number, Number) | call(Number, Spelling)

// Those with the same `word` are one name.
table Spelling  | typed: Str            | word: Int {
  plain         | "Ñandú"               | 0
  capitals      | "ÑANDÚ"               | 0
  accents_apart | "n\u{303}andu\u{301}" | 0
  no_accents    | "Nandu"               | 1
  two_words     | "Santa Ana"           | 2
}

// A fire in the slow model, with every number and word that it has had.
data ModelFire { numbers: List<Int>, words: List<Int> = [], called: Text? = none }

test "after any namings and mergers, the names match a slow model's" (steps: List<Step>) {
  var ledger = with_fires(4), fires = List.filled_by(4, at => ModelFire { numbers: [at] })
  for step in steps {
    match step {
      :merge(a, b) => {
        ledger.merge(a, b, hour(1))
        joined = fires.filter(fire => fire.numbers.has(a) or fire.numbers.has(b))
        fires.retain(fire => not joined.has(fire))
        fires.push(ModelFire {
          numbers: joined.flat_map(fire => copy fire.numbers).sorted(),
          words: joined.flat_map(fire => copy fire.words),
          called: joined.first_where(fire => fire.called is not none)?.called,
        })

        fires.sort_by(fire => fire.numbers[0])
      }
      :call(number, spelling) => {
        if fires.any(fire => fire.words.has(spelling.word) and not fire.numbers.has(number)) {
          expect ledger.call(number, spelling.typed) fails NameTaken { .. }
        } else {
          ledger.call(number, spelling.typed)
          edit fire =
            fires.first_where(each => each.numbers.has(number)) else panic("it has a fire")
          fire.words.push(spelling.word)
          fire.called = spelling.typed
        }
      }
    }

    for fire in fires {
      suffix = if fire.called is some(text) { " ({text})" } else { "" }
      expect ledger.full_name(fire.numbers[0]) == "F{fire.numbers[0] + 1}{suffix}"
    }

    for spelling in Spelling.all {
      expect ledger.number_named(spelling.typed).map(number => Int(ledger.leads_to[number]))
        == fires.first_where(fire => fire.words.has(spelling.word)).map(fire => fire.numbers[0])
    }
  }
}
