test "spaces at either end are dropped, and the rest is kept as it was typed" {
  name = each("El Ñandú", "santa  ANA", "n\u{303}", "x", "F", "F3 norte", "Fundo 3", "3")
  space = each("", "  ", "\u{a0}")
  expect parse("{space}{name}{space}").text == name
}

test "a name has 1 to 40 characters, however its accents are typed" {
  expect parse(each("", "   ", "\u{a0}")) fails :empty
  letter = each("n", "ñ", "n\u{303}")
  expect parse(" {letter.repeat(40)} ").text == letter.repeat(40)
  expect parse(letter.repeat(41)) fails :too_long
}

test "a line break or another control character is refused wherever it is" {
  control = each("\n", "\r", "\t", "\u{1b}", "\u{7f}", "\u{85}", "\u{2028}", "\u{202e}")
  expect parse(each("a{control}b", "{control}a", "a{control}")) fails :unprintable
}

test "a name can't be like a fire's number" {
  expect parse(each("F1", "f12", " F3 ", "F007", "F99999999999999999999")) fails :like_a_number
}

test "capitals don't matter to a key, but accents and inner spaces do" {
  expect key(each("el ñandú", "EL ÑANDÚ", "El N\u{303}andu\u{301}")) == key("El Ñandú")
  expect key(each("El Nandu", "El Ñandu", "ElÑandú", "El  Ñandú")) != key("El Ñandú")
}
