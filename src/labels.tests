fn readings_in(text: Str) -> Text {
  found = read(text) else return "no label"
  found.label.readings.map(it => "{it.level.name} {it.ordinal}{it.insertion}").join(" or ")
}

test "each form of label has its level" {
  expect readings_in("5 The") == "section 5"
  expect readings_in("5. The") == "section 5"
  expect readings_in("(2)") == "subsection 2"
  expect readings_in("(b)") == "paragraph 2"
  expect readings_in("b)") == "paragraph 2"
  expect readings_in("(aa)") == "paragraph 27"
  expect readings_in("(iv)") == "subparagraph 4"
  expect readings_in("(B)") == "clause 2"
  expect readings_in("(IV)") == "subclause 4"
}

test "some labels are both letters and numerals" {
  expect readings_in("(i)") == "paragraph 9 or subparagraph 1"
  expect readings_in("(ii)") == "paragraph 35 or subparagraph 2"
  expect readings_in("(V)") == "clause 22 or subclause 5"
}

test "decimals are kept as they're written" {
  expect readings_in("5.10.") == "section 5.10"
  expect readings_in("5.0.1") == "section 5.0.1"
  expect readings_in("b.01)") == "paragraph 2.01"
}

test "other text isn't a label" {
  text = each("", "(", ")", "()", "(b", "b", "(the)", "(Iv)", "(2a)", "(b.)", "(.1)", "(é)", "é)")
  expect read(text) is none
}

test "every reading is written as the label was" {
  text = each("5.1", "(2)", "(i.1)", "(xx)", "(C)", "(XIV.2)")
  found = read(text) else panic("not a label")
  expect found.size == text.size
  expect found.label.readings.all(reading => reading.written() == text)
}
