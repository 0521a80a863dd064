// The number of a schedule or of a Part is spelled in digits or as a Roman numeral, and II is 2.
import ./numbering

pub data Number { ordinal: Int, insertion: Text = "", is_roman: Bool = false }

pub fn Number.written(self) -> Text {
  stem = if @is_roman { numbering.roman(@ordinal).upper_ascii() } else { "{@ordinal}" }
  stem + @insertion
}

// Returns 2 for II, or II for 2, if that's the only spelling of it that's known.
pub fn Number.spelled_as_in(self, known: Set<Number>) -> Number {
  other = Number { ..self, is_roman: not @is_roman }
  if known.has(other) and not known.has(self) { other } else { self }
}

test "a number only changes to a spelling that's known in place of its own" {
  (digits, roman) = (Number { ordinal: 2 }, Number { ordinal: 2, is_roman: true })
  (own, other) = each((digits, roman), (roman, digits))
  expect own.spelled_as_in(Set.of([other])) == other
  expect own.spelled_as_in(Set.of([other, own])) == own
  expect own.spelled_as_in(Set.of([Number { ..other, insertion: ".1" }])) == own
}
