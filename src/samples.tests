// Helpers for the tests, which read a bill with the built-in phrases.
import ./bills { Bill, Tables }
import ./layout { Layout }
import ./outline
import ./phrases
import ./review { Row }

pub fn english(text: Str) -> Layout { layout.split(text, phrases.parse(phrases.english)) }
pub fn french(text: Str) -> Layout { layout.split(text, phrases.parse(phrases.french)) }

// The first row is the preamble's.
pub fn rows(english_text: Str, french_text: Str) -> List<Row> {
  tables = Tables { english: phrases.parse(phrases.english), french: phrases.parse(phrases.french) }
  (first, second) =
    Bill { english: english(english_text), french: french(french_text) }.sides(tables)
  review.review(first, second)
}

// The outline's addresses, with | between them.
pub fn addresses(english_text: Str, french_text: Str = "") -> Text {
  rows(english_text, french_text)[1..].map(row => row.address.written()).join("|")
}

pub fn problems(english_text: Str, french_text: Str) -> List<Text> {
  rows(english_text, french_text).flat_map(row => {
    row.problems.map(problem => "{row.address.written()}: {outline.describe(problem)}")
  })
}

// What each provision that has references reaches in both versions, as in "2: 1, 3".
pub fn shared(english_text: Str, french_text: Str) -> List<Text> {
  rows(english_text, french_text)
    .filter(row => not row.shared_targets.is_empty())
    .map(row => "{row.address.written()}: {row.shared_targets.map(it => it.written()).join(", ")}")
}
