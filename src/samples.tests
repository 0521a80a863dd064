// Helpers for the tests, which read a bill with the built-in phrases.
import ./bills { Bill }
import ./layout { Layout }
import ./outline
import ./phrases { Table, Tables }
import ./review { Row }

pub const tables = Tables { english: parsed(phrases.english), french: parsed(phrases.french) }

fn parsed(source: Str) -> Table {
  phrases.parse(source) catch _ { panic("a built-in table has a mistake") }
}

pub fn english(text: Str) -> Layout { layout.split(text, tables, :english) }
pub fn french(text: Str) -> Layout { layout.split(text, tables, :french) }

// The first row is the preamble's.
pub fn rows(english_text: Str, french_text: Str) -> List<Row> {
  (first, second) = Bill(english_text, french_text, tables).sides(tables)
  review.review(first, second)
}

// The outline's addresses, with | between them.
pub fn addresses(english_text: Str, french_text: Str = "") -> Text {
  rows(english_text, french_text)[1..].map(row => row.address.written()).join("|")
}

pub fn problems(english_text: Str, french_text: Str) -> List<Text> {
  rows(english_text, french_text).flat_map(row => {
    row.problems.map(problem => "{row.address.written()}: {outline.describe(problem)}")
  })
}

// What each provision that has references reaches in both versions, as in "2: 1, 3".
pub fn shared(english_text: Str, french_text: Str) -> List<Text> {
  rows(english_text, french_text)
    .filter(row => not row.shared_targets.is_empty())
    .map(row => "{row.address.written()}: {row.shared_targets.map(it => it.written()).join(", ")}")
}
