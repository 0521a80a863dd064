// Helpers for the tests, which read a bill with the built-in phrases.
import ./bills { Bill }
import ./layout { Layout }
import ./outline
import ./phrases { Table, Tables }
import ./review { Row }

pub const tables = Tables { english: parsed(phrases.english), french: parsed(phrases.french) }

fn parsed(source: Str) -> Table {
  phrases.parse(source) catch _ { panic("a built-in table has a mistake") }
}

// Returns the text of a table as it was before it had some meanings.
pub fn without_meanings(source: Str, meanings: [Str]) -> Text {
  source.lines().filter(it => not meanings.has(it.cut(':').0)).join("\n")
}

// The words that lay out a sample bill. Its others are the same in both files.
const translations = [
  ("SCHEDULE", "ANNEXE"),
  ("PART", "PARTIE"),
  (" to ", " à "),
  ("under section", "selon l’article"),
  ("by adding", "par adjonction"),
  ("The French version", "La version française"),
  ("the English version", "la version anglaise"),
]

pub fn translated(bill: Str) -> Text {
  var text: Text = bill
  for (from, to) in translations { text = text.replace(from, to) }
  text
}

// The words that open a quotation.
pub table Formula | english: Str                                | french: Str {
  plain           | "It is replaced by\nthe following:"         | "Il est remplacé par ce qui suit :"
  heading         | "The heading is replaced by the following:" | "L’intertitre est remplacé par ce qui suit :"
  french_version  | "The French version of the heading is replaced by the following:" | "L’intertitre de la version française est remplacé par ce qui suit :"
}

// Returns the English and French files of a bill in which a * stands for the formula.
pub fn files(bill: Str, formula: Formula) -> (Text, Text) {
  (bill.replace("*", formula.english), translated(bill).replace("*", formula.french))
}

pub fn english(text: Str) -> Layout { bills.lay_out(text, tables, :english) }
pub fn french(text: Str) -> Layout { bills.lay_out(text, tables, :french) }

// The first row is the preamble's.
pub fn rows(english_text: Str, french_text: Str) -> List<Row> {
  (first, second) = Bill(english_text, french_text, tables).sides(tables)
  review.review(first, second)
}

// The outline's addresses, with | between them.
pub fn addresses(english_text: Str, french_text: Str = "") -> Text {
  rows(english_text, french_text)[1..].map(row => row.address.written()).join("|")
}

pub fn problems(english_text: Str, french_text: Str) -> List<Text> {
  rows(english_text, french_text).flat_map(row => {
    row.problems.map(problem => "{row.address.written()}: {outline.describe(problem)}")
  })
}

// What each provision that has references reaches in both versions, as in "2: 1, 3".
pub fn shared(english_text: Str, french_text: Str) -> List<Text> {
  rows(english_text, french_text)
    .filter(row => not row.shared_targets.is_empty())
    .map(row => "{row.address.written()}: {row.shared_targets.map(it => it.written()).join(", ")}")
}
