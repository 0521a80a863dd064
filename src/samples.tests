// Helpers for the tests, which read a bill with the built-in phrases.
import ./layout { Layout }
import ./phrases
import ./review { Row, Side }
import ./versions

pub fn english(text: Str) -> Layout { layout.split(text, phrases.parse(phrases.english)) }
pub fn french(text: Str) -> Layout { layout.split(text, phrases.parse(phrases.french)) }

// The first row is the preamble's.
pub fn rows(english_text: Str, french_text: Str) -> List<Row> {
  (first, second) = versions.read_both(english(english_text), french(french_text))
  review.review(
    Side.new(:english, first, phrases.parse(phrases.english)),
    Side.new(:french, second, phrases.parse(phrases.french)),
  )
}
