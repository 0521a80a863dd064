// Helpers for the tests, which read a bill with the built-in phrases.
import ./layout { Layout }
import ./phrases

pub fn english(text: Str) -> Layout { layout.split(text, phrases.parse(phrases.english)) }
pub fn french(text: Str) -> Layout { layout.split(text, phrases.parse(phrases.french)) }
