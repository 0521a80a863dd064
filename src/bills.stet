// Reads one file as a bill's English and the other as its French.
import ./layout { Layout }
import ./parts
import ./phrases { Tables }
import ./review { Side }
import ./splitter
import ./versions

pub data Bill { english: Layout, french: Layout }

// Only once both versions are divided into Parts do they show whether a schedule needed to be.
pub fn Bill.new(english_text: Str, french_text: Str, tables: Tables) -> Bill {
  english = splitter.split(english_text, tables, :english)
  french = splitter.split(french_text, tables, :french)
  undivided = parts.numbered_throughout(english, french)
  if undivided.is_empty() { return Bill { english, french } }

  Bill {
    english: splitter.split(english_text, tables, :english, undivided),
    french: splitter.split(french_text, tables, :french, undivided),
  }
}

pub fn Bill.sides(self, tables: Tables) -> (Side, Side) {
  (english, french) = versions.read_both(@english, @french)
  (Side.new(:english, english, tables), Side.new(:french, french, tables))
}
