// Reads the heading of a schedule or its Part, and its number there or in a reference.
import unicode
import ./citations { Reader }
import ./labels { Label, Reading }
import ./layout { Layout }
import ./numbering
import ./phrases { Table }
import ./spelling { Number }
import ./tokens

pub const unnumbered = Reading { level: :schedule, ordinal: 0, name: :unnumbered }

pub fn read_heading(line: Str, table: Table) -> Reading? { as_heading(line, table, read_annex) }

pub fn read_part_heading(line: Str, table: Table) -> Number? { as_heading(line, table, read_part) }

// A heading is a whole line in capitals, unlike a "Schedule 1" that wraps onto a line of its own.
fn as_heading<T: Owned>(line: Str, table: Table, read_words: fn(edit Reader) -> T?) -> T? {
  if line.chars.any(c => unicode.is_lower(c)) { return none }

  words = tokens.split(line)
  var reader = Reader { words, table }
  found = read_words(edit reader)
  if reader.at == words.size { found } else { none }
}

fn read_annex(edit reader: Reader) -> Reading? {
  if not reader.eat(:annex) { return none }

  read_number(edit reader).map(it => labels.schedule(it)) else unnumbered
}

// Reads "Part 2". Unlike a schedule, a Part needs a number.
pub fn read_part(edit reader: Reader) -> Number? {
  var ahead = copy reader
  if not ahead.eat(:partition) { return none }

  number = try read_number(edit ahead)
  reader.at = ahead.at
  number
}

// Reads digits or a Roman numeral. Either may have a decimal, as in I.1.
pub fn read_number(edit reader: Reader) -> Number? {
  word = try reader.words.get(reader.at)
  if word.is_number() and word.label is some(label) {
    reader.at += 1
    return Number { ordinal: label.readings[0].ordinal, insertion: label.readings[0].insertion }
  }

  // The L of "L’article" isn't a numeral.
  rest = reader.words[reader.at + 1..]
  if word.written != word.key.upper_ascii() or rest.first()?.key == "'" { return none }

  var number = Number { ordinal: try numbering.from_roman(word.key), is_roman: true }
  reader.at += 1
  if rest is [dot, digits, ..]
      and dot.key == "."
      and digits.is_number()
      and digits.start == word.end + 1 {
    number.insertion = ".{digits.key}"
    reader.at += 2
  }

  number
}

// Returns a label that's the same for Schedule II and Schedule 2.
pub fn in_digits(reading: Reading) -> Reading {
  number = reading.schedule_number() else return reading
  labels.schedule(Number { ..number, is_roman: false })
}

// Lets ANNEXE 2 pair with SCHEDULE II.
pub fn respell(edit source: Layout, known: Set<Number>) {
  for edit passage in source.passages {
    if passage.level() == :schedule {
      passage.label = Label { readings: [passage.label.readings[0].spelled_as_in(known)] }
    }
  }
}

const digit_set = ascii_set("0123456789")

// Takes what follows a line's first number in a schedule. A name may start with a digit or a
// bracket, as "1,4-Dioxane" does, but the "000" of "2 000 $" is more of an amount.
pub fn counts_as_capital(words: Str) -> Bool {
  words.get(0) is some('(' | '[' | '{') or words.skip(0, digit_set) is not (0 | 3)
}
