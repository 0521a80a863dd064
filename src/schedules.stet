// Reads the heading of a schedule or its Part, and its number there or in a reference.
import unicode
import ./citations { Reader }
import ./labels { Label, Part, Reading }
import ./layout { Layout }
import ./numbering
import ./phrases { Link, Table }
import ./tokens

pub const unnumbered = Reading { level: :schedule, ordinal: 0, name: :unnumbered }

pub fn read_heading(line: Str, table: Table) -> Reading? { heading_number(line, :annex, table) }

pub fn read_part_heading(line: Str, table: Table) -> Part? {
  as_part(try heading_number(line, :partition, table))
}

// Reads "Part 2" in a reference.
pub fn read_part(edit reader: Reader) -> Part? {
  var ahead = copy reader
  if not ahead.eat(:partition) { return none }

  number = try read_number(edit ahead)
  reader.at = ahead.at
  as_part(number)
}

// Parts are numbered as schedules are, but each needs a number.
fn as_part(number: Reading) -> Part? {
  if not number.has_number() { return none }

  Part { ordinal: number.ordinal, insertion: number.insertion, is_roman: number.name == :roman }
}

// A heading is in capitals, unlike a "Schedule 1" that wraps onto a line of its own.
fn heading_number(line: Str, word: Link, table: Table) -> Reading? {
  if line.chars.any(c => unicode.is_lower(c)) { return none }

  words = tokens.split(line)
  var reader = Reader { words, table }
  if not reader.eat(word) { return none }

  reading = read_number(edit reader) else unnumbered
  if reader.at == words.size { reading } else { none }
}

// Reads a number or a Roman numeral. Either may have a decimal, as in I.1.
pub fn read_number(edit reader: Reader) -> Reading? {
  word = try reader.words.get(reader.at)
  if word.is_number() and word.label is some(label) {
    reader.at += 1
    return Reading { ..label.readings[0], level: :schedule }
  }

  // The L of "L’article" isn't a numeral.
  rest = reader.words[reader.at + 1..]
  if word.written != word.key.upper_ascii() or rest.first()?.key == "'" { return none }

  var reading = Reading {
    level: :schedule,
    ordinal: try numbering.from_roman(word.key),
    name: :roman,
  }

  reader.at += 1
  if rest is [dot, digits, ..]
      and dot.key == "."
      and digits.is_number()
      and digits.start == word.end + 1 {
    reading.insertion = ".{digits.key}"
    reader.at += 2
  }

  reading
}

pub fn in_other_style(reading: Reading) -> Reading {
  match reading.name {
    :counted => Reading { ..reading, name: :roman }
    :roman => Reading { ..reading, name: :counted }
    else => reading
  }
}

pub fn in_digits(reading: Reading) -> Reading {
  if reading.name == :roman { in_other_style(reading) } else { reading }
}

// Lets ANNEXE 2 pair with SCHEDULE II.
pub fn spell_like(edit source: Layout, model: Layout) {
  known = Set.of(model.passages.filter(it => it.level() == :schedule).map(it => it.label))
  for edit passage in source.passages {
    if passage.level() != :schedule or known.has(passage.label) { continue }

    other = Label { readings: [in_other_style(passage.label.readings[0])] }
    if known.has(other) { passage.label = other }
  }
}

const digit_set = ascii_set("0123456789")

// Takes what follows a line's first number in a schedule. A name may start with a digit or a
// bracket, as "1,4-Dioxane" does, but the "000" of "2 000 $" is more of an amount.
pub fn counts_as_capital(words: Str) -> Bool {
  words.get(0) is some('(' | '[' | '{') or words.skip(0, digit_set) is not (0 | 3)
}
