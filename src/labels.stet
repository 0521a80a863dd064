// The labels that divide a bill, such as 5.1, (2), b) and (iv), and the ways that each can be read.
import ./numbering
import ./spelling { Number }

// The kinds of provision, from the outside in.
pub type Level =
  | schedule      // Schedule 1
  | section       // 5, or an item of a schedule
  | subsection    // (2)
  | definition    // "aircraft"
  | paragraph     // (b)
  | subparagraph  // (iv)
  | clause        // (A)
  | subclause     // (I)

// The levels whose labels can start a line.
pub const levels: List<Level> = Level.all.filter(it => it is not (:schedule | :definition))

pub fn Level.is_above(self, other: Level) -> Bool { Int(self) < Int(other) }

// How a label is written, if it isn't just counted in its level's usual way.
pub type Name =
  | counted
  | numbered(Frozen<Number>)  // A schedule, by the number in its heading.
  | unnumbered                // A schedule with none.
  | term(Frozen<Term>)        // A definition.
  | in_part(Frozen<Number>)   // An item of a schedule, which is counted within that Part.

// An English term and a French one may be spelled alike and name different definitions. Then each
// has its own `homonym`, which isn't shown.
pub data Term { text: Text, homonym: Int = 0 }

// One reading of a label. As a letter, (i.1) is paragraph 9 with the insertion ".1".
pub data Reading {
  level: Level,
  ordinal: Int,
  insertion: Text = "",
  name: Name = :counted,
  is_quoted: Bool = false,
}

// Whatever its level, a quoted provision is further in than any of the bill's own.
pub fn Reading.depth(self) -> Int {
  Int(@level) + if @is_quoted { Level.all.size } else { 0 }
}

// `ordinal` counts the definitions that have this term in one provision.
pub fn Term.reading(self, ordinal: Int = 1) -> Reading {
  Reading { level: :definition, ordinal, name: :term(Frozen.of(self)) }
}

pub fn schedule(number: Number) -> Reading {
  Reading {
    level: :schedule,
    ordinal: number.ordinal,
    insertion: number.insertion,
    name: :numbered(Frozen.of(number)),
  }
}

pub fn Reading.schedule_number(self) -> Number? {
  if @name is :numbered(number) { number } else { none }
}

// Changes only a schedule's label.
pub fn Reading.spelled_as_in(self, schedules: Set<Number>) -> Reading {
  if @name is :numbered(number) { schedule(number.spelled_as_in(schedules)) } else { self }
}

pub fn Reading.has_number(self) -> Bool { @name is :counted | :numbered(_) | :in_part(_) }

pub fn Reading.part(self) -> Number? {
  if @name is :in_part(part) { part } else { none }
}

// Changes only a section's label, which is then an item's.
pub fn Reading.in_part(self, part: Number?) -> Reading {
  if @level != :section { return self }

  Reading { ..self, name: if part is some(it) { :in_part(Frozen.of(it)) } else { :counted } }
}

// A label's readings, with the outer level first.
pub data Label { readings: List<Reading> } where readings.size > 0

// A label at the start of some text, and how many bytes it takes up.
pub data Found { label: Label, size: Int }

const digits = ascii_set("0123456789")
const lower_case = ascii_set_where(c => c is 'a'..='z')
const alphanumeric = ascii_set_where(c => c is 'a'..='z' | 'A'..='Z' | '0'..='9')

// Reads the label that `text` starts with. A small letter needs no opening bracket, as in French.
pub fn read(text: Str) -> Found? {
  if text.starts_with("(") { return read_bracketed(text, 1, text.skip(1, alphanumeric)) }

  number_end = text.skip(0, digits)
  if number_end == 0 { return read_bracketed(text, 0, text.skip(0, lower_case)) }

  ordinal = try text[..number_end].to_int()
  end = insertion_end(text, number_end)
  section = Reading { level: :section, ordinal, insertion: text[number_end..end] }
  Found { label: Label { readings: [section] }, size: end }
}

fn read_bracketed(text: Str, stem_start: Int, stem_end: Int) -> Found? {
  end = insertion_end(text, stem_end)
  if not text[end..].starts_with(")") { return none }

  readings = readings_of(text[stem_start..stem_end], text[stem_end..end])
  if readings.is_empty() { return none }

  Found { label: Label { readings }, size: end + 1 }
}

// Returns where the decimals at `start` end. They may have several parts, as in 5.0.1.
fn insertion_end(text: Str, start: Int) -> Int {
  var end = start
  while text[end..].starts_with(".") and text.skip(end + 1, digits) > end + 1 {
    end = text.skip(end + 1, digits)
  }

  end
}

fn readings_of(stem: Str, insertion: Str) -> List<Reading> {
  var readings = List<Reading>()
  for level in levels {
    if ordinal_at(level, stem) is some(ordinal) {
      readings.push(Reading { level, ordinal, insertion })
    }
  }

  readings
}

// Returns the place in a list of that level that `stem` stands for, when it's in brackets.
fn ordinal_at(level: Level, stem: Str) -> Int? {
  is_capital = stem == stem.upper_ascii()
  match level {
    :schedule | :section | :definition => none
    :subsection => stem.to_int()
    :paragraph => numbering.from_letters(stem)
    :subparagraph => numbering.from_roman(stem)
    :clause => if is_capital { numbering.from_letters(stem.lower_ascii()) } else { none }
    :subclause => if is_capital { numbering.from_roman(stem.lower_ascii()) } else { none }
  }
}

// Writes the label as an English bill does.
pub fn Reading.written(self) -> Text {
  stem = match @level {
    :schedule => return @schedule_number().map(it => "Schedule {it.written()}") else "Schedule"
    :section | :subsection => "{@ordinal}"
    :definition => {
      :term(term) = @name else panic("a definition has a term")
      if @ordinal > 1 { "\"{term.text}\"#{@ordinal}" } else { "\"{term.text}\"" }
    }
    :paragraph => numbering.letters(@ordinal)
    :subparagraph => numbering.roman(@ordinal)
    :clause => numbering.letters(@ordinal).upper_ascii()
    :subclause => numbering.roman(@ordinal).upper_ascii()
  }

  if @level is :section | :definition { "{stem}{@insertion}" } else { "({stem}{@insertion})" }
}

// Returns the label that's written as this reading is, which may have another reading too.
pub fn Reading.label(self) -> Label {
  read(@written())?.label else panic("what's written reads back")
}
