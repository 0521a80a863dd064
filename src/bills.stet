// Reads one file as a bill's English and the other as its French. Every pass is called from here.
//
// `Bill.new` lays out each file by itself:
//   1. Clean its lines.
//   2. Split them into passages.
//   3. Fill in the ranges, such as "2 to 4 [Repealed]".
//   4. Mark the passages that are quoted.
//
// `Bill.sides` then reads the two together, so that a provision has the same address in each:
//   5. Spell the French schedules' numbers as the English has them.
//   6. Put each item's Part in its label.
//   7. Pair the definitions.
//   8. Nest the passages.
//   9. Resolve the references.
//
// Some passes need what only a later one can show. The later one is then run first as a trial, and
// the function that does so says why.
import ./cleaning { Line }
import ./definitions
import ./filling
import ./labels { Level, Reading }
import ./layout { Layout }
import ./nesting { Placement }
import ./parts { Parts }
import ./phrases { Language, Table, Tables }
import ./quotations
import ./references
import ./review { Side }
import ./schedules
import ./splitter
import ./switching
import ./versions { Version }

pub data Bill { english: Layout, french: Layout }

// A Part's heading only counts in a schedule whose items start again in either version. That can't
// be seen until both are laid out by Part, so they're laid out again if a schedule didn't need it.
pub fn Bill.new(english_text: Str, french_text: Str, tables: Tables) -> Bill {
  english = lay_out(english_text, tables, :english)
  french = lay_out(french_text, tables, :french)
  undivided = parts.numbered_throughout(english, french)
  if undivided.is_empty() { return Bill { english, french } }

  Bill {
    english: lay_out(english_text, tables, :english, undivided),
    french: lay_out(french_text, tables, :french, undivided),
  }
}

// Passes 1 to 4. `own` is the file's language. In the `undivided` schedules, a Part's heading is
// only words.
pub fn lay_out(
  text: Str,
  tables: Tables,
  own: Language,
  undivided: Set<Reading> = Set(),
) -> Layout {
  lines = cleaning.lines_of(text)
  (table, other) = (tables.of(own), tables.of(own.other()))
  plain = divide(lines, table, _ => false, table, undivided)
  if not plain.quotes_in(own.other()) { return plain }

  // A quotation for the other version has to be divided by that language's phrases, since they show
  // where a reference wraps, and what's a group. But only the divided text shows where it ends. So
  // the file is divided by both tables to find that, and then each line by the right one.
  trial = divide(lines, table, _ => true, table.merged_with(other), undivided)
  is_foreign = switching.lines_quoted_in(own.other(), trial.passages, lines)
  divide(lines, table, at => is_foreign[at], other, undivided)
}

// Passes 2 to 4. Each line whose index `is_foreign` is read with `other`.
fn divide(
  lines: [Line],
  own: Table,
  is_foreign: fn(Int) -> Bool,
  other: Table,
  undivided: Set<Reading>,
) -> Layout {
  var source = splitter.split(lines, own, is_foreign, other, undivided)
  if source.has_ranges() { filling.fill_ranges(edit source, trial_nesting(source)) }
  quotations.mark(edit source.passages)
  source
}

// What's between (i) and (v) depends on their neighbors on both sides, and on which of those are
// quoted. So passes 4 and 8 are tried on a copy that has only each range's ends.
fn trial_nesting(take source: Layout) -> List<Placement> {
  quotations.mark(edit source.passages)
  nesting.place(source.entries(), _ => false)
}

// Passes 5 to 9.
pub fn Bill.sides(self, tables: Tables) -> (Side, Side) {
  (english, french) = @nested()
  (side_of(:english, english, tables), side_of(:french, french, tables))
}

// Passes 5 to 8.
pub fn Bill.nested(self) -> (Version, Version) {
  // Passes 5 to 7 only change schedules and definitions, so other bills needn't be copied for them.
  if not @has(:schedule) and not @has(:definition) { return nest(@english, @french, Parts()) }

  var english = copy @english, french = copy @french
  schedules.respell(edit french, english.schedule_numbers())

  all_parts = english.parts.merged_with(french.parts)
  parts.label_items(edit english, all_parts)
  parts.label_items(edit french, all_parts)

  // Definitions pair within one provision, which only a trial nesting can show. Pairing changes
  // their labels and their order, so that nesting can't be kept.
  if @has(:definition) {
    trial = nest(english, french, all_parts)
    definitions.pair(edit english, edit french, trial)
  }

  nest(english, french, all_parts)
}

fn Bill.has(self, level: Level) -> Bool { @english.has(level) or @french.has(level) }

// Pass 8. An ambiguous label borrows the other version's reading, so that it's reported once, and
// not again as two missing provisions. The French goes first with none to borrow, so it's nested
// again if it has such a label.
fn nest(english: Layout, french: Layout, all_parts: Parts) -> (Version, Version) {
  var french_version = Version.new(french, all_parts)
  english_version = Version.new(english, all_parts, french_version.positions)
  if french_version.provisions.any(it => it.rival is not none) {
    french_version = Version.new(french, all_parts, english_version.positions)
  }

  (english_version, french_version)
}

// Pass 9.
fn side_of(language: Language, take version: Version, tables: Tables) -> Side {
  Side { language, references: references.resolve_all(version, tables, language), version }
}
