// Builds a bill whose structure and references are known, writes it out in both languages, and
// checks that the whole program finds them again.
import ./bills { Bill }
import ./drafts { Item, Move, Wish }
import ./phrases { Table, Tables }
import ./review { Row }
import ./samples

type Width = Int where 24 <= it <= 90

fn rows_of(english: Str, french: Str) -> List<Row> { copy samples.rows(english, french)[1..] }

// A label may only be ambiguous where it could go on with either of two lists, and one of its two
// readings has to be the true one. Returns whether the outline shows the true one each time.
fn check_ambiguity(rows: [Row], items: [Item]) -> Bool {
  expect rows.size == items.size
  if rows.find_where(row => row.english?.rival is not none) is some(first) {
    expect drafts.fits_two_lists(items[first - 1].path, items[first].own())
  }

  for at, row in rows {
    if row.address.written() != items[at].name() {
      expect row.english?.rival?.written() == items[at].name()
      return false
    }
  }

  true
}

// Returns the rows of a bill that's read as it was built, after checking each one's references.
fn check_bill(moves: [Move], english_width: Int, french_width: Int) -> List<Row> {
  // An ambiguous label is shown as a letter. If a numeral was meant, we draft it again.
  for prefers_letters in [false, true] {
    items = drafts.build(moves, prefers_letters)
    rows =
      rows_of(drafts.write(items, false, english_width), drafts.write(items, true, french_width))
    if not check_ambiguity(rows, items) { continue }

    for at, expected in drafts.references(items) {
      row = rows[at]
      expect row.shared_targets.map(it => it.written()) == expected
      if row.english?.rival is some(rival) {
        expect row.problems
          == [:ambiguous(:english, row.address, rival), :ambiguous(:french, row.address, rival)]
      } else {
        expect row.problems == []
      }
    }

    expect review.agree(rows) == rows.all(row => row.english?.rival is none)
    return rows
  }

  panic("a letter was read as a numeral")
}

test "a well-drafted bill is read as it was built, wherever its lines wrap" (
  moves: List<Move>,
  english_width: Width,
  french_width: Width,
) {
  set_time_limit(120s)
  _ = check_bill(moves.first_items(30), english_width, french_width)
}

// Drawn moves seldom get as far as these do.
test "references are found at every level, and around ambiguous labels" (
  drawn: [Move; 15],
  width: Width,
) {
  set_time_limit(120s)

  // This goes down to 1(1)(i)(i)(I)(I), which (I.1) and (i.1) follow.
  levels: [drafts.Level; 15] = [0, 1, 2, 2, 2, 3, 4, 4, 4, 5, 5, 3, 0, 2, 3]
  moves = List.filled_by(15, at => Move {
    ..drawn[at],
    level: levels[at],
    run: if levels[at] is 2 | 4 { 1 } else { 0 },
    is_inserted: at is 10 | 11,
  })

  ambiguous = check_bill(moves, width, width).filter(row => not row.problems.is_empty())
  expect ambiguous.map(row => row.address.written()) == ["1(1)(i)(i)(I.1)", "1(1)(i.1)"]
}

test "a changed reference is reported at its own provision" (
  moves: List<Move>,
  choice: u16,
  from: u8,
) {
  set_time_limit(120s)
  var items = drafts.build(moves.first_items(8), true)
  if items.is_empty() { return }

  // The provision has just the one reference, so that no other can make up for the change.
  at = Int(choice) % items.size
  words = Wish { ..items[at].move.words, form: :neighbors }
  items[at].move = Move { level: items[at].move.level, words }
  var changed = copy items
  changed[at].move.words.from = from
  rows = rows_of(drafts.write(items, false, 80), drafts.write(changed, true, 80))
  expect check_ambiguity(rows, items)

  reached = [words, changed[at].move.words].map(wish => {
    drafts.targets_of(items, at, wish).flat_map(target => drafts.worded_provisions(items, target))
  })

  for position, row in rows {
    differs = row.problems.any(problem => problem is :references_differ(..))
    expect differs == (position == at and reached[0] != reached[1])
  }
}

test "an inserted provision that one version lacks shifts no other, whatever is in it" (
  moves: List<Move>,
  choice: u16,
  is_in_french: Bool,
) {
  set_time_limit(120s)
  items = drafts.build(moves.first_items(20), true)
  inserted = items.filter(item => item.own().decimal > 0)
  if inserted.is_empty() { return }

  added = inserted[Int(choice) % inserted.size]
  longer = drafts.write(items, is_in_french, 80)
  shorter = drafts.write(items.filter(item => not added.holds(item)), not is_in_french, 80)
  rows = if is_in_french { rows_of(shorter, longer) } else { rows_of(longer, shorter) }
  expect rows.map(row => (row.address.written(), row.english is none, row.french is none))
    == items.map(
      it => (it.name(), added.holds(it) and is_in_french, added.holds(it) and not is_in_french)
    )
}

test "a range is expanded by the provisional reading of an ambiguous label" {
  bill = "1 A:\n(h) b;\n(i) c:\n(i) d;\n(i.1) e;\n(j) f.\n2 "
  rows = rows_of("{bill}Paragraphs 1(h) to (j).", "{bill}Alinéas 1h) à j).")
  expect rows[4].english?.rival?.written() == "1(i)(i.1)"
  expect rows[6].shared_targets.map(it => it.written()) == ["1(h)", "1(i)", "1(i.1)", "1(j)"]
}

// What a reader is told about each provision, apart from its words and where they are.
fn findings(rows: [Row]) -> List<Text> {
  rows.map(row => "{row.address.written()} {row.shared_targets} {row.problems}")
}

test "a bill reads the same with any of Unicode's line breaks" (moves: List<Move>, width: Width) {
  set_time_limit(120s)
  items = drafts.build(moves.first_items(6), true)
  (english, french) = (drafts.write(items, false, width), drafts.write(items, true, width))
  expected = findings(rows_of(english, french))
  for ending in ["\r\n", "\r", "\u{b}", "\u{c}", "\u{85}", "\u{2028}", "\u{2029}", "\n\u{c}"] {
    expect findings(rows_of(english.replace("\n", ending), french.replace("\n", ending)))
      == expected
  }
}

test "a bill reads the same with invisible characters anywhere in it" (
  moves: List<Move>,
  spacing: u8,
) {
  set_time_limit(120s)
  items = drafts.build(moves.first_items(6), true)
  (english, french) = (drafts.write(items, false, 40), drafts.write(items, true, 40))
  invisible = "\u{ad}\u{200b}\u{200e}\u{2060}\u{feff}".char_list()
  var marked = ""
  for at, c in french.char_list() {
    marked.push_char(c)
    if at % (spacing % 8 + 1) == 0 { marked.push_char(invisible[at % invisible.size]) }
  }

  expect rows_of(english, marked) == rows_of(english, french)
}

const scraps = [
  "",
  "Fees",
  "1 Here,",
  "2 (1) See section 1.",
  "(2) That section:",
  "(a) this section;",
  "(b) b,",
  "(i) the next paragraph. (bee)",
  "9 (1) to (3) [X]",
  "(h) to (j) [X]",
  "(h) through (j) [X]",  // This one stays English in the French file.
  "SCHEDULE",
  "SCHEDULE I",
  "3 It is amended by adding:",
  "(b) and by adding:",
  "and by adding:",
  "bee means",
  "a bee; (bee)",
  "“ant” means the schedule. (ant)",
  "(ant)",
  "paragraph (a) of the definition bee in",
  "section 1 of this Act.",
  "items 1 to 2 of that Schedule",
  "the definition “",
  "DIVISION 1",
  "4 The schedule is amended by adding:",
  "“and” at the end of",
  "wax means x. (Version anglaise seulement)",
  "5 The French version is amended by adding:",
  "(c) the English version, and by adding:",
  "abeille Voir l’article 1 et le paragraphe",
  "2 à 4 [X]",
  "PART 1",
  "PART II",
  "1 1,4-Dioxane",
  "item 1 or, if applicable,",
  "2 of Part 2 of the schedule",
]

test "a jumble of lines loses no provision, and its quotations never reach the bill" (
  first: List<u8>,
  second: List<u8>,
) {
  set_time_limit(120s)
  texts = [first, first + second].map(
    choices => choices.last_items(30).map(it => scraps[it % scraps.size]).join("\n")
  )
  french = samples.translated(texts[1])
  rows = rows_of(texts[0], french)
  bill = Bill(texts[0], french, samples.tables)
  expect rows.count(it => it.english is not none) == bill.english.passages.size
  expect rows.count(it => it.french is not none) == bill.french.passages.size
  for row in rows.filter(it => it.address.written().contains("quoted")) {
    expect row.shared_targets.all(
      it => it.written().contains("quoted") or it.written().starts_with("external")
    )
  }
}

// Returns a built-in table as it was before it had phrases for the versions.
fn old_table(source: Str) -> Table {
  phrases.parse(samples.without_meanings(source, ["english", "french"]))
}

test "a jumble that names no version is read as it is with the older tables" (
  first: List<u8>,
  second: List<u8>,
) {
  set_time_limit(120s)
  plain = scraps.filter(it => not it.contains(" version"))
  texts = [first, first + second].map(
    choices => choices.last_items(30).map(it => plain[it % plain.size]).join("\n")
  )
  english = texts[0]

  // In the French, the English mark would name a version.
  french = samples.translated(texts[1]).replace("Version anglaise seulement", "French version only")
  tables = Tables { english: old_table(phrases.english), french: old_table(phrases.french) }
  (left, right) = Bill(english, french, tables).sides(tables)
  expect review.review(left, right) == samples.rows(english, french)
}
