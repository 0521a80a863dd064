import ./drafts { Count, Item, Move }
import ./review { Row }
import ./samples
import ./versions { Provision }

// The ways to write one line for several provisions.
type Style = range | dash | inclusive | list | range_and_one | one_and_range

fn joined(written: [Text], style: Style, is_french: Bool) -> Text {
  (to, plus, inclusive) = if is_french { ("à", "et", "inclus") } else { ("to", "and", "inclusive") }
  (first, last) = (written[0], written[written.size - 1])
  if written.size == 1 { return first }

  match style {
    :range => "{first} {to} {last}"
    :dash => "{first}–{last}"
    :inclusive => "{first} {to} {last} {inclusive}"
    :list => "{written[..written.size - 1].join(", ")} {plus} {last}"
    :range_and_one => "{joined(written[..written.size - 1], :range, is_french)}, {plus} {last}"
    :one_and_range => "{first}, {joined(written[1..], :range, is_french)}"
  }
}

// Returns whether a label could be either the next letter or the next numeral, as (i) can after
// (h). So can a second (i), since the first could be either.
fn is_unsettled(path: [Count], next: Count) -> Bool {
  no_numerals_yet = Count { level: next.level - next.level % 2 + 1, ordinal: 0 }
  is_second_i = next.stem() is some("i" | "I") and path.count(it => it.stem() == next.stem()) == 1
  drafts.fits_two_lists(path + [no_numerals_yet], next) or is_second_i
}

// Each run of like provisions is repealed, on one line if there's a `style`. It's a list where a
// range would leave out decimals, or might be refused.
fn repealed(items: [Item], style: Style?, words: Str, is_french: Bool) -> Text {
  var lines = List<Text>(), path = List<Count>()
  for run in items.chunks_by(it => (it.own().level, it.own().decimal > 0, it.move)) {
    written = run.map(it => it.own().label(is_french))
    if style is some(wanted) {
      needs_list = run[0].own().decimal > 0 or is_unsettled(path, run[0].own())
      lines.push(joined(written, if needs_list { :list } else { wanted }, is_french))
    } else {
      lines.append(written)
    }

    path = run[run.size - 1].path
  }

  lines.map(line => "{line} {words}\n").join("")
}

fn outline_of(english: Str, french: Str) -> List<Row> {
  samples.rows(english, french).map(row => Row {
    ..row,
    english: row.english.map(it => Provision { ..it, line: 0 }),
    french: row.french.map(it => Provision { ..it, line: 0 }),
  })
}

table Note   | words: Str {
  plain      | "[Repealed]"
  cited      | "[Repealed, 2001, c. 4, s. 2]"
  referring  | "[See section 1, l’article 2 and this section]"
  nested     | "[Repealed [sic]] [2001]"
  punctuated | "[Repealed]."
  wrapped    | "[Repealed,\n2001,\nc. 4]"
}

test "a line for several provisions gives the same outline as a line for each" (
  moves: List<Move>,
  english: Style,
  french: Style,
  note: Note,
) {
  set_time_limit(120s)
  items = drafts.build(moves.first_items(12), true)
  each_apart =
    outline_of(repealed(items, none, note.words, false), repealed(items, none, note.words, true))
  together = outline_of(
    repealed(items, english, note.words, false),
    repealed(items, french, note.words, true),
  )
  expect together == each_apart
}

// Returns the bill's addresses, or else its first bad range.
fn addresses(text: Str) -> Text {
  source = samples.english(text)
  if source.bad_ranges.first() is some(bad) { return "line {bad.line} {bad.fault.name}" }

  versions.Version.new(source).provisions[1..].map(it => it.address.written()).join(" ")
}

test "a range stands for its ends, and each label without a decimal between them" {
  (written, expected) = each(
    ("2 to 2", "2"),
    ("2. through 4.", "2 3 4"),
    ("2.1 to 4.1", "2.1 3 4 4.1"),
    ("2 to 2.3", "2 2.3"),
    ("2.9 to 2.10", "2.9 2.10"),
    ("2 to 3, 3.1 or 7 to 9", "2 3 3.1 7 8 9"),
    ("(y) to (bb)", "(y) (z) (aa) (bb)"),
  )
  expect addresses("{written} [Repealed]") == expected
}

test "a range can't run backward, or stand for more than 1,000 provisions" {
  expect addresses("{each("3 to 2", "2.1 to 2", "2.3 to 2.1", "(e) to (b)")} [X]")
    == "line 1 backward"
  expect addresses("{each("1 to 1000", "1.1 to 999.1")} [X]").words().count() == 1000
  long = each("1 to 1001", "1 to 1000.1", "0 to 9223372036854775807.1", "(ii) to (mii)")
  expect addresses("{long} [X]") == "line 1 too_long"
}

test "the neighbors on either side settle whether a range is of letters or numerals" {
  (above, written, below, expected) = each(
    ("(u) x;", "(v) to (x)", "", "(u) (v) (w) (x)"),
    ("(iv) x;", "(v) to (x)", "", "(iv) (v) (vi) (vii) (viii) (ix) (x)"),
    ("(u) (iv) x", "(v) to (x)", "(y) x", "(u) (u)(iv) (v) (w) (x) (y)"),
    ("(h) x", "(i) to (ii)", "(iv) x", "(h) (h)(i) (h)(ii) (h)(iv)"),
    ("(H) x:", "(I) to (III)", "", "(H) (H)(I) (H)(II) (H)(III)"),
    ("(b) x", "(c) to (d)", "", "(b) (c) (d)"),
    ("(k) x", "(l) to (c)", "", "line 2 backward"),
    ("(a) (iv) x", "(v) to (ii)", "", "line 2 backward"),
    ("(u) (iv) x", "(v) to (x)", "", "line 2 unsettled"),
    ("(h) x\n(i) x", "(i) to (m)", "", "line 3 unsettled"),
    ("(h) x:\n(i) x;", "(i) to (m)", "", "(h) (h)(i) (i) (j) (k) (l) (m)"),
    ("(h) x;\n(i) x:", "(i) to (ii)", "", "(h) (i) (i)(i) (i)(ii)"),
  )
  expect addresses("{above}\n{written} [Repealed]\n{below}") == expected
}

// README.md warns of this.
test "after an item that ends with a semicolon, (i) to (iii) are letters" {
  expect addresses("(h) x;\n(i) to (iii) [Repealed]").words().count() == 1 + 53
}

test "other lines stand for one provision at most" {
  rest =
    each("to 4", "to 4 Repealed", "to 4 [A] and [B]", "to 4 [A", "to [A]", "and (3) [A]", "4 [A]")
  expect addresses("1 One.\n2 {rest}") == "1 2"
  expect addresses("1 One:\n(a) and (iv) [A]") == "1 1(a)"
  expect addresses("1 See sections\n2 to 4 [Repealed]") == "1"
}

test "the lines around a group are read as they are around a line for each" {
  (above, written, apart, below) = each(
    ("1 One.\nUnder section 1", "2 to 4", "2 3 4", "Under section 2\n5 Five."),
    ("1 One.", "2 to 9", "2 3 4 5 6 7 8 9", "10 bees may fly."),
    ("1 (a) Under paragraph (a),", "(b) to (d)", "(b) (c) (d)", "(i) x."),
    ("1 (a) x;", "(b) and (c) to (e)", "(b) (c) (d) (e)", "as in section 1."),
  )
  words = each(" [Repealed]", " [Repealed];", "\n[Repealed]")
  one_each = apart.words().map(label => "{label}{words}\n").join("")
  expect outline_of("{above}\n{written}{words}\n{below}", "1 Un.")
    == outline_of("{above}\n{one_each}{below}", "1 Un.")
}

test "a group of sections needn't come after a period" {
  expect addresses("1 One\n2 to 9 [Repealed]\n10 bees may fly.") == "1 2 3 4 5 6 7 8 9 10"
}

test "a group may start with the labels of the provisions around it, at any level" {
  (outer, written, apart) = each(
    ("4 ", "(1) to (3)", "(1) (2) (3)"),
    ("4.", "(1) and (2)", "(1) (2)"),
    ("4(1)", "(a) to (c)", "(a) (b) (c)"),
    ("(2) ", "a), b) and c)", "a) b) c)"),
    ("(h) ", "(i) to (v)", "(i) (ii) (iii) (iv) (v)"),
    ("(h) (i) (A) ", "(I) to (III)", "(I) (II) (III)"),
  )
  above = "3 (1) (g) Three.\nUnder section 3\n{outer}"
  one_each = apart.words().map(label => "{label} [Repealed]\n").join("")
  expect outline_of("{above}{written} [Repealed]", "3 Trois.")
    == outline_of("{above}{one_each}", "3 Trois.")
}

test "a wrapped reference isn't a group with outer labels" {
  expect addresses("1 See subsections\n2 (1) to (3) [Repealed]") == "1"
}
