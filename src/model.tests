// Builds a bill whose structure and references are known, writes it out in both languages, and
// checks that the whole program finds them again.
import ./phrases
import ./review { Row, Side }
import ./samples
import ./versions

type Depth = Int where 0 <= it <= 3
type Width = Int where 24 <= it <= 90

// The next provision is at this depth if it can be. `run` repeats it, to get as far as (i) and (v).
data Move { depth: Depth, run: Depth, is_inserted: Bool, from: u8, length: Depth }

data Item { stems: List<Text>, from: Int, length: Int }

fn Item.depth(self) -> Int { @stems.size - 1 }

const numerals = "i ii iii iv v vi vii viii ix x xi xii"

fn stem_of(depth: Int, ordinal: Int) -> Text? {
  match depth {
    2 => try "abcdefghijklmnopqrstuvwxyz".slice(ordinal - 1, ordinal)
    3 => try numerals.words().get(ordinal - 1)
    else => "{ordinal}"
  }
}

fn build(moves: [Move]) -> List<Item> {
  var items = List<Item>(), stems = List<Text>(), counts = List<(Int, Int)>()
  for move in moves.first_items(30) {
    depth = min(move.depth, stems.size)
    for _ in 0..=move.run * 2 {
      (ordinal, decimal) = counts.get(depth) else (0, 0)
      count = if move.is_inserted and ordinal > 0 {
        (ordinal, decimal + 1)
      } else {
        (ordinal + 1, 0)
      }

      stem = stem_of(depth, count.0) else break
      counts.truncate(depth)
      counts.push(count)
      stems.truncate(depth)
      stems.push(if count.1 == 0 { stem } else { "{stem}.{count.1}" })
      items.push(Item { stems, from: move.from, length: move.length })
    }
  }

  items
}

fn label(depth: Int, stem: Str, is_french: Bool) -> Text {
  if depth == 0 { stem } else if depth == 2 and is_french { "{stem})" } else { "({stem})" }
}

fn Item.name(self, is_french: Bool = false) -> Text {
  var name = ""
  for depth, stem in @stems { name.add(label(depth, stem, is_french)) }
  name
}

// An item refers to a few provisions that are next to each other in one list.
fn targets_of(item: Item, items: [Item]) -> List<Item> {
  start = item.from % items.size
  parent = items[start].stems[..items[start].depth()]
  copy items[start..].filter(it => it.stems[..it.depth()] == parent).first_items(item.length + 1)
}

// The English uses a range, and the French a list.
fn mention(targets: [Item], is_french: Bool) -> Text {
  (first, last) = (targets[0], targets[targets.size - 1])
  if is_french {
    noun = "articles paragraphes alinéas sous-alinéas".words().list()[first.depth()]
    return "Vu les {noun} {targets.map(it => it.name(is_french)).join(" et ")} qui précèdent"
  }

  noun = "sections subsections paragraphs subparagraphs".words().list()[first.depth()]
  "As in {noun} {first.name()} to {label(last.depth(), last.stems[last.depth()], false)}"
}

fn write(items: [Item], is_french: Bool, width: Int) -> Text {
  var text = ""
  for at, item in items {
    next_depth = items.get(at + 1)?.depth() else 0
    ending = if next_depth > item.depth() { ":" } else if next_depth < 2 { "." } else { ";" }
    var line = label(item.depth(), item.stems[item.depth()], is_french)
    for word in "{mention(targets_of(item, items), is_french)}{ending}".words() {
      if line.size + word.size > width { text.add("{replace(edit line, "")}\n") }
      line.add(" {word}")
    }

    text.add("{line}\n")
  }

  text
}

fn rows_of(english: Str, french: Str) -> List<Row> {
  (first, second) = versions.read_both(samples.english(english), samples.french(french))
  rows = review.review(
    Side.new(:english, first, phrases.parse(phrases.english)),
    Side.new(:french, second, phrases.parse(phrases.french)),
  )
  copy rows[1..]
}

// Returns whether a label was reported as ambiguous, in which case the rest of the outline rests on
// a provisional reading. That may only happen where the label could go on with either list, as (v)
// can after (u)(iv) and (i.1) after (i)(i), and one of the two readings has to be the true one.
fn check_ambiguity(rows: [Row], items: [Item]) -> Bool {
  at = rows.find_where(row => row.english?.rival is not none) else return false
  above = items[at - 1].stems[2..].map(stem => stem.cut('.').0).join(" ")
  expect above is "u iv" | "w ix" | "i i" | "v v" | "x x"

  name = items[at].name()
  expect name == rows[at].address.written() or name == rows[at].english?.rival?.written()
  expect rows[..at].map(row => row.address.written()) == items[..at].map(item => item.name())
  true
}

test "a well-drafted bill is read as it was built, wherever its lines wrap" (
  moves: List<Move>,
  english_width: Width,
  french_width: Width,
) {
  set_time_limit(120s)
  items = build(moves)
  rows = rows_of(write(items, false, english_width), write(items, true, french_width))
  if check_ambiguity(rows, items) { return }

  expect rows.map(row => row.address.written()) == items.map(item => item.name())
  expect review.agree(rows)
  for at, row in rows {
    expect row.shared_targets.map(it => it.written())
      == targets_of(items[at], items).map(it => it.name())
  }
}

test "a changed reference is reported at its own provision" (
  moves: List<Move>,
  choice: u16,
  from: u8,
) {
  set_time_limit(120s)
  items = build(moves.first_items(8))
  if items.is_empty() { return }

  var changed = copy items
  at = Int(choice) % items.size
  changed[at].from = from
  rows = rows_of(write(items, false, 80), write(changed, true, 80))
  if check_ambiguity(rows, items) { return }

  is_same = Int(from) % items.size == items[at].from % items.size
  expect rows.size == items.size
  for position, row in rows {
    differs = row.problems.any(problem => problem is :references_differ(..))
    expect differs == (position == at and not is_same)
  }
}

test "a range is expanded by the provisional reading of an ambiguous label" {
  bill = "1 A:\n(h) b;\n(i) c:\n(i) d;\n(i.1) e;\n(j) f.\n2 "
  rows = rows_of("{bill}Paragraphs 1(h) to (j).", "{bill}Alinéas 1h) à j).")
  expect rows[4].english?.rival?.written() == "1(i)(i.1)"
  expect rows[6].shared_targets.map(it => it.written()) == ["1(h)", "1(i)", "1(i.1)", "1(j)"]
}
