import ./drafts { Count, Item, Move }
import ./review { Row }
import ./samples
import ./versions { Provision }

// The ways to write one line for several provisions.
type Style = range | dash | inclusive | list | range_and_one | one_and_range

fn joined(written: [Text], style: Style, is_french: Bool) -> Text {
  (to, plus, inclusive) = if is_french { ("à", "et", "inclus") } else { ("to", "and", "inclusive") }
  (first, last) = (written[0], written[written.size - 1])
  if written.size == 1 { return first }

  match style {
    :range => "{first} {to} {last}"
    :dash => "{first}–{last}"
    :inclusive => "{first} {to} {last} {inclusive}"
    :list => "{written[..written.size - 1].join(", ")} {plus} {last}"
    :range_and_one => "{joined(written[..written.size - 1], :range, is_french)}, {plus} {last}"
    :one_and_range => "{first}, {joined(written[1..], :range, is_french)}"
  }
}

// Returns whether a label could be either the next letter or the next numeral, as (i) can after
// (h).
fn is_unsettled(path: [Count], next: Count) -> Bool {
  no_numerals_yet = Count { level: next.level - next.level % 2 + 1, ordinal: 0 }
  drafts.fits_two_lists(path + [no_numerals_yet], next)
}

// Each run of like provisions is repealed, on one line if there's a `style`. It's a list where a
// range would leave out decimals, or might be refused.
fn repealed(items: [Item], style: Style?, words: Str, is_french: Bool) -> Text {
  var lines = List<Text>(), path = List<Count>()
  for run in items.chunks_by(it => (it.own().level, it.own().decimal > 0, it.move)) {
    written = run.map(it => it.own().label(is_french))
    if style is some(wanted) {
      needs_list = run[0].own().decimal > 0 or is_unsettled(path, run[0].own())
      lines.push(joined(written, if needs_list { :list } else { wanted }, is_french))
    } else {
      lines.append(written)
    }

    path = run[run.size - 1].path
  }

  lines.map(line => "{line} {words}\n").join("")
}

fn outline_of(english: Str, french: Str) -> List<Row> {
  samples.rows(english, french).map(row => Row {
    ..row,
    english: row.english.map(it => Provision { ..it, line: 0 }),
    french: row.french.map(it => Provision { ..it, line: 0 }),
  })
}

table Note   | words: Str {
  plain      | "[Repealed]"
  cited      | "[Repealed, 2001, c. 4, s. 2]"
  referring  | "[See section 1, l’article 2 and this section]"
  nested     | "[Repealed [sic]] [2001]"
  punctuated | "[Repealed]."
  wrapped    | "[Repealed,\n2001,\nc. 4]"
}

test "a line for several provisions gives the same outline as a line for each" (
  moves: List<Move>,
  english: Style,
  french: Style,
  note: Note,
) {
  set_time_limit(120s)
  items = drafts.build(moves.first_items(12), true)
  each_apart =
    outline_of(repealed(items, none, note.words, false), repealed(items, none, note.words, true))
  together = outline_of(
    repealed(items, english, note.words, false),
    repealed(items, french, note.words, true),
  )
  expect together == each_apart
}
