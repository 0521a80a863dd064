// Judges whether the label that starts a line is more of a mention on the lines above.
import ./citations { Reader }
import ./labels { Label, Level, Reading }
import ./mentions
import ./phrases { Table }
import ./schedules
import ./tokens { Token }

// Returns whether a mention that starts in `above` takes the label that `line` starts with.
// `is_next` says whether a provision with such a label would be the next in its list.
pub fn runs_on(
  above: Str,
  line: Str,
  table: Table,
  is_in_schedule: Bool,
  is_next: fn(Reading) -> Bool,
) -> Bool {
  joined = "{above} {line}"
  mention =
    mentions.find(joined, table).last_where(it => it.start < above.size < it.end) else return false

  // It could be read across the break, so it runs on unless a provision is likelier. These are its
  // words on each side.
  before = without_last_qualifier(tokens.split(joined[mention.start..above.size]), table)
  (after, _) = mentions.split_asides(tokens.split(joined[above.size..mention.end]))

  var last_word = Reader { words: before.last_items(1), table }
  match last_word.read_level() {
    some(:schedule) => not starts_item(line, is_in_schedule)
    some(level) => after[0].label is some(label) and not opens_list(label, level, above, table)
    none if resumes_outer_list(before, after, table, is_next) => false
    none => not may_end_item(before) or goes_on_past_label(before, after, table)
  }
}

// An item may end with "the schedule", just before "2 Montreal".
fn starts_item(line: Str, is_in_schedule: Bool) -> Bool {
  [_, next, ..] = tokens.split(line) else return false
  next.is_capitalized or (is_in_schedule and schedules.counts_as_capital(line[next.start..]))
}

// Takes the level whose word `above` ends with. The words that open a list may end with "each
// subsection" just before (a), or with "that paragraph" just before (i).
fn opens_list(label: Label, level: Level, above: Str, table: Table) -> Bool {
  inner = label.readings.filter(it => level.is_above(it.level))
  inner.size == label.readings.size
    or (inner.any(it => it.ordinal == 1)
      and mentions.find(above, table).any(it => it.end == above.size))
}

// The last item of (1) may end with "paragraph (1)(a) and", just before subsection (2).
fn resumes_outer_list(
  before: [Token],
  after: [Token],
  table: Table,
  is_next: fn(Reading) -> Bool,
) -> Bool {
  after is [only]
    and only.label is some(label)
    and goes_outward(before, label, table)
    and label.readings.any(it => is_next(it))
}

// Returns whether a label is outside both the level that its list names and the label before it.
fn goes_outward(before: [Token], label: Label, table: Table) -> Bool {
  previous = before.last_where(word => word.label is not none)?.label else return false
  for at in reverse 0..before.size {
    var reader = Reader { words: before, table, at }
    named = reader.read_level() else continue
    return label.readings.all(own => {
      own.level.is_above(named) and previous.readings.any(it => own.level.is_above(it.level))
    })
  }

  false
}

// An item of a list may end with "paragraph 3(a)," or with "paragraph 3(a), or".
fn may_end_item(before: [Token]) -> Bool { before.last_items(2).any(word => word.key == ",") }

// A comma alone doesn't bring in a mention's last label, so then more of the list has to follow.
// After ", or", a container will do.
fn goes_on_past_label(before: [Token], after: [Token], table: Table) -> Bool {
  at = after.find_where(word => word.label is none) else return false
  var rest = Reader { words: after, table, at }
  before.last()?.key != "," or rest.eat_separator() or rest.eat(:range)
}

// The comma that ends "or, as the case may be," doesn't end an item.
fn without_last_qualifier(take words: List<Token>, table: Table) -> List<Token> {
  at = words[..words.size - 1].find_last_where(word => word.key == ",") else return words
  var reader = Reader { words, table, at }
  reader.skip_qualifier()
  if reader.at == words.size { words.truncate(at) }
  words
}
