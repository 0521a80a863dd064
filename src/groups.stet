// A group is one line that stands for several provisions, such as "2 to 4 and 6 [Repealed]".
import ./citations { Reader }
import ./labels { Label, Level, Reading }
import ./phrases { Table }
import ./sequence
import ./tokens

const max_range_size = 1000  // This limit is the owner's.

pub table RangeFault | reason: Str {
  backward           | "runs backward"
  too_long           | "stands for more than 1,000 provisions"
  unsettled          | "could be of letters or of numerals"
}

// One label, or a range of them if there's a `last`.
pub data Member { first: Label, last: Label? = none }

// `outer` has the labels of the provisions around the members, such as the 4 of "4 (1) to (3)".
pub data Group { outer: List<Label>, members: List<Member>, has_period: Bool }
  where members.size > 0

// Returns none unless `text` is just any outer labels, two or more of one level, and what joins
// them.
pub fn read(text: Str, table: Table) -> Group? {
  words = tokens.split(text)
  var reader = Reader { words, table }, members = List<Member>()
  outer = eat_outer_labels(edit reader)
  while members.is_empty() or reader.eat_separator() {
    var member = Member { first: try eat_label(edit reader) }
    if reader.eat(:range) {
      member.last = try eat_label(edit reader)
      reader.skip_inclusive()
    }

    members.push(member)
  }

  levels = labels.levels.filter(level => members.all(member => member.fits(level)))
  is_single = members.size == 1 and members[0].last is none
  if reader.at < words.size or levels.is_empty() or is_single { return none }

  Group { outer, members: members.map(it => it.narrowed(levels)), has_period: words[1].key == "." }
}

// Reads each label that's directly followed by one that could be inside it.
fn eat_outer_labels(edit reader: Reader) -> List<Label> {
  var outer = List<Label>(), ahead = copy reader
  while eat_label(edit ahead) is some(label) and ahead.words.get(ahead.at)?.label is some(next) {
    if not next.readings.any(it => label.readings[0].level.is_above(it.level)) { break }

    outer.push(label)
    reader.at = ahead.at
  }

  outer
}

fn eat_label(edit reader: Reader) -> Label? {
  word = try reader.words.get(reader.at)
  label = try word.label
  reader.at += 1
  if word.is_number() and reader.words.get(reader.at)?.key == "." { reader.at += 1 }
  label
}

fn Member.fits(self, level: Level) -> Bool {
  [@first, @last else @first].all(label => label.readings.any(it => it.level == level))
}

// A range can only be counted out at one of its line's `levels`. Any other label keeps all of its
// readings, as it would on a line of its own.
fn Member.narrowed(self, levels: [Level]) -> Member {
  last = @last else return self
  if last == @first { return Member { first: last } }

  ends =
    [@first, last].map(end => Label { readings: end.readings.filter(it => levels.has(it.level)) })
  Member { first: ends[0], last: ends[1] }
}

// Returns a range's two ends, and each label without a decimal between them.
pub fn count_out(first: Reading, last: Reading) -> List<Reading> {
  claim if succeeds {
    result.first() == first and result.last() == last and result.size <= 1000
  }

  claim if succeeds {
    every it: Reading {
      result.has(it) == (it == first or it == last or is_whole_between(it, first, last))
    }
  }

  if first.level != last.level { fail RangeFault.unsettled }
  if sequence.fit(first, last) == :out_of_order { fail RangeFault.backward }

  // 4 comes before 4.1.
  last_between = if last.insertion.is_empty() { last.ordinal - 1 } else { last.ordinal }
  if last_between - first.ordinal > max_range_size - 2 { fail RangeFault.too_long }

  var readings: List<Reading> = [first]
  for before in first.ordinal..last_between {
    invariant every it: Reading {
      readings.has(it)
        == (it == first or (is_whole_between(it, first, last) and it.ordinal <= before))
    }

    readings.push(Reading { ..first, ordinal: before + 1, insertion: "" })
  }

  readings + [last]
}

spec fn is_whole_between(reading: Reading, first: Reading, last: Reading) -> Bool {
  reading.level == first.level
    and reading.name == first.name
    and reading.is_quoted == first.is_quoted
    and reading.insertion == ""
    and first.ordinal < reading.ordinal
    and (reading.ordinal < last.ordinal
      or (reading.ordinal == last.ordinal and last.insertion != ""))
}

// Returns whether there are square brackets, and only punctuation outside them.
pub fn is_bracketed(words: Str) -> Bool {
  var depth = 0
  for byte in words.bytes {
    match byte {
      '[' => depth += 1
      ']' if depth > 0 => depth -= 1
      ' ' | '.' | ',' | ';' => {}
      else => if depth == 0 { return false }
    }
  }

  depth == 0 and words.starts_with("[")
}
