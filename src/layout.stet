// Divides a bill's text into passages, one for each label that starts a line or is in a group, and
// for each definition and schedule.
part defining, switching

import ./citations { Reader }
import ./cleaning { Line }
import ./filling
import ./groups { Group, RangeFault }
import ./labels { Label, Level, Part, Reading, Term }
import ./mentions
import ./nesting { Lead }
import ./openings { Opening, read_opening }
import ./parts { Parts }
import ./phrases { Language, Meaning, Table, Tables }
import ./prose { add_words, ends_sentence, is_punctuated, lead_of, starts_sentence }
import ./quotations
import ./schedules
import ./sequence
import ./terms
import ./tokens

// A label and its own words, with single spaces between them.
pub data Passage {
  label: Label,
  lead: Lead,
  line: Int,
  indent: Int,
  line_index: Int = 0,         // Which Line has its label. Several may have the same number.
  colon_index: Int = 0,        // Which one ends with its colon, if it amends.
  part_heading: Part? = none,  // The last between it and the label above, in a schedule.
  heading: Text = "",
  quoted_size: Size = 0,  // How many of the heading's first bytes an amendment above it quotes.
  text: Text = "",
  closings: List<Closing> = [],  // Of the lists that end here, from the inside out.
  starts: List<Start> = [],  // Where it may start, if it's a definition.
  term_keys: List<Text> = [],  // What it may be called in its own language, once it's been paired.
  repeats_term: Bool = false,
  stands_alone: Bool = false,         // It's a definition that's marked for this version only.
  amends: Bool = false,               // It says that a quotation follows.
  amended_version: Language? = none,  // The one version that it names before that.
  starts_quotation: Bool = false,     // It's quoted, whatever its label.
}

// Words that finish a sentence after its list, as "is guilty of an offence" often does in English.
// Whatever follows a definition's end, or an amendment's colon, is kept in the same way.
pub data Closing { follows: Boundary, indent: Int = 0, text: Text = "" }

pub type Boundary = list | definition | amendment

// A letter that may be a numeral counts as a letter.
pub fn Passage.level(self) -> Level { @label.readings[0].level }

pub fn Passage.is_quoted(self) -> Bool { @label.readings[0].is_quoted }

fn Passage.last_words(self) -> Str {
  if @closings.last() is some(closing) { closing.text } else { @text }
}

fn Passage.all_words(self) -> Text { ([@text] + @closings.map(it => it.text)).join(" ") }

// Adds words after all those that it has.
pub fn Passage.extend(edit self, words: Str) {
  if words.is_empty() { return }
  if @amends and @closings.all(it => it.follows != :amendment) {
    @closings.push(Closing { follows: :amendment })
  }

  if edit @closings.last() is some(closing) {
    add_words(edit closing.text, words)
  } else {
    add_words(edit @text, words)
  }
}

fn Passage.next_lead(self) -> Lead {
  if @ends_definition() { :ends_definition } else { lead_of(@last_words()) }
}

// A note such as "[Repealed]" stands for a whole provision, and has no period.
fn Passage.is_note(self) -> Bool { @text.starts_with("[") and @text.ends_with("]") }

// A group's range that can't be counted out. Only its ends have passages.
pub data BadRange { line: Int, fault: RangeFault }

pub data Layout {
  preamble: Text = "",
  passages: List<Passage> = [],
  bad_ranges: List<BadRange> = [],
  numbered_headings: Size = 0,  // How many lines such as "DIVISION 1" read as references.
  parts: Parts = Parts(),
}

pub fn Layout.has_only_labels(self) -> Bool { @passages.all(it => labels.levels.has(it.level())) }

// Returns whether an amendment names only that language's version.
pub fn Layout.quotes_in(self, language: Language) -> Bool {
  @passages.any(it => it.amended_version == language)
}

// How far past the last section a number can be, and still look like part of the sequence.
const near_sections = 5

type Splitter {
  own_table: read Table,         // For the file's language.
  table: read Table,             // For the line that's being added.
  table_above: read Table,       // For the one before it.
  undivided: read Set<Reading>,  // The schedules where a Part's heading is only words.
  line_index: Int = 0,
  layout: Layout = Layout {},
  last_section: Int = 0,
  is_mid_sentence: Bool = false,
  loose: Text = "",  // Unpunctuated lines between sentences, which may turn out to be a heading.
  quoted_size: Size = 0,  // How many of their first bytes an amendment quotes.
  follows_blank: Bool = false,
  schedule: Reading? = none,           // The one that we're in, with its number in digits.
  part_heading: Part? = none,          // The latest, if no label has followed it yet.
  has_capitalized_item: Bool = false,  // Since the latest heading of a schedule or a Part.
  may_define: Bool = false,            // Whether we're in a provision that can hold definitions.
  draft: Draft? = none,
  is_at_quotation: Bool = false,  // Whether the latest line ended with an amendment's colon.
  is_in_quoted_words: Bool = false,  // Whether words followed that, and no blank line or label yet.
  may_quote_bare_words: Bool = false,  // Whether the latest amendment's own words allow for that.
  // The bill's own last section, while the latest may be a quoted one.
  amending_section: Int? = none,
}

fn Splitter.is_near(self, number: Int) -> Bool {
  comes_soon_after(number, @last_section) or comes_soon_after(number, @amending_section)
}

fn comes_soon_after(number: Int, section: Int?) -> Bool {
  section is some(earlier) and 0 <= number - earlier <= near_sections
}

fn Splitter.has_capital(self, opening: Opening) -> Bool {
  is_item =
    @schedule is not none and opening.labels.size == 1 and opening.section_number() is not none
  starts_sentence(opening.rest) or (is_item and schedules.counts_as_capital(opening.rest))
}

// A wrapped line can start with a number too, as in "30 days". So a section needs two signs of
// three.
fn Splitter.is_section(self, number: Int, opening: Opening) -> Bool {
  // A sentence may end with a number too, as in "set out in Schedule 2."
  ends_it = @is_mid_sentence and opening.rest.is_empty()
  signs = [
    not @is_mid_sentence or @is_next_in_plain_list(number),
    (opening.has_period and not ends_it) or opening.labels.size > 1 or @has_capital(opening),
    @is_near(number),
  ]
  signs.count(sign => sign) >= 2
}

// A schedule's items may have neither capitals nor periods, as in "1 apples" and "2 pears". Such a
// list may have "2,4-D" too, so that only has a capital if an earlier item has a real one.
fn Splitter.is_next_in_plain_list(self, number: Int) -> Bool {
  @schedule is not none
    and number - @last_section <= 1
    and @layout.passages.last() is some(item)
    and item.level() == :section
    and not item.text.is_empty()
    and not starts_sentence(item.text)
    and not (@has_capitalized_item and schedules.counts_as_capital(item.text))
}

// Returns whether a label could be the next of an open list. Nothing is nested yet, so this looks
// past labels such as (i), which may be further in.
fn Splitter.is_next(self, reading: Reading) -> Bool {
  for passage in reverse @layout.passages {
    earlier = passage.label.readings
    if earlier.any(it => it.level == reading.level and sequence.fit(it, reading) == :in_sequence) {
      return true
    }

    if earlier.all(it => not reading.level.is_above(it.level)) { break }
  }

  false
}

fn Splitter.runs_on(self, above: Str, line: Str, is_next: fn(Reading) -> Bool) -> Bool {
  mentions.runs_on(above, line, @table_above, @schedule is not none, is_next)
}

// Returns whether the line's label belongs to a reference that began on the lines above.
fn Splitter.is_wrapped_reference(self, line: Str, opening: Opening) -> Bool {
  if @is_mid_sentence {
    above = @layout.passages.last()?.last_words() else @layout.preamble
    @runs_on(above, line, it => @is_next(it))
  } else {
    // These lines may be a heading, such as "Application of section".
    not @has_capital(opening) and @runs_on(@loose, line, it => @is_next(it))
  }
}

fn Splitter.is_provision(self, line: Str, opening: Opening) -> Bool {
  if @is_at_quotation { return true }
  if opening.section_number() is some(number) and not @is_section(number, opening) { return false }

  not @is_wrapped_reference(line, opening)
}

// Gives the loose lines to the latest passage.
fn Splitter.flush(edit self) {
  words = replace(edit @loose, "")
  @quoted_size = 0
  if edit @layout.passages.last() is some(passage) {
    passage.extend(words)
  } else {
    add_words(edit @layout.preamble, words)
  }
}

fn Splitter.count_section(edit self, number: Int) {
  if @layout.passages.last()?.amends == true {
    @amending_section = @last_section
  } else if comes_soon_after(number, @amending_section)
      and not comes_soon_after(number, @last_section) {
    @amending_section = none
  }

  @last_section = number
}

// Takes any line, once it's been added, and returns whether a quotation follows it.
fn Splitter.end_amendment(edit self, line: Str) -> Bool {
  edit passage = @layout.passages.last() else return false
  if not line.ends_with(":") or passage.amends or @draft?.above.ends_definition() == true {
    return false
  }

  words = passage.all_words()
  passage.amends = @table.finds(words, it => it == :link(:amends))
  if not passage.amends { return false }

  passage.amended_version = @own_table.only_version(words)
  passage.colon_index = @line_index
  @may_quote_bare_words = @table.finds(words, takes_bare_words)
  @draft = none
  true
}

// An amendment to a heading or a schedule may quote words with no label or punctuation.
fn takes_bare_words(meaning: Meaning) -> Bool {
  meaning is :link(:fragment | :annex) | :labeled(:schedule)
}

// A heading may come before the first quoted label. Other words may be all that's quoted.
fn Splitter.must_quote(self) -> Bool {
  @is_at_quotation
    or (@layout.passages.last() is some(passage)
      and passage.amends
      and passage.last_words().ends_with(":")
      and not @may_quote_bare_words
      and not passage.closings.any(it => @table_above.finds(it.text, takes_bare_words)))
}

fn Splitter.open(edit self, opening: Opening, line: Line) {
  if opening.section_number() is some(number) {
    @count_section(number)
    if starts_sentence(opening.rest) { @has_capitalized_item = true }
  }

  starts_quotation = @must_quote()
  @is_at_quotation = false
  @is_in_quoted_words = false

  // All the lines before a schedule's first label are its words.
  level = opening.labels[0].readings[0].level
  has_heading = level is :section | :subsection and @layout.passages.last()?.level() != :schedule
  if not has_heading { @flush() }
  if level.is_above(:definition) {
    @may_define = level != :schedule
    @draft = none
  }

  var lead = @layout.passages.last()?.next_lead() else :silent
  for label in opening.labels {
    part_heading = @part_heading.take()
    heading = replace(edit @loose, "")
    quoted_size = replace(edit @quoted_size, 0)
    @layout.passages.push(Passage {
      label,
      lead,
      line: line.number,
      indent: line.indent,
      line_index: @line_index,
      part_heading,
      heading,
      quoted_size,
      starts_quotation,
    })

    lead = :opens_list
  }

  @loose = opening.rest
  @flush()
}

// Returns false if the first line doesn't start a provision.
fn Splitter.open_single(edit self, lines: [Line]) -> Bool {
  line = lines[0]
  opening = read_opening(line.text) else return false
  if not @is_provision(line.text, opening) { return false }
  if opening.section_number() is some(number) and @is_in_definition(number, opening, lines) {
    return false
  }

  @open(opening, line)
  true
}

fn Splitter.restart_items(edit self) {
  @last_section = 0
  @has_capitalized_item = false
}

// Returns false if the line isn't a schedule's heading.
fn Splitter.open_schedule(edit self, line: Line) -> Bool {
  reading = schedules.read_heading(line.text, @own_table) else return false
  @open(Opening { labels: [Label { readings: [reading] }], has_period: false, rest: "" }, line)
  @schedule = schedules.in_digits(reading)
  @restart_items()
  @amending_section = none
  true
}

// Returns false if the line doesn't start a Part of a schedule.
fn Splitter.open_part(edit self, line: Str) -> Bool {
  schedule = @schedule else return false
  part = schedules.read_part_heading(line, @own_table) else return false
  if @undivided.has(schedule) or @must_quote() { return false }

  // Like any line above a schedule's first label, it's one of the schedule's words.
  if @layout.passages.last()?.level() == :schedule { add_words(edit @loose, line) }

  @flush()
  @layout.parts.add(schedule, part)
  @part_heading = part
  @restart_items()
  @draft = none
  true
}

// Returns whether the first line starts with a label, and has brackets on it or just below it.
fn may_be_group(lines: [Line]) -> Bool {
  (lines[0].text.has('[') or (lines.get(1) is some(next) and next.text.starts_with("[")))
    and labels.read(lines[0].text) is not none
}

// Returns a group's words, which may wrap from `start` onto the lines below.
fn group_words(start: Str, below: [Line]) -> Text? {
  var words: Text = start, depth = start.count("[") - start.count("]")
  for at, line in below {
    is_closed = depth <= 0 and not words.is_empty()
    if is_closed or line.text.is_empty() or may_be_group(below[at..]) { break }

    add_words(edit words, line.text)
    depth += line.text.count("[") - line.text.count("]")
  }

  if groups.is_bracketed(words) { words } else { none }
}

// Returns false if the first line isn't a group. For now, a range gets passages only for its ends.
fn Splitter.open_group(edit self, lines: [Line]) -> Bool {
  if not may_be_group(lines) { return false }

  line = lines[0]
  (written, _) = line.text.cut('[')
  rest = line.text[written.size..]
  Group { outer, members, has_period } = groups.read(written, @table) else return false
  words = group_words(rest, lines[1..]) else return false

  // Whether this is a wrapped line is judged as if it had only its first member.
  alone = Opening { labels: outer + [members[0].first], has_period, rest }
  start = alone.labels.map(it => it.readings[0].written()).join("")
  if not @is_provision("{start} {rest}", alone) { return false }

  for at, member in members {
    own: List<Label> = if at == 0 { alone.labels } else { [member.first] }
    @open(Opening { labels: own, has_period, rest: words }, line)
    if member.last is some(last) {
      @open(Opening { labels: [last], has_period, rest: words }, line)
      @layout.passages[@layout.passages.size - 1].lead = :ends_range
    }
  }

  // The last passage gets any wrapped words in the usual way, as their lines are added.
  @layout.passages[@layout.passages.size - 1].text = rest
  true
}

// Closing words follow a comma or a semicolon, and are set off by a blank line or a smaller indent.
// After that, only a still smaller indent starts those of the list around it.
fn Splitter.look_for_closing(edit self, indent: Int) {
  edit passage = @layout.passages.last() else return
  is_finished_item = passage.last_words().ends_with(",") or passage.last_words().ends_with(";")
  is_set_off = match passage.closings.last() {
    some(inner) if inner.follows != :amendment => indent < inner.indent
    else => not @is_mid_sentence or indent < passage.indent
  }

  if is_finished_item and is_set_off {
    passage.closings.push(Closing { follows: :list, indent })
    @is_mid_sentence = true
  }
}

// Takes a line that doesn't start a provision.
fn Splitter.add_loose(edit self, line: Line) {
  if @is_at_quotation { @is_in_quoted_words = true }

  add_words(edit @loose, line.text)
  if @is_in_quoted_words { @quoted_size = @loose.size } else { @look_for_closing(line.indent) }
  if @is_mid_sentence or is_punctuated(line.text) { @flush() }
}

// Returns whether the first line is a level's word and a number, with at most a title after them.
fn is_numbered_heading(lines: [Line], table: Table) -> Bool {
  line = lines[0].text
  (_, some(rest)) = line.cut(' ') else return false
  if labels.read(rest) is none or is_punctuated(line) { return false }

  with_next = "{line} {lines.get(1)?.text else ""}"
  words = tokens.split(with_next)
  var reader = Reader { words, table }
  if not words[0].is_capitalized or reader.read_level() is none | some(:definition) { return false }

  match words[reader.at..] {
    [number] => number.is_number()
    [number, next, ..] => number.is_number()
      and (next.is_capitalized
        or next.key is "-" | "–" | "—" | ":"
        or (next.start > line.size and next.label is not none))
    [] => false
  }
}

// Adds the first of `lines`.
fn Splitter.add_line(edit self, lines: [Line]) {
  line = lines[0].text
  if line.is_empty() or @open_schedule(lines[0]) or @open_part(line) {
    @is_mid_sentence = false
    @is_in_quoted_words = false
    @follows_blank = true
    return
  }

  if not @open_group(lines) and not @open_single(lines) {
    if is_numbered_heading(lines, @table) { @layout.numbered_headings += 1 }
    @add_to_draft(lines[0])
    @add_loose(lines[0])
  }

  @follows_blank = false
  @is_at_quotation = @end_amendment(line)
  is_finished = @is_at_quotation
    or @end_definition(line)
    or ends_sentence(line)
    or (@layout.passages.last() is some(last) and last.is_note())
  @is_mid_sentence = @loose.is_empty() and not is_finished
}

// Each line whose index `is_foreign` is read with `other`.
fn divide(
  lines: [Line],
  own: Table,
  is_foreign: fn(Int) -> Bool,
  other: Table,
  undivided: Set<Reading>,
) -> Layout {
  var splitter = Splitter { own_table: own, table: own, table_above: own, undivided }
  for at in 0..lines.size {
    splitter.line_index = at
    splitter.table_above = splitter.table
    splitter.table = if is_foreign(at) { other } else { own }
    splitter.add_line(lines[at..])
  }

  splitter.flush()
  filling.fill_ranges(edit splitter.layout)
  quotations.mark(edit splitter.layout.passages)
  splitter.layout
}
