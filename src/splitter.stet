// Divides a bill's text into passages, one for each label that starts a line or is in a group, and
// for each definition and schedule.
part splitter/amendments, splitter/definitions, splitter/groups, splitter/provisions
part splitter/schedules, switching

import ./citations { Reader }
import ./cleaning { Line }
import ./filling
import ./groups { Group }
import ./labels { Label, Level, Part, Reading, Term }
import ./layout { Amendment, Closing, Definition, Heading, Layout, OwnTerm, Passage, Start }
import ./mentions
import ./openings { Opening, read_opening }
import ./phrases { Language, Meaning, Table, Tables }
import ./prose { add_words, ends_sentence, is_punctuated, lead_of, starts_sentence }
import ./quotations
import ./schedules
import ./sequence
import ./terms
import ./tokens

type Splitter {
  own_table: read Table,         // For the file's language.
  table: read Table,             // For the line that's being added.
  table_above: read Table,       // For the one before it.
  undivided: read Set<Reading>,  // The schedules where a Part's heading is only words.
  line_index: Int = 0,
  layout: Layout = Layout {},
  last_section: Int = 0,
  is_mid_sentence: Bool = false,
  loose: Heading = Heading {},  // Lines that may turn out to be the next provision's heading.
  follows_blank: Bool = false,
  schedule: Reading? = none,           // The one that we're in, with its number in digits.
  part_heading: Part? = none,          // The latest, if no label has followed it yet.
  has_capitalized_item: Bool = false,  // Since the latest heading of a schedule or a Part.
  may_define: Bool = false,            // Whether we're in a provision that can hold definitions.
  draft: Draft? = none,
  is_at_quotation: Bool = false,     // Whether the latest line ended with an amendment's colon.
  is_in_quoted_words: Bool = false,  // Whether words followed that, and no blank line or label yet.
  // The bill's own last section, while the latest may be a quoted one.
  amending_section: Int? = none,
}

// Each line whose index `is_foreign` is read with `other`.
fn divide(
  lines: [Line],
  own: Table,
  is_foreign: fn(Int) -> Bool,
  other: Table,
  undivided: Set<Reading>,
) -> Layout {
  var splitter = Splitter { own_table: own, table: own, table_above: own, undivided }
  for at in 0..lines.size {
    splitter.line_index = at
    splitter.table_above = splitter.table
    splitter.table = if is_foreign(at) { other } else { own }
    splitter.add_line(lines[at..])
  }

  splitter.flush()
  filling.fill_ranges(edit splitter.layout)
  quotations.mark(edit splitter.layout.passages)
  splitter.layout
}

// Adds the first of `lines`.
fn Splitter.add_line(edit self, lines: [Line]) {
  line = lines[0].text
  if line.is_empty() or @open_schedule(lines[0]) or @open_part(line) {
    @is_mid_sentence = false
    @is_in_quoted_words = false
    @follows_blank = true
    return
  }

  if not @open_group(lines) and not @open_single(lines) {
    if is_numbered_heading(lines, @table) { @layout.numbered_headings += 1 }
    @add_to_draft(lines[0])
    @add_loose(lines[0])
  }

  @follows_blank = false
  @is_at_quotation = @end_amendment(line)
  is_finished = @is_at_quotation
    or @end_definition(line)
    or ends_sentence(line)
    or (@layout.passages.last() is some(last) and last.is_note())
  @is_mid_sentence = @loose.text.is_empty() and not is_finished
}

// Gives the loose lines to the latest passage.
fn Splitter.flush(edit self) {
  words = replace(edit @loose, Heading {}).text
  if edit @layout.passages.last() is some(passage) {
    passage.extend(words)
  } else {
    add_words(edit @layout.preamble, words)
  }
}

fn Splitter.open(edit self, opening: Opening, line: Line) {
  if opening.section_number() is some(number) {
    @count_section(number)
    if starts_sentence(opening.rest) { @has_capitalized_item = true }
  }

  starts_quotation = @must_quote()
  @is_at_quotation = false
  @is_in_quoted_words = false

  // All the lines before a schedule's first label are its words.
  level = opening.labels[0].readings[0].level
  has_heading = level is :section | :subsection and @layout.passages.last()?.level() != :schedule
  if not has_heading { @flush() }
  if level.is_above(:definition) {
    @may_define = level != :schedule
    @draft = none
  }

  var lead = @layout.passages.last()?.next_lead() else :silent
  for label in opening.labels {
    part_heading = @part_heading.take()
    heading = replace(edit @loose, Heading {})
    @layout.passages.push(Passage {
      label,
      lead,
      line: line.number,
      indent: line.indent,
      line_index: @line_index,
      part_heading,
      heading,
      starts_quotation,
    })

    lead = :opens_list
  }

  @loose.text = opening.rest
  @flush()
}

// Closing words follow a comma or a semicolon, and are set off by a blank line or a smaller indent.
// After that, only a still smaller indent starts those of the list around it.
fn Splitter.look_for_closing(edit self, indent: Int) {
  edit passage = @layout.passages.last() else return
  is_finished_item = passage.last_words().ends_with(",") or passage.last_words().ends_with(";")
  is_set_off = match passage.closings.last() {
    some(inner) if inner.follows != :amendment => indent < inner.indent
    else => not @is_mid_sentence or indent < passage.indent
  }

  if is_finished_item and is_set_off {
    passage.closings.push(Closing { follows: :list, indent })
    @is_mid_sentence = true
  }
}

// Takes a line that doesn't start a provision.
fn Splitter.add_loose(edit self, line: Line) {
  if @is_at_quotation { @is_in_quoted_words = true }

  add_words(edit @loose.text, line.text)
  if @is_in_quoted_words {
    @loose.quoted_size = @loose.text.size
  } else {
    @look_for_closing(line.indent)
  }

  if @is_mid_sentence or is_punctuated(line.text) { @flush() }
}

// Returns whether the first line is a level's word and a number, with at most a title after them.
fn is_numbered_heading(lines: [Line], table: Table) -> Bool {
  line = lines[0].text
  (_, some(rest)) = line.cut(' ') else return false
  if labels.read(rest) is none or is_punctuated(line) { return false }

  with_next = "{line} {lines.get(1)?.text else ""}"
  words = tokens.split(with_next)
  var reader = Reader { words, table }
  if not words[0].is_capitalized or reader.read_level() is none | some(:definition) { return false }

  match words[reader.at..] {
    [number] => number.is_number()
    [number, next, ..] => number.is_number()
      and (next.is_capitalized
        or next.key is "-" | "–" | "—" | ":"
        or (next.start > line.size and next.label is not none))
    [] => false
  }
}
