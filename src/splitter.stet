// Splits a bill's lines into passages, one for each label that starts a line or is in a group, and
// for each definition and schedule.
part splitter/amendments, splitter/definitions, splitter/groups, splitter/provisions
part splitter/schedules

import ./citations { Reader }
import ./cleaning { Line }
import ./groups { Group }
import ./labels { Label, Level, Reading, Term }
import ./layout { Amendment, Closing, Definition, Heading, Layout, OwnTerm, Passage, Start }
import ./openings { Opening, read_opening }
import ./phrases { Meaning, Table }
import ./prose { add_words, ends_sentence, is_punctuated, lead_of, starts_sentence }
import ./schedules
import ./sequence
import ./spelling { Number }
import ./terms
import ./tokens
import ./wrapping

type Splitter {
  tables: LineTables,
  undivided: read Set<Reading>,  // The schedules where a Part's heading is only words.
  layout: Layout = Layout {},
  loose: Heading = Heading {},  // Lines that may turn out to be the next provision's heading.
  flow: Flow = :between_sentences,
  quoting: Quoting = :outside,
  sections: Sections = Sections {},
  schedule: OpenSchedule? = none,
  may_define: Bool = false,  // Whether we're in a provision that can hold definitions.
  draft: Draft? = none,
}

// The phrases of the file's language, of the line that's being added, and of the one before it.
type LineTables { own: read Table, line: read Table, above: read Table }

// How the lines so far end. The heading of a schedule or a Part counts as a blank line.
type Flow = mid_sentence | between_sentences | after_blank

// Each line whose index `is_foreign` is read with `other`.
pub fn split(
  lines: [Line],
  own: Table,
  is_foreign: fn(Int) -> Bool,
  other: Table,
  undivided: Set<Reading>,
) -> Layout {
  var splitter = Splitter { tables: LineTables { own, line: own, above: own }, undivided }
  for at in 0..lines.size {
    splitter.tables.above = splitter.tables.line
    splitter.tables.line = if is_foreign(at) { other } else { own }
    splitter.add_line(lines[at..])
  }

  splitter.flush()
  splitter.layout
}

// Adds the first of `lines`.
fn Splitter.add_line(edit self, lines: [Line]) {
  line = lines[0].text
  if line.is_empty() or @open_schedule(lines[0]) or @open_part(line) {
    @flow = :after_blank
    if @quoting == :in_words { @quoting = :outside }
    return
  }

  if not @open_group(lines) and not @open_single(lines) {
    if is_numbered_heading(lines, @tables.line) { @layout.numbered_headings += 1 }
    @add_to_draft(lines[0])
    @add_loose(lines[0])
  }

  if @end_amendment(lines[0]) { @quoting = :at_colon }
  is_finished = @quoting == :at_colon
    or @end_definition(line)
    or ends_sentence(line)
    or (@layout.passages.last() is some(last) and last.is_note())
  @flow = if @loose.text.is_empty() and not is_finished {
    :mid_sentence
  } else {
    :between_sentences
  }
}

// Gives the loose lines to the latest passage.
fn Splitter.flush(edit self) {
  words = replace(edit @loose, Heading {}).text
  if edit @layout.passages.last() is some(passage) {
    passage.extend(words)
  } else {
    add_words(edit @layout.preamble, words)
  }
}

fn Splitter.open(edit self, opening: Opening, line: Line) {
  if opening.section_number() is some(number) {
    @sections.count(number, follows_amendment: @layout.passages.last()?.amends() == true)
    if edit @schedule is some(schedule) and starts_sentence(opening.rest) {
      schedule.has_capitalized_item = true
    }
  }

  starts_quotation = @must_quote()
  @quoting = :outside

  // All the lines before a schedule's first label are its words.
  level = opening.labels[0].readings[0].level
  has_heading = level is :section | :subsection and @layout.passages.last()?.level() != :schedule
  if not has_heading { @flush() }
  if level.is_above(:definition) {
    @may_define = level != :schedule
    @draft = none
  }

  var lead = @layout.passages.last()?.next_lead() else :silent
  for label in opening.labels {
    part_heading = if edit @schedule is some(schedule) {
      schedule.part_heading.take()
    } else {
      none
    }

    heading = replace(edit @loose, Heading {})
    @layout.passages.push(Passage {
      label,
      lead,
      line: line.number,
      indent: line.indent,
      line_index: line.index,
      part_heading,
      heading,
      starts_quotation,
    })

    lead = :opens_list
  }

  @loose.text = opening.rest
  @flush()
}

// Closing words follow a comma or a semicolon, and are set off by a blank line or a smaller indent.
// After that, only a still smaller indent starts those of the list around it.
fn Splitter.look_for_closing(edit self, indent: Int) {
  edit passage = @layout.passages.last() else return
  is_finished_item = passage.last_words().ends_with(",") or passage.last_words().ends_with(";")
  is_set_off = match passage.closings.last() {
    some(inner) if inner.follows != :amendment => indent < inner.indent
    else => @flow != :mid_sentence or indent < passage.indent
  }

  if is_finished_item and is_set_off {
    passage.closings.push(Closing { follows: :list, indent })
    @flow = :mid_sentence
  }
}

// Takes a line that doesn't start a provision.
fn Splitter.add_loose(edit self, line: Line) {
  if @quoting == :at_colon { @quoting = :in_words }

  add_words(edit @loose.text, line.text)
  if @quoting == :in_words {
    @loose.quoted_size = @loose.text.size
  } else {
    @look_for_closing(line.indent)
  }

  if @flow == :mid_sentence or is_punctuated(line.text) { @flush() }
}

// Returns whether the first line is a level's word and a number, with at most a title after them.
fn is_numbered_heading(lines: [Line], table: Table) -> Bool {
  line = lines[0].text
  (_, some(rest)) = line.cut(' ') else return false
  if labels.read(rest) is none or is_punctuated(line) { return false }

  with_next = "{line} {lines.get(1)?.text else ""}"
  words = tokens.split(with_next)
  var reader = Reader { words, table }
  if not words[0].is_capitalized or reader.read_level() is none | some(:definition) { return false }

  match words[reader.at..] {
    [number] => number.is_number()
    [number, next, ..] => number.is_number()
      and (next.is_capitalized
        or next.key is "-" | "–" | "—" | ":"
        or (next.start > line.size and next.label is not none))
    [] => false
  }
}
