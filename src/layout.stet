// Divides a bill's text into passages, one for each label that starts a line.
import unicode
import ./labels { Label }
import ./mentions
import ./nesting { Lead }
import ./phrases { Table }

// A label and its own words, with single spaces between them.
pub data Passage {
  label: Label,
  lead: Lead,
  line: Int,
  indent: Int,
  heading: Text = "",
  text: Text = "",
  closings: List<Closing> = [],  // Of the lists that end here, from the inside out.
}

// Words that finish a sentence after its list, as "is guilty of an offence" often does in English.
pub data Closing { indent: Int, text: Text = "" }

fn Passage.last_words(self) -> Str {
  if @closings.last() is some(closing) { closing.text } else { @text }
}

// A note such as "[Repealed]" stands for a whole provision, and has no period.
fn Passage.is_note(self) -> Bool { @text.starts_with("[") and @text.ends_with("]") }

pub data Layout { preamble: Text = "", passages: List<Passage> = [] }

// How far past the last section a number can be, and still look like part of the sequence.
const near_sections = 5

// The labels that start a line, as in "5. (1) The Minister", and the words after them.
type Opening { labels: List<Label>, has_period: Bool, rest: Str }

fn read_opening(line: Str) -> Opening? {
  var found_labels = List<Label>(), has_period = false, rest = line
  var opening: Opening? = none
  while labels.read(rest) is some(found) {
    is_section = found.label.readings[0].level == :section
    if is_section and not found_labels.is_empty() { break }

    found_labels.push(found.label)
    rest = rest[found.size..]
    if is_section and rest.starts_with(".") {
      has_period = true
      rest = unicode.split_prefix_where(rest[1..], c => c is '-' | '–' | '—').1
    }

    // A label has to stand apart from what follows it, unlike those in "(2), the Minister" and
    // "1er". Before words, its own bracket or period is enough.
    is_closed = has_period or not is_section
    if rest.is_empty() or rest.starts_with(" ") or (is_closed and starts_with_words(rest)) {
      rest = rest.trim_start()
      opening = Opening { labels: found_labels, has_period, rest }
    }
  }

  opening
}

fn starts_with_words(text: Str) -> Bool {
  (first, _) = text.decode_char(0) else return false
  (unicode.is_letter(first) or first is '[' | '“' | '«') and labels.read(text) is none
}

fn Opening.section_number(self) -> Int? {
  first = @labels[0].readings[0]
  if first.level == :section { first.ordinal } else { none }
}

fn starts_sentence(text: Str) -> Bool {
  (first, _) = text.trim_prefix("[").decode_char(0) else return false
  unicode.is_upper(first) or first is '"' | '“' | '«'
}

fn ends_sentence(line: Str) -> Bool {
  unicode.trim_where(line, c => c is ')' | ']' | '"' | '”' | '»' | ' ').ends_with(".")
}

fn lead_of(text: Str) -> Lead {
  if text.ends_with(":") { return :opens_list }

  // One word may come after the semicolon, as in "; and".
  (_, some(after)) = text.cut_last(';') else return :silent
  if after.words().count() <= 1 { :ends_item } else { :silent }
}

// A line may wrap in the middle of "sous-alinéa".
fn ends_mid_word(text: Str) -> Bool {
  start = text.strip_suffix("-") else text.strip_suffix("\u{2010}") else return false
  not unicode.split_suffix_where(start, unicode.is_letter).1.is_empty()
}

pub fn add_words(edit text: Text, words: Str) {
  if not text.is_empty() and not words.is_empty() and not ends_mid_word(text) { text.push(' ') }
  text.add(words)
}

type Splitter {
  table: read Table,
  layout: Layout = Layout {},
  last_section: Int = 0,
  is_mid_sentence: Bool = false,
  loose: Text = "",  // Unpunctuated lines between sentences, which may turn out to be a heading.
}

// A wrapped line can start with a number too, as in "30 days". So a section needs two signs of
// three.
fn Splitter.is_section(self, number: Int, opening: Opening) -> Bool {
  // A sentence may end with a number too, as in "set out in Schedule 2."
  ends_it = @is_mid_sentence and opening.rest.is_empty()
  signs = [
    not @is_mid_sentence,
    (opening.has_period and not ends_it)
      or opening.labels.size > 1
      or starts_sentence(opening.rest),
    0 <= number - @last_section <= near_sections,
  ]
  signs.count(sign => sign) >= 2
}

// Returns whether the line's label belongs to a reference that began on the lines above.
fn Splitter.is_wrapped_reference(self, line: Str, opening: Opening) -> Bool {
  if @is_mid_sentence {
    mentions.runs_on(@layout.passages.last()?.last_words() else @layout.preamble, line, @table)
  } else {
    // These lines may be a heading, such as "Application of section".
    not starts_sentence(opening.rest) and mentions.runs_on(@loose, line, @table)
  }
}

fn Splitter.is_provision(self, line: Str, opening: Opening) -> Bool {
  if opening.section_number() is some(number) and not @is_section(number, opening) { return false }

  not @is_wrapped_reference(line, opening)
}

// Gives the loose lines to the latest passage.
fn Splitter.flush(edit self) {
  words = replace(edit @loose, "")
  if edit @layout.passages.last() is some(passage) {
    if edit passage.closings.last() is some(closing) {
      add_words(edit closing.text, words)
    } else {
      add_words(edit passage.text, words)
    }
  } else {
    add_words(edit @layout.preamble, words)
  }
}

fn Splitter.open(edit self, opening: Opening, line_number: Int, indent: Int) {
  if opening.section_number() is some(number) { @last_section = number }
  if opening.labels[0].readings[0].level is not (:section | :subsection) { @flush() }

  var lead = @layout.passages.last().map(passage => lead_of(passage.last_words())) else :silent
  for label in opening.labels {
    heading = replace(edit @loose, "")
    @layout.passages.push(Passage { label, lead, line: line_number, indent, heading })
    lead = :opens_list
  }

  @loose = opening.rest
  @flush()
}

// Closing words follow a comma or a semicolon, and are set off by a blank line or a smaller indent.
// After that, only a still smaller indent starts those of the list around it.
fn Splitter.look_for_closing(edit self, indent: Int) {
  edit passage = @layout.passages.last() else return
  is_finished_item = passage.last_words().ends_with(",") or passage.last_words().ends_with(";")
  is_set_off = match passage.closings.last() {
    some(inner) => indent < inner.indent
    none => not @is_mid_sentence or indent < passage.indent
  }

  if is_finished_item and is_set_off {
    passage.closings.push(Closing { indent })
    @is_mid_sentence = true
  }
}

// Leaves out soft hyphens, zero-width spaces and the like.
fn visible(line: Str) -> Text {
  if line.is_ascii() { return line }

  unicode.split_where(line, unicode.is_default_ignorable).join("")
}

fn Splitter.add_line(edit self, raw_line: Str, line_number: Int) {
  line = unicode.words(raw_line).join(" ")
  indent = unicode.split_prefix_where(raw_line, c => c.is_space()).0.char_count()
  if line.is_empty() {
    @is_mid_sentence = false
    return
  }

  if read_opening(line) is some(opening) and @is_provision(line, opening) {
    @open(opening, line_number, indent)
  } else {
    @look_for_closing(indent)
    add_words(edit @loose, line)
    is_punctuated = ends_sentence(line) or line[line.size - 1] is ',' | ';' | ':'
    if @is_mid_sentence or is_punctuated { @flush() }
  }

  is_finished = ends_sentence(line) or (@layout.passages.last() is some(last) and last.is_note())
  @is_mid_sentence = @loose.is_empty() and not is_finished
}

// Word processors leave these in the text that they export. Editors don't number lines by them.
fn is_inner_break(c: Char) -> Bool { c is '\u{b}' | '\u{c}' | '\u{85}' | '\u{2028}' | '\u{2029}' }

pub fn split(text: Str, table: Table) -> Layout {
  var splitter = Splitter { table }, line_number = 0
  for up_to_feed in text.lines() {
    for line in up_to_feed.trim_end().split('\r') {
      line_number += 1

      // A page break at either end of a line doesn't make a blank line.
      for part in unicode.split_where(unicode.trim_where(line, is_inner_break), is_inner_break) {
        splitter.add_line(visible(part), line_number)
      }
    }
  }

  splitter.flush()
  splitter.layout
}
