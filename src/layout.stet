// One version of a bill as a list of passages, which aren't nested yet.
import ./groups { RangeFault }
import ./labels { Label, Level }
import ./nesting { Entry, Lead }
import ./parts { Parts }
import ./phrases { Language }
import ./prose { add_words, lead_of }
import ./spelling { Number }

// A label and its own words, with single spaces between them.
pub data Passage {
  label: Label,
  lead: Lead,
  line: Int,
  indent: Int,
  line_index: Int = 0,           // Which Line has its label.
  part_heading: Number? = none,  // The last between it and the label above, in a schedule.
  heading: Heading = Heading {},
  text: Text = "",
  closings: List<Closing> = [],    // Of the lists that end here, from the inside out.
  starts_quotation: Bool = false,  // It's quoted, whatever its label.
  amendment: Amendment? = none,
  definition: Box<Definition>? = none,  // Few have one, and a long bill has many passages.
}

// Unpunctuated lines between sentences. An amendment above them quotes their first `quoted_size`
// bytes.
pub data Heading { text: Text = "", quoted_size: Size = 0 }

// What a provision says, up to its colon, about the quotation that follows it.
pub data Amendment {
  colon_index: Int = 0,                // Which Line ends with that colon.
  version: Language? = none,           // The one version that it names.
  may_quote_bare_words: Bool = false,  // It's to something like a heading, which has no label.
}

// Only the other version can show which of its `starts` is the true one.
pub data Definition { starts: List<Start>, term: OwnTerm }

// The term that a definition defines in its own language. The first two fields are only known once
// it's been paired.
pub data OwnTerm {
  keys: List<Text> = [],  // What it may be, the likeliest first.
  is_repeat: Bool = false,
  stands_alone: Bool = false,  // It's marked for this version only.
}

// A line where a definition may start, and its offset in the definition's text.
pub data Start {
  line: Int,
  indent: Int,
  offset: Int,
  follows_blank: Bool,
  likely_keys: List<Text> = [],
}

// Words that finish a sentence after its list, as "is guilty of an offence" often does in English.
// Whatever follows a definition's end, or an amendment's colon, is kept in the same way.
pub data Closing { follows: Boundary, indent: Int = 0, text: Text = "" }

pub type Boundary = list | definition | amendment

// A letter that may be a numeral counts as a letter.
pub fn Passage.level(self) -> Level { @label.readings[0].level }

pub fn Passage.is_quoted(self) -> Bool { @label.readings[0].is_quoted }

pub fn Passage.amends(self) -> Bool { @amendment is not none }

// Takes a passage whose label is a term.
pub fn Passage.as_definition(self) -> edit Definition {
  (@definition else panic("a passage that's labeled with a term is a definition")).value
}

pub fn Passage.ends_definition(self) -> Bool { @closings.last()?.follows == :definition }

pub fn Passage.last_words(self) -> Str {
  if @closings.last() is some(closing) { closing.text } else { @text }
}

pub fn Passage.all_words(self) -> Text { ([@text] + @closings.map(it => it.text)).join(" ") }

// Adds words after all those that it has.
pub fn Passage.extend(edit self, words: Str) {
  if words.is_empty() { return }
  if @amends() and @closings.all(it => it.follows != :amendment) {
    @closings.push(Closing { follows: :amendment })
  }

  if edit @closings.last() is some(closing) {
    add_words(edit closing.text, words)
  } else {
    add_words(edit @text, words)
  }
}

pub fn Passage.next_lead(self) -> Lead {
  if @ends_definition() { :ends_definition } else { lead_of(@last_words()) }
}

// A note such as "[Repealed]" stands for a whole provision, and has no period.
pub fn Passage.is_note(self) -> Bool { @text.starts_with("[") and @text.ends_with("]") }

// A group's range that can't be counted out. Only its ends have passages.
pub data BadRange { line: Int, fault: RangeFault }

pub data Layout {
  preamble: Text = "",
  passages: List<Passage> = [],
  bad_ranges: List<BadRange> = [],
  numbered_headings: Size = 0,  // How many lines such as "DIVISION 1" read as references.
  parts: Parts = Parts(),       // Those that this version has headings for.
}

pub fn Layout.has(self, level: Level) -> Bool { @passages.any(it => it.level() == level) }

// Returns whether any range has passages only for its ends.
pub fn Layout.has_ranges(self) -> Bool { @passages.any(it => it.lead == :ends_range) }

pub fn Layout.schedule_numbers(self) -> Set<Number> {
  Set.of(@passages.filter_map(it => it.label.readings[0].schedule_number()))
}

pub fn Layout.entries(self) -> List<Entry> {
  @passages.map(it => Entry { label: it.label, lead: it.lead })
}

// Returns whether an amendment names only that language's version.
pub fn Layout.quotes_in(self, language: Language) -> Bool {
  @passages.any(it => it.amendment?.version == language)
}

// Returns enough of a definition's text to hold a term at one of its starts, even if that wraps.
pub fn text_from(text: Str, starts: [Start], at: Int) -> Str {
  text[starts[at].offset..(starts.get(at + 2)?.offset else text.size)]
}

// Gives the words before one of a definition's starts back to the opening words.
pub fn Layout.move_start(edit self, position: Int, at: Int) {
  if at == 0 { return }

  passage = copy @passages[position]
  start = passage.as_definition().starts[at]
  words = passage.text[..start.offset].trim_end()
  edit above = @passages[position - 1]

  // After the colon of an amendment to one version, they have to stay in that language.
  if above.amendment?.version is none {
    add_words(edit above.text, words)
  } else {
    above.extend(words)
  }

  @passages[position] = Passage {
    ..passage,
    line: start.line,
    indent: start.indent,
    text: passage.text[start.offset..],
  }

  @passages[position].as_definition().starts = [Start { ..start, offset: 0 }]
}
