// Only its end shows that something was a definition. So its lines are divided in the usual way,
// and a draft of it is kept beside them, which takes their place if that end comes.
part of splitter

type Draft {
  position: Int,   // Where its passage would go.
  above: Passage,  // The passage before it, without any of its words.
  starts: List<Start>,
  text: Text = "",  // Its words, as far as its first paragraph.
  tail: Text = "",  // All of its lines so far.
}

// Opening words can end above a line that follows punctuation, or starts with a quotation mark.
fn is_break(above: Str, line: Str) -> Bool {
  is_punctuated(above) or above.ends_with("—") or terms.starts_with_quote(line)
}

fn Splitter.can_start_definition(self, line: Str) -> Bool {
  passage = @layout.passages.last() else return false
  if passage.ends_definition() or @quoting == :at_colon { return true }
  if not @may_define or passage.text.is_empty() { return false }
  if Level.subsection.is_above(passage.level()) { return ends_sentence(passage.last_words()) }

  @flow == :after_blank or is_break(passage.last_words(), line)
}

// Takes a line that doesn't start a provision.
fn Splitter.add_to_draft(edit self, line: Line) {
  position = @layout.passages.size
  if @draft is none and @can_start_definition(line.text) {
    @draft = Draft { position, above: @layout.passages[position - 1], starts: [] }
  }

  edit draft = @draft else return
  if draft.position < position { return }

  // The opening words may go on past their first break, which only the other version can show.
  is_later_start =
    not draft.above.ends_definition() and (@flow == :after_blank or is_break(draft.text, line.text))
  add_words(edit draft.text, line.text)
  if draft.starts.is_empty() or is_later_start {
    draft.starts.push(Start {
      line: line.number,
      indent: line.indent,
      offset: draft.text.size - line.text.size,
      follows_blank: @flow == :after_blank,
    })
  }
}

// Takes any line, once it's been added, and returns whether it ends a definition.
fn Splitter.end_definition(edit self, line: Str) -> Bool {
  edit open = @draft else return false
  add_words(edit open.tail, line)
  term = Term { text: terms.closing(open.tail) else return false }
  var draft = @draft.take() else panic("the draft was just read")
  for at in 0..draft.starts.size {
    draft.starts[at].likely_keys =
      terms.likely_keys(layout.text_from(draft.text, draft.starts, at), @tables.line)
  }

  @flush()
  @layout.passages[draft.position - 1] = draft.above
  if edit @layout.passages.get(draft.position) is some(first) { first.lead = lead_of(draft.text) }

  // Until it's paired, a definition is named by its bracketed term.
  @layout.passages.insert(draft.position, Passage {
    label: Label { readings: [term.reading()] },
    lead: :silent,
    line: draft.starts[0].line,
    indent: draft.starts[0].indent,
    text: draft.text,
    definition: Box.of(Definition {
      starts: draft.starts,
      term: OwnTerm { stands_alone: @tables.line.matches(term.text, :alone) },
    }),
  })

  @layout.passages[@layout.passages.size - 1].closings.push(Closing { follows: :definition })

  true
}

// Returns whether a number that would start a section is part of a definition, as in "1985 Act
// means" or a wrapped "2 kg". The more it looks like a section, the sooner the term has to come.
fn Splitter.is_in_definition(self, number: Int, opening: Opening, lines: [Line]) -> Bool {
  line = lines[0].text
  if @draft is none and not @can_start_definition(line) { return false }

  has_own_words = @has_capital(opening) or opening.rest.is_empty() or opening.labels.size > 1
  if not has_own_words or (opening.has_period and @runs_on(@loose.text, line, _ => false)) {
    runs_to_term(lines, may_break: true)
  } else {
    not @sections.is_near(number)
      and @tables.line.finds(tokens.split(line.cut(',').0), it => it == :link(:means))
      and runs_to_term(lines, may_break: false)
  }
}

fn runs_to_term(lines: [Line], may_break: Bool) -> Bool {
  var words = ""
  for at, line in lines {
    if at > 0 and read_opening(line.text)?.section_number() is not none { break }

    add_words(edit words, line.text)
    if terms.closing(words) is not none { return true }
    if not may_break and (line.text.is_empty() or is_punctuated(words)) { break }
  }

  false
}
