// Finds the provisions that say that a quotation follows. quotations.stet finds where it ends.
part of splitter

// Where the lines so far end, as to the latest amendment's colon.
type Quoting =
  | at_colon  // Only blank lines have followed it.
  | in_words  // Words have followed it, and no blank line or label has followed them.
  | outside

// Takes any line, once it's been added, and returns whether a quotation follows it.
fn Splitter.end_amendment(edit self, line: Line) -> Bool {
  edit passage = @layout.passages.last() else return false
  if not line.text.ends_with(":") or passage.amends() or @draft?.above.ends_definition() == true {
    return false
  }

  text = passage.all_words()
  words = tokens.split(text)
  if not @tables.line.finds(words, it => it == :link(:amends)) { return false }

  passage.amendment = Amendment {
    colon_index: line.index,
    version: @tables.own.only_version(words),
    may_quote_bare_words: @tables.line.finds(words, takes_bare_words),
  }

  @draft = none
  true
}

// An amendment to a heading or a schedule may quote words with no label or punctuation.
fn takes_bare_words(meaning: Meaning) -> Bool {
  meaning is :link(:fragment | :annex) | :labeled(:schedule)
}

// A heading may come before the first quoted label. Other words may be all that's quoted.
fn Splitter.must_quote(self) -> Bool {
  @quoting == :at_colon
    or (@layout.passages.last() is some(passage)
      and passage.amendment is some(amendment)
      and passage.last_words().ends_with(":")
      and not amendment.may_quote_bare_words
      and not passage.closings.any(
        it => @tables.above.finds(tokens.split(it.text), takes_bare_words)
      ))
}
