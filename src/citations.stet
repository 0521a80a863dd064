// Reads a phrase that names provisions, such as "paragraphs 5(1)(a) to (c) and (e)".
import ./labels { Label, Level, Reading }
import ./phrases { Link, Relation, Table }
import ./schedules
import ./tokens { Token }

// Labels that are written together, as in 5(1)(a), from the outside in.
pub type Chain = List<Reading> where it.size > 0

// One provision, or a range of them if there's a `last`.
pub data Span { first: Chain, last: Chain? = none }

// Replaces the first label of each end.
pub fn Span.with_outermost(self, change: fn(Reading) -> Reading) -> Span {
  var span = copy self
  span.first[0] = change(span.first[0])
  if edit span.last is some(chain) { chain[0] = change(chain[0]) }
  span
}

pub type Citation = listed(List<Span>) | relative(Relation, Level) | defined(term: Text)

pub fn Citation.outermost(self) -> Level {
  match self {
    :listed(spans) => spans[0].first[0].level
    :relative(_, level) => level
    :defined(_) => :definition
  }
}

pub fn Citation.innermost(self) -> Level {
  match self {
    :listed(spans) => level_of(spans[0].first)
    :relative(_, level) => level
    :defined(_) => :definition
  }
}

// A place in a text's tokens. A read that finds nothing leaves it where it was.
pub data Reader { words: [Token], table: read Table, at: Int = 0 }

pub fn Reader.eat(edit self, link: Link) -> Bool {
  phrase = @table.longest(@words[@at..], meaning => meaning == :link(link)) else return false
  @at += phrase.keys.size
  true
}

pub fn Reader.is_at(self, link: Link) -> Bool {
  var ahead = copy self
  ahead.eat(link)
}

pub fn Reader.eat_comma(edit self) -> Bool {
  is_comma = @words.get(@at)?.key == ","
  if is_comma { @at += 1 }
  is_comma
}

// Reads words such as ", as the case may be,", with both of their commas.
pub fn Reader.skip_qualifier(edit self) {
  var ahead = copy self
  if ahead.eat_comma() and ahead.eat(:qualifier) and ahead.eat_comma() { @at = ahead.at }
}

// Reads a word that leads to a container, and any qualifier before it.
pub fn Reader.eat_qualified(edit self, link: Link) -> Bool {
  var ahead = copy self
  ahead.skip_qualifier()
  is_found = ahead.eat(link)
  if is_found { @at = ahead.at }
  is_found
}

// Reads a comma, a word such as "and", or both. A qualifier may follow the word.
pub fn Reader.eat_separator(edit self) -> Bool {
  has_comma = @eat_comma()
  if not @eat(:list) { return has_comma }

  @skip_qualifier()
  true
}

// Reads a word such as "section", unless it starts a longer phrase, such as "article suivant".
pub fn Reader.read_level(edit self) -> Level? {
  phrase = try @table.longest(@words[@at..], meaning => meaning is not :link(_))
  :labeled(level) = phrase.meaning else return none
  @at += phrase.keys.size
  level
}

pub fn Reader.read_citation(edit self) -> Citation? {
  phrase = try @table.longest(@words[@at..], meaning => meaning is not :link(_))
  var ahead = Reader { ..self, at: @at + phrase.keys.size }
  citation: Citation = match phrase.meaning {
    :labeled(:schedule) if ahead.is_at_amount() => return none
    :labeled(level) => :listed(try ahead.read_spans(level))
    // In "ensure that section 5 applies", the reference starts at "section".
    :relative(relation, level) => {
      var trial = copy ahead
      if relation != :this and not trial.is_at_amount() and trial.read_chain(level) is not none {
        return none
      }

      :relative(relation, level)
    }
    :link(_) => panic("links were left out")
  }

  @at = ahead.at
  citation
}

pub fn Reader.read_spans(edit self, level: Level) -> List<Span>? {
  first = try @read_chain(level)
  @read_list(level, Span { first })
}

// A list only goes outside the level that it names if that gets further. So the (c) of
// "subparagraph (b)(i) or (c)" is a numeral, and that of "(b)(i), (c) or (e)" is a letter.
pub fn Reader.read_list(edit self, level: Level, start: Span) -> List<Span> {
  var outward = copy self
  longer = outward.read_list_from(start, level, may_go_outward: true)
  spans = @read_list_from(start, level, may_go_outward: false)
  if outward.at <= @at { return spans }

  @at = outward.at
  longer
}

fn Reader.read_list_from(edit self, start: Span, level: Level, may_go_outward: Bool) -> List<Span> {
  var spans: List<Span> = [start]
  var latest: Chain = start.first  // With the outer labels that it takes from those before it.
  loop {
    var ahead = copy self
    is_range = spans[spans.size - 1].last is none and ahead.eat(:range)
    if not is_range and not ahead.eat_separator() { break }

    outer: List<Level> = if may_go_outward { outer_levels(latest, level) } else { [] }
    chain = ahead.read_later_chain(level, level_of(latest), outer) else break
    latest = latest.filter(it => it.level.is_above(chain[0].level)) + chain
    @at = ahead.at
    if is_range {
      spans[spans.size - 1].last = chain
      @skip_inclusive()
    } else {
      spans.push(Span { first: chain })
    }
  }

  spans
}

// The word may have commas around it, as in "sections 7 to 9, inclusive, of the Code". The second
// is left if a list might need it.
pub fn Reader.skip_inclusive(edit self) {
  var ahead = copy self
  _ = ahead.eat_comma()
  if not ahead.eat(:inclusive) { return }

  @at = ahead.at
  if ahead.eat_comma() and ahead.eat(:of) { @at += 1 }
}

pub fn level_of(chain: Chain) -> Level { chain[chain.size - 1].level }

// Returns the levels of a chain's labels in brackets that are outside `named`.
pub fn outer_levels(chain: [Reading], named: Level) -> List<Level> {
  chain.map(it => it.level).filter(level => level != :section and level.is_above(named))
}

// A lone label only goes on with a list if it's of the same kind as the one before it, the kind
// that the list was said to be, one between, or one of `outer`. So "subsection (2), 3 members"
// names one provision.
fn Reader.read_later_chain(edit self, named: Level, previous: Level, outer: [Level]) -> Chain? {
  if @is_at_amount() { return none }

  var best: Chain? = none, end = @at
  between = labels.levels.filter(level => named.is_above(level) and level.is_above(previous))
  for level in [previous, named] + between + outer {
    var ahead = copy self
    chain = ahead.read_chain(level) else continue
    if chain.size == 1 and level_of(chain) != level { continue }

    // In "paragraph (a)(i) or (c)", (c) is the third paragraph, and not the hundredth subparagraph.
    if best is not some(other) or (ahead.at == end and ordinal_of(chain) < ordinal_of(other)) {
      best = chain
      end = ahead.at
    }
  }

  @at = end
  best
}

// An amount is a number and its unit, such as "30 days", "2,5 %" or "2 000 $".
fn Reader.is_at_amount(self) -> Bool {
  var ahead = copy self
  while @words.get(ahead.at) is some(digits) and digits.is_number() {
    ahead.at += 1
    if ahead.is_at(:unit) { return true }

    has_comma = ahead.eat_comma()
    next = @words.get(ahead.at) else break
    if next.start > digits.end + 1 or not (has_comma or next.key.size == 3) { break }
  }

  false
}

fn ordinal_of(chain: Chain) -> Int { chain[chain.size - 1].ordinal }

// Labels are written together, though a space is allowed until they get down to `level`, as in
// "subsection 5 (1)".
pub fn Reader.read_chain(edit self, level: Level) -> Chain? {
  if level == :schedule {
    return [labels.schedule(try schedules.read_number(edit self))]
  }

  if level == :definition { return none }

  var written = List<Label>(), readings = List<Reading>(), ahead = copy self
  while @words.get(ahead.at) is some(token) and token.label is some(label) {
    outer = readings.last()?.level
    if outer is some(reached)
        and token.start > @words[ahead.at - 1].end
        and not reached.is_above(level) {
      break
    }

    reading = label.readings.first_where(it => outer is not some(above) or above.is_above(it.level))
      else break
    readings.push(reading)
    written.push(label)
    ahead.at += 1
  }

  if readings.is_empty() { return none }

  @at = ahead.at
  fit_to_level(edit readings, written, level)
  readings
}

// Each label was first read at its outer level. But the word before them may say otherwise, as in
// "subparagraph (i)" and "clause (i)(A)", so this moves them inward as far as that word allows.
fn fit_to_level(edit readings: List<Reading>, written: [Label], level: Level) {
  last = readings.find_last_where(it => not level.is_above(it.level)) else return
  named = written[last].readings.first_where(it => it.level == level) else return
  readings[last] = named
  for at in reverse 0..last {
    readings[at] = written[at].readings.last_where(it => it.level.is_above(readings[at + 1].level))
      else panic("its first reading was above the next label's")
  }
}
