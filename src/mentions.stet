// Finds the places where a text mentions provisions, and whether they're this bill's.
import ./citations { Chain, Citation, Reader, Span }
import ./labels { Label, Level, Reading }
import ./phrases { Table }
import ./tokens { Token }

pub data Mention {
  citations: List<Citation>,  // From the inside out, as in "paragraph (a) of subsection (2)".
  is_external: Bool,          // It's about another Act, a schedule or a definition.
  start: Int,                 // Its bytes in the text.
  end: Int,
} where citations.size > 0

// "subsection 5(2)" names a section, but "subsection (2)" and "this section" only stand in one.
pub fn Mention.names(self, level: Level) -> Bool {
  @citations.any(citation => match citation {
    :listed(spans) => spans.any(span => span.first.any(reading => reading.level == level))
    :relative(relation, named) => relation != :this and named == level
  })
}

// What stands between one mention and the next.
type Gap = conjunction | comma | other

// Returns them in the order in which they start.
pub fn find(text: Str, table: Table) -> List<Mention> {
  (words, asides) = split_asides(tokens.split(text))
  var mentions = find_in(words, table) + asides.flat_map(aside => find_in(aside, table))
  mentions.sort_by(mention => mention.start)
  mentions
}

// Words in brackets after a label are an aside, as in "section 1 (fees) or 2". This returns the
// text without them, and then the asides, so that each can be read on its own.
fn split_asides(take words: List<Token>) -> (List<Token>, List<List<Token>>) {
  var asides = List<List<Token>>(), rest = List<Token>(), open_brackets = List<Int>()
  for word in take words {
    if word.key == "(" { open_brackets.push(rest.size) }
    opened = if word.key == ")" { open_brackets.pop() } else { none }
    rest.push(word)
    if opened is some(at) and rest.get(at - 1)?.label is not none {
      asides.push(rest.split_off(at))
    }
  }

  (rest, asides)
}

fn find_in(words: [Token], table: Table) -> List<Mention> {
  var reader = Reader { words, table }, mentions = List<Mention>(), gaps = List<Gap>()
  var open_list: Citation? = none  // A list that a container has interrupted.
  while words.get(reader.at) is some(word) {
    if (read_mention(edit reader) else resume_list(edit reader, open_list)) is some(mention) {
      open_list = if has_container(mention, reader) { mention.citations[0] } else { none }
      mentions.push(mention)
      gaps.push(gap_after(reader))
    } else {
      if word.label is not none or word.key is "." | ";" | ":" { open_list = none }
      reader.at += 1
    }
  }

  share_other_acts(edit mentions, gaps)
  mentions
}

fn read_mention(edit reader: Reader) -> Mention? {
  start = reader.words[reader.at].start
  citation = reader.read_citation() else return read_from_to(edit reader)
  read_containers(edit reader, citation, start)
}

// Reads "from section 1 to section 3" as if it were "sections 1 to 3".
fn read_from_to(edit reader: Reader) -> Mention? {
  var ahead = copy reader
  if not ahead.eat(:from) { return none }

  start = (try ahead.words.get(ahead.at)).start
  level = try ahead.read_level()
  first = try ahead.read_chain(level)
  near = read_containers(edit ahead, :listed([Span { first }]), start)
  is_in_this_act = eat_this_act(edit ahead)
  if not ahead.eat(:to) or ahead.read_level() != level { return none }

  last = try ahead.read_chain(level)
  ahead.skip_inclusive()
  var spans = ahead.read_list(level, Span { first, last })
  far = read_containers(edit ahead, :listed([Span { first: last }]), start)

  // Titles aren't compared, so the ends might be in different Acts.
  if near.is_external or (is_in_this_act and far.is_external) { return none }

  from = End(first, near.citations[1..], :section)
  to = End(last, far.citations[1..], from.chain[0].level)
  if not from.can_share_containers(to) { return none }

  spans[0] = Span { first: from.chain, last: to.chain }
  containers = if from.containers.is_empty() { far.citations[1..] } else { from.containers }
  reader.at = ahead.at
  Mention { ..far, citations: [Citation.listed(spans)] + containers }
}

// One end of a range.
type End { chain: Chain, containers: [Citation] }

// Containers are written as labels where they can be, as far out as `level`. So "paragraph (a) of
// subsection (2) of this section" may become (2)(a), in "this section".
fn End.new(take chain: Chain, containers: [Citation], level: Level) -> End {
  if containers.first() is some(:listed([only]))
      and only.last is none
      and not citations.level_of(only.first).is_above(level) {
    End(only.first + chain, containers[1..], level)
  } else {
    End { chain, containers }
  }
}

// A mention has one set of containers, which mustn't move either end.
fn End.can_share_containers(self, last: End) -> Bool {
  outer = last.containers.first() else return true
  if @containers.is_empty() {
    innermost(outer).is_above(@chain[0].level)
  } else {
    @containers == last.containers
  }
}

// Each member of a list may have a container, as in "sections 1 of this Act and 9 of the Code".
fn resume_list(edit reader: Reader, open_list: Citation?) -> Mention? {
  earlier = try open_list
  var ahead = copy reader
  if not ahead.eat_separator() { return none }

  start = (try ahead.words.get(ahead.at)).start
  citation = Citation.listed(try ahead.read_spans(innermost(earlier)))
  mention = read_containers(edit ahead, citation, start)
  if not can_go_on_at(earlier, innermost(citation)) or not has_container(mention, ahead) {
    return none
  }

  reader.at = ahead.at
  mention
}

fn can_go_on_at(list: Citation, level: Level) -> Bool {
  level == innermost(list)
    or (list is :listed(spans)
      and citations.outer_levels(spans[0].first, innermost(list)).has(level))
}

// "of this Act" counts too, though it isn't part of the mention.
fn has_container(mention: Mention, after: Reader) -> Bool {
  var ahead = copy after
  mention.is_external or mention.citations.size > 1 or eat_this_act(edit ahead)
}

fn eat_this_act(edit reader: Reader) -> Bool {
  var ahead = copy reader
  is_found = ahead.eat(:of) and ahead.eat(:here) and ahead.eat(:elsewhere)
  if is_found { reader.at = ahead.at }
  is_found
}

fn read_containers(edit reader: Reader, first: Citation, start: Int) -> Mention {
  var found: List<Citation> = [first], is_external = false
  while not is_external {
    var ahead = copy reader
    if not ahead.eat(:of) { break }

    if ahead.read_citation() is some(outer) {
      if not innermost(outer).is_above(outermost(found[found.size - 1])) { break }
      found.push(outer)
    } else {
      is_external = eat_title(edit ahead)
      if not is_external { break }
    }

    reader.at = ahead.at
  }

  Mention { citations: found, is_external, start, end: reader.words[reader.at - 1].end }
}

fn outermost(citation: Citation) -> Level {
  match citation {
    :listed(spans) => spans[0].first[0].level
    :relative(_, level) => level
  }
}

fn innermost(citation: Citation) -> Level {
  match citation {
    :listed(spans) => citations.level_of(spans[0].first)
    :relative(_, level) => level
  }
}

// Reads as far as the word that ends another's title, such as "Act". After "and" or a comma, that
// word needs its capital, since "Part 1 and the regulations" isn't a title.
fn eat_title(edit reader: Reader) -> Bool {
  var needs_capital = false
  while reader.words.get(reader.at) is some(word) and not reader.is_at(:here) {
    if reader.eat(:elsewhere) { return word.is_capitalized or not needs_capital }
    if word.key == "," or reader.is_at(:list) { needs_capital = true }
    if reader.eat(:filler) { continue }
    if not word.is_capitalized and not word.is_number() { break }
    reader.at += 1
  }

  false
}

fn gap_after(reader: Reader) -> Gap {
  var ahead = copy reader
  if not ahead.eat_separator() { return :other }

  is_comma = reader.words[ahead.at - 1].key == ","
  while ahead.read_citation() is none and read_from_to(edit ahead) is none {
    if not ahead.eat(:filler) { return :other }
  }

  if is_comma { :comma } else { :conjunction }
}

// In "section 3, subsection 4(1) and section 7 of the Criminal Code", all three are the Code's.
// That's not so of the first in "Despite section 3, section 7 of the Criminal Code applies", or
// where either has no section number.
fn share_other_acts(edit mentions: List<Mention>, gaps: [Gap]) {
  var is_in_list = false
  for next in reverse 1..mentions.size {
    is_joined = match gaps[next - 1] {
      :conjunction => mentions[next].is_external
      :comma => is_in_list
      :other => false
    }

    is_in_list =
      is_joined and has_section_number(mentions[next - 1]) and has_section_number(mentions[next])
    if is_in_list { mentions[next - 1].is_external = true }
  }
}

fn has_section_number(mention: Mention) -> Bool {
  outer = mention.citations[mention.citations.size - 1]
  outer is :listed(_) and outermost(outer) == :section
}

// Returns whether a mention that starts in `above` takes the label that `line` starts with.
// `is_next` says whether a provision with such a label would be the next in its list.
pub fn runs_on(above: Str, line: Str, table: Table, is_next: fn(Reading) -> Bool) -> Bool {
  joined = "{above} {line}"
  mention = find(joined, table).last_where(it => it.start < above.size < it.end) else return false
  before = tokens.split(joined[mention.start..above.size])
  (after, _) = split_asides(tokens.split(joined[above.size..mention.end]))

  // The words that open a list may end with "each subsection" just before (a), or with "that
  // paragraph" just before (i).
  if table.longest(before.last_items(1), _ => true)?.meaning is some(:labeled(level)) {
    label = after[0].label else return false
    inner = label.readings.filter(it => level.is_above(it.level))
    opens_list = inner.size == label.readings.size
      or (inner.any(it => it.ordinal == 1) and find(above, table).any(it => it.end == above.size))
    return not opens_list
  }

  // The last item of (1) may end with "paragraph (1)(a) and", just before subsection (2).
  if after is [only]
      and only.label is some(label)
      and goes_outward(before, label, table)
      and label.readings.any(it => is_next(it)) {
    return false
  }

  if before.last_items(2).all(word => word.key != ",") { return true }

  // An item of a list may end with "paragraph 3(a), or". So after a comma, the mention has to go on
  // past the label. A comma alone doesn't bring in a mention's last label, so then more must
  // follow.
  at = after.find_where(word => word.label is none) else return false
  var rest = Reader { words: after, table, at }
  before.last()?.key != "," or rest.eat_separator() or rest.eat(:range)
}

// Returns whether a label is outside both the level that its list names and the label before it.
fn goes_outward(before: [Token], label: Label, table: Table) -> Bool {
  previous = before.last_where(word => word.label is not none)?.label else return false
  for at in reverse 0..before.size {
    var reader = Reader { words: before, table, at }
    named = reader.read_level() else continue
    return label.readings.all(own => {
      own.level.is_above(named) and previous.readings.any(it => own.level.is_above(it.level))
    })
  }

  false
}
