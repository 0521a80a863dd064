// Finds the places where a text mentions provisions, and whether they're this bill's.
import ./citations { Citation, Reader, Span }
import ./from_to
import ./labels { Level }
import ./phrases { Table }
import ./schedules
import ./spelling { Number }
import ./terms
import ./titles
import ./tokens { Token }

pub data Mention {
  citations: List<Citation>,  // From the inside out, as in "paragraph (a) of subsection (2)".
  is_external: Bool,          // It's about another Act, or something that can't be looked up.
  start: Int,                 // Its bytes in the text.
  end: Int,
  locates_conjunction: Bool = false,  // It comes straight after, say, "“and” at the end of".
} where citations.size > 0

// "subsection 5(2)" names a section, but "subsection (2)" and "this section" only stand in one.
pub fn Mention.names(self, level: Level) -> Bool {
  @citations.any(citation => match citation {
    :listed(spans) => spans.any(span => span.first.any(reading => reading.level == level))
    :relative(relation, named) => relation != :this and named == level
    :defined(_) => level == :definition
  })
}

// What stands between one mention and the next.
type Gap = conjunction | comma | other

// Returns them in the order in which they start.
pub fn find(text: Str, table: Table) -> List<Mention> {
  (words, asides) = split_asides(without_versions(tokens.split(text), table))
  var mentions = find_in(words, table) + asides.flat_map(aside => find_in(aside, table))
  mentions.sort_by(mention => mention.start)
  mentions
}

// Both versions of an Act have the same provisions, so "of the French version of the Act" is read
// as "of the Act".
fn without_versions(take words: List<Token>, table: Table) -> List<Token> {
  for at in reverse 0..words.size {
    var reader = Reader { words, table, at }
    if (reader.eat(:english) or reader.eat(:french)) and reader.eat_qualified(:of) {
      end = reader.at
      words.remove_range(at, end)
    }
  }

  words
}

// Words in brackets after a label are an aside, as in "section 1 (fees) or 2". This returns the
// text without them, and then the asides, so that each can be read on its own.
pub fn split_asides(take words: List<Token>) -> (List<Token>, List<List<Token>>) {
  var asides = List<List<Token>>(), rest = List<Token>(), open_brackets = List<Int>()
  for word in take words {
    if word.key == "(" { open_brackets.push(rest.size) }
    opened = if word.key == ")" { open_brackets.pop() } else { none }
    rest.push(word)
    if opened is some(at) and rest.get(at - 1)?.label is not none {
      asides.push(rest.split_off(at))
    }
  }

  (rest, asides)
}

fn find_in(words: [Token], table: Table) -> List<Mention> {
  var reader = Reader { words, table }, mentions = List<Mention>(), gaps = List<Gap>()
  var open_list: Citation? = none  // A list that a container has interrupted.
  var locates_conjunction = false
  while words.get(reader.at) is some(word) {
    if (read_mention(edit reader) else resume_list(edit reader, open_list)) is some(mention) {
      open_list = if has_container(mention, reader) { mention.citations[0] } else { none }
      mentions.push(Mention { ..mention, locates_conjunction })
      gaps.push(gap_after(reader))
      locates_conjunction = false
    } else if reader.eat(:conjunction) {
      locates_conjunction = true
    } else {
      // The mention in "the preceding paragraph" starts after its "the".
      locates_conjunction = locates_conjunction and reader.is_at(:the)
      if word.label is not none or word.key is "." | ";" | ":" { open_list = none }
      reader.at += 1
    }
  }

  share_other_acts(edit mentions, gaps)
  mentions
}

fn read_mention(edit reader: Reader) -> Mention? {
  start = reader.words[reader.at].start
  var ahead = copy reader
  citation = ahead.read_citation()
    else read_items(edit ahead)
    else return (read_definite(edit reader) else from_to.read(edit reader))

  // Like "this Act", "this Schedule" is only a container.
  if citation is :relative(_, :schedule) { return none }

  reader.at = ahead.at
  read_containers(edit reader, citation, start)
}

// Reads a mention that needs "the" before it.
fn read_definite(edit reader: Reader) -> Mention? {
  var ahead = copy reader
  if not ahead.eat(:the) { return none }

  start = (try ahead.words.get(ahead.at)).start
  citation = try (read_unnumbered(edit ahead) else read_definition(edit ahead))
  mention = read_containers(edit ahead, citation, start)
  if ahead.is_at(:subject) and not has_container(mention, ahead) { return none }

  reader.at = ahead.at
  mention
}

// "Schedule A" isn't the unnumbered schedule, though a letter isn't read as a number.
fn read_unnumbered(edit reader: Reader) -> Citation? {
  var ahead = copy reader
  if ahead.read_citation() is not none or not ahead.eat(:annex) { return none }

  rest = ahead.words[ahead.at..]
  if rest is [next, ..] and next.is_capitalized and next.key.size == 1 and rest.get(1)?.key != "'" {
    return none
  }

  reader.at = ahead.at
  :listed([Span { first: [schedules.unnumbered] }])
}

// If it's a schedule, a Part of it may be named too.
type Container { citation: Citation, part: Number? = none }

// Reads a schedule that's a container, and any Part or Division of it that comes first.
fn read_schedule(edit reader: Reader) -> Container? {
  var ahead = copy reader, part: Number? = none
  loop {
    if schedules.read_part(edit ahead) is some(named) {
      part = named
    } else if ahead.eat(:part) and ahead.at < ahead.words.size {
      ahead.at += 1
    } else {
      break
    }

    if not ahead.eat_qualified(:of) { return none }
  }

  citation = try (ahead.read_citation() else read_unnumbered(edit ahead))
  if citation.innermost() != :schedule { return none }

  reader.at = ahead.at
  Container { citation, part }
}

pub fn is_before_schedule(reader: Reader) -> Bool {
  var ahead = copy reader
  ahead.eat_qualified(:of) and read_schedule(edit ahead) is not none
}

// An item of anything else, such as a table, isn't a provision.
fn read_items(edit reader: Reader) -> Citation? {
  var ahead = copy reader
  if not ahead.eat(:item) { return none }

  spans = try ahead.read_spans(:section)
  if not is_before_schedule(ahead) { return none }

  reader.at = ahead.at
  :listed(spans)
}

// Reads "definition aircraft", if the section or subsection that holds it comes next.
fn read_definition(edit reader: Reader) -> Citation? {
  var ahead = copy reader
  if ahead.read_level() != :definition or ahead.at == ahead.words.size { return none }

  first = ahead.at
  var term = "", is_in_quotes = false
  while is_in_quotes or not is_at_holder(ahead) {
    word = try ahead.words.get(ahead.at)
    if terms.is_quotation_mark(ahead.words[first..], ahead.at - first) {
      is_in_quotes = ahead.at == first
    } else if not is_in_quotes and (terms.starts_with_quote(term) or is_past_term(ahead)) {
      return none
    }

    if ahead.at > first and word.start > ahead.words[ahead.at - 1].end { term.push(' ') }
    term.add(word.written)
    ahead.at += 1
  }

  if terms.unquoted(term).is_empty() { return none }

  reader.at = ahead.at
  :defined(terms.unquoted(term))
}

fn is_at_holder(reader: Reader) -> Bool {
  var ahead = copy reader
  eat_link(edit ahead, :definition)
    and (ahead.read_citation() else read_items(edit ahead)) is some(holder)
    and holder.innermost() is :section | :subsection
}

// A term with no quotation marks can't hold another mention, or punctuation apart from that of
// "U.S.".
fn is_past_term(reader: Reader) -> Bool {
  var ahead = copy reader
  match reader.words[reader.at].key {
    "," | ";" | ":" => true
    "." => reader.words[reader.at - 1].key.size > 1
    else => ahead.read_citation() is not none or ahead.read_level() == :definition
  }
}

// Reads what leads from a provision of that level to its container.
fn eat_link(edit reader: Reader, level: Level) -> Bool {
  if level != :definition {
    return reader.eat_qualified(:of) or (level == :schedule and reader.eat_qualified(:attached))
  }

  reader.eat_qualified(:location) or (reader.eat_comma() and reader.eat(:location))
}

// Each member of a list may have a container, as in "sections 1 of this Act and 9 of the Code".
fn resume_list(edit reader: Reader, open_list: Citation?) -> Mention? {
  earlier = try open_list
  var ahead = copy reader
  if not ahead.eat_separator() { return none }

  start = (try ahead.words.get(ahead.at)).start
  citation = Citation.listed(try ahead.read_spans(earlier.innermost()))
  mention = read_containers(edit ahead, citation, start)
  if not can_go_on_at(earlier, citation.innermost()) or not has_container(mention, ahead) {
    return none
  }

  reader.at = ahead.at
  mention
}

fn can_go_on_at(list: Citation, level: Level) -> Bool {
  level == list.innermost()
    or (list is :listed(spans)
      and citations.outer_levels(spans[0].first, list.innermost()).has(level))
}

// "of this Act" counts too, though it isn't part of the mention.
fn has_container(mention: Mention, after: Reader) -> Bool {
  var ahead = copy after
  mention.is_external or mention.citations.size > 1 or eat_this_act(edit ahead)
}

pub fn eat_this_act(edit reader: Reader) -> Bool {
  var ahead = copy reader
  is_found = ahead.eat_qualified(:of) and ahead.eat(:here) and ahead.eat(:elsewhere)
  if is_found { reader.at = ahead.at }
  is_found
}

// Reads all the containers after `first`, which makes a mention that starts at that byte.
pub fn read_containers(edit reader: Reader, first: Citation, start: Int) -> Mention {
  var found: List<Citation> = [first], is_external = false
  while not is_external {
    var ahead = copy reader
    level = found[found.size - 1].outermost()
    if not eat_link(edit ahead, level) { break }

    if read_container(edit ahead) is some(outer) {
      if not outer.citation.innermost().is_above(level) { break }
      if outer.part is not none and edit found[found.size - 1] is :listed(spans) {
        spans = spans.map(span => span.with_outermost(it => it.in_part(outer.part)))
      }

      found.push(outer.citation)
    } else {
      is_external = titles.eat_title(edit ahead)
      if not is_external { break }
    }

    reader.at = ahead.at
  }

  Mention { citations: found, is_external, start, end: reader.words[reader.at - 1].end }
}

fn read_container(edit reader: Reader) -> Container? {
  citation = reader.read_citation()
    else read_items(edit reader)
    else read_definition(edit reader)
    else return read_schedule(edit reader)
  Container { citation }
}

fn gap_after(reader: Reader) -> Gap {
  var ahead = copy reader
  if not ahead.eat_separator() { return :other }

  is_comma = reader.words[reader.at..ahead.at].all(word => word.key == ",")
  while (ahead.read_citation() else read_items(edit ahead)) is none
      and from_to.read(edit ahead) is none {
    if not ahead.eat(:filler) { return :other }
  }

  if is_comma { :comma } else { :conjunction }
}

// In "section 3, subsection 4(1) and section 7 of the Criminal Code", all three are the Code's.
// That's not so of the first in "Despite section 3, section 7 of the Criminal Code applies", or
// where either has no section number.
fn share_other_acts(edit mentions: List<Mention>, gaps: [Gap]) {
  var is_in_list = false
  for next in reverse 1..mentions.size {
    is_joined = match gaps[next - 1] {
      :conjunction => mentions[next].is_external
      :comma => is_in_list
      :other => false
    }

    is_in_list = is_joined and can_share_title(mentions[next - 1], mentions[next])
    if is_in_list { mentions[next - 1].is_external = true }
  }
}

// Two whole schedules can too, and so can two of their items.
fn can_share_title(first: Mention, second: Mention) -> Bool {
  level = outermost_label(first)
  level is some(:schedule | :section)
    and outermost_label(second) == level
    and first.names(:section) == second.names(:section)
}

fn outermost_label(mention: Mention) -> Level? {
  outer = mention.citations[mention.citations.size - 1]
  if outer is :listed(_) { outer.outermost() } else { none }
}
