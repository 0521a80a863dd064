// Reads "from section 1 to section 3" as if it were "sections 1 to 3".
import ./citations { Chain, Citation, Reader, Span }
import ./labels { Level }
import ./mentions { Mention, eat_this_act, is_before_schedule, read_containers }

pub fn read(edit reader: Reader) -> Mention? {
  var ahead = copy reader
  if not ahead.eat(:from) { return none }

  start = (try ahead.words.get(ahead.at)).start
  is_of_items = ahead.is_at(:item)
  level = try read_level_or_item(edit ahead)
  first = try ahead.read_chain(level)
  near = read_containers(edit ahead, :listed([Span { first }]), start)
  is_in_this_act = eat_this_act(edit ahead)
  if not ahead.eat(:to) or read_level_or_item(edit ahead) != level { return none }

  last = try ahead.read_chain(level)
  ahead.skip_inclusive()
  var spans = ahead.read_list(level, Span { first, last })
  if is_of_items and not is_before_schedule(ahead) { return none }

  far = read_containers(edit ahead, :listed([Span { first: last }]), start)

  // Titles aren't compared, so the ends might be in different Acts.
  if near.is_external or (is_in_this_act and (far.is_external or far.names(:schedule))) {
    return none
  }

  from = end_of(near, :section)
  to = end_of(far, from.chain[0].level)
  if not from.can_share_containers(to) { return none }

  spans[0] = Span { first: from.chain_beside(to), last: to.chain_beside(from) }
  containers = if from.containers.is_empty() { far.citations[1..] } else { from.containers }
  reader.at = ahead.at
  Mention { ..far, citations: [Citation.listed(spans)] + containers }
}

fn read_level_or_item(edit reader: Reader) -> Level? {
  if reader.eat(:item) { :section } else { reader.read_level() }
}

// One end of a range.
type End { chain: Chain, containers: [Citation] }

// Containers are written as labels where they can be, as far out as `level`. So "paragraph (a) of
// subsection (2) of this section" may become (2)(a), in "this section".
fn End.new(take chain: Chain, containers: [Citation], level: Level) -> End {
  if containers.first() is some(:listed([only]))
      and only.last is none
      and not citations.level_of(only.first).is_above(level) {
    End(only.first + chain, containers[1..], level)
  } else {
    End { chain, containers }
  }
}

fn end_of(mention: Mention, level: Level) -> End {
  :listed([only]) = mention.citations[0] else panic("an end of a range is one provision")
  End(only.first, mention.citations[1..], level)
}

// An end that takes the other's containers takes its Part too.
fn End.chain_beside(self, other: End) -> Chain {
  var chain = copy @chain
  if @containers.is_empty() { chain[0] = chain[0].in_part(other.chain[0].part()) }
  chain
}

// A mention has one set of containers, which mustn't move either end.
fn End.can_share_containers(self, last: End) -> Bool {
  outer = last.containers.first() else return true
  if @containers.is_empty() {
    outer.innermost().is_above(@chain[0].level)
  } else {
    @containers == last.containers
  }
}
