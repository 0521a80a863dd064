// Resolves each mention to the provisions that it reaches in its own version.
import ./addresses { Address }
import ./citations { Chain, Citation, Span }
import ./expansion
import ./labels { Level }
import ./mentions { Mention }
import ./phrases { Relation, Table }
import ./versions { Version }

// We can't see into another Act, so a range there is known only by its ends.
pub type Target = internal(Address) | external(Address) | external_range(Address, Address)

pub type Flaw =
  | no_such_provision(Address)
  | backward_range(Address, Address)
  | nothing_to_name  // Such as "the preceding subsection" in subsection (1).

pub data Reference { wording: Text, targets: List<Target> = [], flaws: List<Flaw> = [] }

// Where a mention stands. `latest` is what the section last referred to, for "that subsection".
type Context { version: read Version, position: Int, latest: Target? }

// Returns each provision's references, by its position.
pub fn resolve_all(version: Version, table: Table) -> List<List<Reference>> {
  var all = List.filled(version.provisions.size, List<Reference>()), latest: Target? = none
  for piece in version.pieces {
    provision = version.provisions[piece.owner]
    if provision.address.level() == :section and not piece.is_closing { latest = none }

    heading: Str = if piece.is_closing { "" } else { provision.heading }
    for text in [heading, provision.text[piece.start..piece.end]] {
      for mention in mentions.find(text, table) {
        context = Context { version, position: piece.owner, latest: copy latest }
        reference = resolve(mention, text[mention.start..mention.end], context) else continue
        latest = reference.targets.last() else latest
        all[piece.owner].push(reference)
      }
    }
  }

  all
}

// Returns none for a "that section" with nothing to point back to, as in "that section of road".
fn resolve(mention: Mention, wording: Str, context: Context) -> Reference? {
  here = context.version.provisions[context.position].address
  start: Target = if mention.is_external { :external(Address {}) } else { :internal(here) }
  var reference = Reference { wording, targets: [start] }
  for citation in reverse mention.citations {
    for container in replace(edit reference.targets, []) {
      reference.add_citation(citation, container, context)
    }
  }

  if mention.citations is [:relative(:that, _)] and reference.targets.is_empty() { return none }

  for target in reference.targets {
    if target is :internal(address) and not context.version.positions.has(address) {
      reference.flaws.push(:no_such_provision(address))
    }
  }

  reference
}

fn Reference.add_citation(edit self, citation: Citation, container: Target, context: Context) {
  match citation {
    :listed(spans) => match container {
      :internal(base) => for (first, last) in ends_of(spans, base) {
        @add_span(first, last, context.version)
      }
      :external(base) => @add_external(spans, base)
      :external_range(first, last) => @add_across(spans, first, last)
    }
    :relative(relation, level) => match find_relative(relation, level, context) {
      some(target) => @targets.push(target)
      none => @flaws.push(:nothing_to_name)
    }
  }
}

// A chain takes its outer labels from the one before it, so "5(1)(a) and (c)" ends at 5(1)(c).
fn ends_of(spans: [Span], base: Address) -> List<(Address, Address?)> {
  var ends = List<(Address, Address?)>(), previous = base
  for span in spans {
    first = follow(previous, span.first)
    last = span.last.map(chain => follow(first, chain))
    previous = last else first
    ends.push((first, last))
  }

  ends
}

fn follow(base: Address, chain: Chain) -> Address {
  var address = base
  for reading in chain { address = address.go_to(reading) }
  address
}

fn Reference.add_external(edit self, spans: [Span], base: Address) {
  for (first, last) in ends_of(spans, base) {
    @targets.push(if last is some(end) { :external_range(first, end) } else { :external(first) })
  }
}

// "paragraph (a) of sections 7 to 9 of the Code" is still a range, from 7(a) to 9(a).
fn Reference.add_across(edit self, spans: [Span], first_base: Address, last_base: Address) {
  starts = ends_of(spans, first_base)
  for at, (first, last) in ends_of(spans, last_base) {
    @targets.push(:external_range(starts[at].0, last else first))
  }
}

// A range that can't be expanded keeps just its ends. It gets a flaw here or in `resolve`.
fn Reference.add_span(edit self, first: Address, last: Address?, version: Version) {
  end = last else return @targets.push(:internal(first))
  if version.positions.get(first) is some(from) and version.positions.get(end) is some(to) {
    if from <= to {
      run = version.provisions[from..to + 1].map(provision => provision.address)
      for address in expansion.expand(run) { @targets.push(:internal(address)) }
      return
    }

    @flaws.push(:backward_range(first, end))
  }

  @targets += [:internal(first), :internal(end)]
}

fn find_relative(relation: Relation, level: Level, context: Context) -> Target? {
  own = context.version.provisions[context.position].address.up_to(level)
  match relation {
    :this => :internal(try own)
    :previous => :internal(try context.version.neighbor(try own, -1))
    :next => :internal(try context.version.neighbor(try own, 1))
    :that => match try context.latest {
      :internal(address) => :internal(try address.up_to(level))
      :external(address) | :external_range(_, address) => :external(try address.up_to(level))
    }
  }
}

pub fn Target.written(self) -> Text {
  match self {
    :internal(address) => address.written()
    :external(address) => "external {address.written()}"
    :external_range(first, last) => "external {first.written()} to {last.written()}"
  }
}
