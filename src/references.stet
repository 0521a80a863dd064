// Resolves each mention to the provisions that it reaches in its own version.
import ./addresses { Address, is_inside }
import ./citations { Chain, Citation, Span }
import ./expansion
import ./labels { Level, Reading, Term }
import ./mentions { Mention }
import ./phrases { Language, Relation, Tables }
import ./terms
import ./versions { Provision, Version }

// We can't see into another Act, so a range there is known only by its ends.
pub type Target =
  | internal(Address)
  | external(Address)
  | external_range(Address, Address)
  | external_relative(Relation, Level)  // Such as "this section" in a quoted subsection.

pub type Flaw =
  | no_such_provision(Address)
  | backward_range(Address, Address)
  | nothing_to_name  // Such as "the preceding subsection" in subsection (1).

pub data Reference { wording: Text, targets: List<Target> = [], flaws: List<Flaw> = [] }

// What the section has referred to so far, for "that subsection" to go back to.
type Antecedents { named: Map<Level, Target> = Map(), latest: Target? = none }

fn Antecedents.add(edit self, mention: Mention, targets: [Target]) {
  @latest = targets.last_where(it => it.up_to(:schedule) != it) else @latest
  for level in Level.all.filter(level => mention.names(level)) {
    if targets.last_where(it => it.up_to(level) is not none) is some(target) {
      @named[level] = target
    }
  }
}

// If no section was named, "that section" is the one around the latest reference.
fn Antecedents.at(self, level: Level) -> Target? {
  if @named.get(level) is some(target) { target.up_to(level) } else { (try @latest).up_to(level) }
}

fn Target.up_to(self, level: Level) -> Target? {
  match self {
    :internal(address) => :internal(try address.up_to(level))
    :external(address) | :external_range(_, address) => :external(try address.up_to(level))
    :external_relative(_, own) => if own == level { self } else { none }
  }
}

// Each definition's address, by the provision that holds it and the key of its term.
type Glossary = Map<(Address, Text), Address>

// A term that's only a less likely reading of one definition gives way to another's own.
fn glossary_of(version: Version) -> Glossary {
  var glossary = Map<(Address, Text), Address>()
  for it in reverse version.provisions {
    term = it.term else continue
    for at, key in term.keys {
      place = (it.address.parent(), key)
      if (at == 0 and not term.is_repeat) or not glossary.has(place) {
        glossary[place] = it.address
      }
    }
  }

  glossary
}

// Where a mention stands.
type Context {
  version: read Version,
  glossary: read Glossary,
  position: Int,
  antecedents: read Antecedents,
}

fn Context.provision(self) -> read Provision { @version.provisions[@position] }

// Returns each provision's references, by its position. `own` is the file's language.
pub fn resolve_all(version: Version, tables: Tables, own: Language) -> List<List<Reference>> {
  claim result.size == version.provisions.size
  claim every at, found in result {
    every it in found { keeps_out_of_the_bill(it, version.provisions[at]) }
  }

  glossary = glossary_of(version)
  var all = List.filled(version.provisions.size, List<Reference>())
  var scopes = Map<Address, Antecedents>()
  for piece in version.pieces {
    provision = version.provisions[piece.owner]
    if not piece.is_closing { enter(edit scopes, provision.address) }

    edit antecedents = scopes.get_or_insert(scope_of(provision.address), Antecedents {})
    table = tables.of(version.language_of(piece, own))
    heading: Str = if piece.is_closing { "" } else { provision.heading }
    for text in [heading, provision.text[piece.start..piece.end]] {
      for mention in mentions.find(text, table) {
        if is_about_own_quotation(mention, provision) { continue }

        context = Context { version, glossary, position: piece.owner, antecedents }
        reference = resolve(mention, text[mention.start..mention.end], context) else continue
        antecedents.add(mention, reference.targets)
        if not only_moves_conjunction(mention, provision) { all[piece.owner].push(reference) }
      }
    }
  }

  all
}

// A quotation reaches none of the bill's own provisions, nor another quotation's. The provision
// that opens it reaches only external ones.
spec fn keeps_out_of_the_bill(reference: Reference, from: Provision) -> Bool {
  every target in reference.targets {
    if target is :internal(address) {
      if from.address.is_quoted() {
        address.is_quoted() and address.opener() == from.address.opener()
      } else {
        from.amendment is none
      }
    }
  }
}

// In "amended by adding the following section:", those words aren't a reference.
fn is_about_own_quotation(mention: Mention, provision: Provision) -> Bool {
  provision.opens_quotation() and mention.citations is [:relative(:next, _)]
}

// To add to a list, the English moves its "and". The French has none to move.
fn only_moves_conjunction(mention: Mention, provision: Provision) -> Bool {
  provision.opens_quotation() and mention.locates_conjunction
}

// A definition has its own antecedents, since the one before it differs between the languages. So
// has a quotation.
fn scope_of(address: Address) -> Address {
  address.up_to(:definition) else if address.is_quoted() { address.opener() } else { Address {} }
}

fn enter(edit scopes: Map<Address, Antecedents>, address: Address) {
  inherited = match address.level() {
    some(:schedule | :section) => Antecedents {}
    some(:definition) => scopes.get(scope_of(address.parent())) else Antecedents {}
    else => return
  }

  scopes[scope_of(address)] = inherited
}

// Returns none for a "that section" with nothing to point back to, as in "that section of road".
fn resolve(mention: Mention, wording: Str, context: Context) -> Reference? {
  // A mention of a provision that isn't there never passes in silence.
  claim if result is some(found) {
    every target in found.targets {
      if target is :internal(address) and not context.version.positions.has(address) {
        found.flaws.has(:no_such_provision(address))
      }
    }
  }

  claim if result is some(found) {
    keeps_out_of_the_bill(found, context.version.provisions[context.position])
  }

  claim if result is none { mention.citations is [:relative(:that, _)] }

  here = context.provision()
  is_external = mention.is_external or here.opens_quotation()
  start: Target = if is_external { :external(Address {}) } else { :internal(here.address) }
  var reference = Reference { wording, targets: [start] }
  for at, citation in reverse mention.citations {
    is_bare = at == mention.citations.size - 1
    for container in replace(edit reference.targets, []) {
      // "subsection (2) of this section" may be quoted, though the section isn't.
      base = if container is :external_relative(:this, _) and citation is :listed(_) {
        start
      } else {
        container
      }

      reference.add_citation(respelled(citation, base, context.version), base, is_bare, context)
    }
  }

  if mention.citations is [:relative(:that, _)] and reference.targets.is_empty() { return none }

  reference.targets = reference.targets.flat_map(it => it.confined(context).without_term())
  for target in reference.targets {
    if target is :internal(address) and not context.version.positions.has(address) {
      reference.flaws.push(:no_such_provision(address))
    }
  }

  reference
}

// Another Act's schedule keeps the mention's spelling, and its Parts are passed over.
fn respelled(citation: Citation, container: Target, version: Version) -> Citation {
  :listed(spans) = citation else return citation
  :listed(spans.map(span => span.with_outermost(reading => match container {
    :internal(base) if not base.is_quoted() => version.respelled(reading, base)
    else => reading.in_part(none)
  })))
}

// If the citation `is_bare`, its container is only where it stands.
fn Reference.add_citation(
  edit self,
  citation: Citation,
  container: Target,
  is_bare: Bool,
  context: Context,
) {
  match citation {
    :listed(spans) => match container {
      :internal(base) => for (first, last) in ends_of(spans, base, is_bare) {
        version = context.version
        if base.is_quoted()
            and last is some(end)
            and not [first, end].all(it => version.positions.has(it)) {
          @targets.push(:external_range(first.unquoted(), end.unquoted()))
        } else {
          @add_span(first, last, version)
        }
      }
      :external(base) => @add_external(spans, base)
      :external_range(first, last) => @add_across(spans, first, last)
      :external_relative(..) => {
        @add_external(spans, Address {})
        @targets.push(container)
      }
    }
    :relative(relation, level) => match find_relative(relation, level, context) {
      some(target) => @targets.push(target)
      none => @flaws.push(:nothing_to_name)
    }
    :defined(term) => @targets.push(match container {
      :internal(holder) => :internal(find_definition(term, holder, context))
      :external(holder) => :external(holder.go_to(Term { text: term }.reading()))
      :external_range(..) | :external_relative(..) => container
    })
  }
}

// A term that isn't defined gets an address that the version lacks, even if it's the other
// language's term for one that is.
fn find_definition(text: Str, holder: Address, context: Context) -> Address {
  if context.glossary.get((copy holder, terms.key_of(text))) is some(found) { return found }

  var term = Term { text }
  while context.version.positions.has(follow(holder, [term.reading()])) { term.homonym += 1 }
  follow(holder, [term.reading()])
}

// A quotation can only reach what it quotes, and the provision that opens it nothing in this bill.
fn Target.confined(self, context: Context) -> Target {
  :internal(address) = self else return self
  here = context.provision()
  is_in_reach = if here.address.is_quoted() {
    address.is_quoted()
      and address.opener() == here.address.opener()
      and context.version.positions.has(address)
  } else {
    not here.amends()
  }

  if is_in_reach { self } else { :external(address.unquoted()) }
}

// Another Act's terms can't be paired, which leaves the labels inside a definition and around it.
fn Target.without_term(self) -> List<Target> {
  match self {
    :external(address) if address.up_to(:definition) is some(definition) => {
      inner = address.within(definition)
      holder = Target.external(definition.parent())
      if inner.steps.is_empty() { [holder] } else { [:external(inner), holder] }
    }
    :external_range(first, last) if first.up_to(:definition) is some(definition) => [
      :external_range(first.within(definition), last.within(definition)),
      :external(definition.parent()),
    ]
    else => [self]
  }
}

// A chain takes its outer labels from the one before it, so "5(1)(a) and (c)" ends at 5(1)(c).
fn ends_of(spans: [Span], base: Address, is_bare: Bool = false) -> List<(Address, Address?)> {
  var ends = List<(Address, Address?)>(), previous = base
  for span in spans {
    first = follow(previous, span.first, is_bare)
    last = span.last.map(chain => follow(first, chain, is_bare))
    previous = last else first
    ends.push((first, last))
  }

  ends
}

// A bare "section 2" in a schedule is the bill's.
fn follow(base: Address, chain: Chain, is_bare: Bool = false) -> Address {
  is_quoted = base.is_quoted()
  var address = if is_bare and chain[0].level == :section and not is_quoted {
    Address {}
  } else {
    base
  }

  for reading in chain { address = address.go_to(Reading { ..reading, is_quoted }) }
  address
}

fn Reference.add_external(edit self, spans: [Span], base: Address) {
  for (first, last) in ends_of(spans, base) {
    @targets.push(if last is some(end) { :external_range(first, end) } else { :external(first) })
  }
}

// "paragraph (a) of sections 7 to 9 of the Code" is still a range, from 7(a) to 9(a).
fn Reference.add_across(edit self, spans: [Span], first_base: Address, last_base: Address) {
  starts = ends_of(spans, first_base)
  for at, (first, last) in ends_of(spans, last_base) {
    @targets.push(:external_range(starts[at].0, last else first))
  }
}

// A range that can't be expanded keeps just its ends. It gets a flaw here or in `resolve`.
fn Reference.add_span(edit self, first: Address, last: Address?, version: Version) {
  claim if last is none {
    @targets == old @targets + [:internal(first)] and @flaws == old @flaws
  }

  claim if last is some(end) {
    match (version.positions.get(first), version.positions.get(end)) {
      (some(from), some(to)) if from <= to => (old @targets).is_prefix_of(@targets)
        and is_whole_range(@targets[(old @targets.size)..], version, from, to)
        and @flaws == old @flaws
      (some(_), some(_)) => @flaws == old @flaws + [:backward_range(first, end)]
      else => @targets == old @targets + [:internal(first), :internal(end)] and @flaws == old @flaws
    }
  }

  end = last else return @targets.push(:internal(first))
  if version.positions.get(first) is some(from) and version.positions.get(end) is some(to) {
    if from <= to { return @targets.append(range_targets(version, from, to)) }

    @flaws.push(:backward_range(first, end))
  }

  @targets += [:internal(first), :internal(end)]
}

fn range_targets(version: Version, from: Int, to: Int) -> List<Target> {
  proved require 0 <= from <= to < version.provisions.size
  claim is_whole_range(result, version, from, to)

  run = version.provisions[from..to + 1].map(provision => provision.address)
  outermost = expansion.expand(run)

  prove every outer in outermost {
    every at, it in version.provisions {
      if it.address == outer or is_inside(it.address, outer) { is_in_range(version, at, from, to) }
    }
  } by {
    stays_in_range(version, version.positions[outer], from, to)
  }

  outermost.map(address => Target.internal(address))
}

// The targets are all provisions, and between them they take in the range and nothing else.
spec fn is_whole_range(targets: [Target], version: Version, from: Int, to: Int) -> Bool {
  every target in targets {
    target is :internal(address) and version.positions.has(address)
  }
    and every at, provision in version.provisions {
      takes_in(targets, provision.address) == is_in_range(version, at, from, to)
    }
}

spec fn takes_in(targets: [Target], address: Address) -> Bool {
  any target in targets { reaches(target, address) }
}

pub spec fn reaches(target: Target, address: Address) -> Bool {
  target is :internal(outer) and (address == outer or is_inside(address, outer))
}

// A range runs to the end of its last provision. One that's around the last is left out.
spec fn is_in_range(version: Version, at: Int, from: Int, to: Int) -> Bool {
  version.provisions.get(at) is some(it)
    and version.provisions.get(to) is some(last)
    and from <= at
    and (at <= to or is_inside(it.address, last.address))
    and not is_inside(last.address, it.address)
}

// If a provision is in a range, so is all that's in that provision.
proof fn stays_in_range(version: Version, outer: Int, from: Int, to: Int) {
  require is_in_range(version, outer, from, to), outer <= to
  claim every at, it in version.provisions {
    if is_inside(it.address, version.provisions[outer].address) {
      is_in_range(version, at, from, to)
    }
  } by {
    versions.contents_come_together(version, outer, at)
  }
}

fn find_relative(relation: Relation, level: Level, context: Context) -> Target? {
  here = context.provision()
  own = if here.opens_quotation() { none } else { here.address.up_to(level) }
  found = match relation {
    :this => own
    :previous => own.map(it => context.version.neighbor(it, -1)) else none
    :next => own.map(it => context.version.neighbor(it, 1)) else none
    :that => return context.antecedents.at(level)
  }

  if found is none and (here.amends() or here.address.is_quoted()) {
    return :external_relative(relation, level)
  }

  :internal(try found)
}

pub fn Target.written(self) -> Text {
  match self {
    :internal(address) => address.written()
    :external(address) => "external {address.written()}"
    :external_range(first, last) => "external {first.written()} to {last.written()}"
    :external_relative(relation, level) => "external {relation.name} {level.name}"
  }
}
