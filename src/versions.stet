// One language's version of a bill, as a list of provisions that can be looked up by address.
import ./addresses { Address, can_follow, is_child, is_inside }
import ./labels { Level, Reading }
import ./layout { Amendment, Closing, Layout, OwnTerm }
import ./nesting
import ./parts { Parts }
import ./phrases { Language }
import ./prose
import ./spelling { Number }

pub data Provision {
  address: Address,
  rival: Address? = none,  // Its other reading, if the label is ambiguous.
  line: Int,
  indent: Int = 0,
  heading: Text = "",
  text: Text,
  amendment: Amendment? = none,
  term: OwnTerm? = none,  // If it's a definition.
}

pub fn Provision.amends(self) -> Bool { @amendment is not none }
pub fn Provision.stands_alone(self) -> Bool { @term is some(term) and term.stands_alone }
pub fn Provision.repeats_term(self) -> Bool { @term is some(term) and term.is_repeat }

// Quotations don't nest.
pub fn Provision.opens_quotation(self) -> Bool { @amends() and not @address.is_quoted() }

// Some bytes of the text of the provision whose position is `owner`. Closing words are a piece of
// their own, since a list stands between them and the rest.
pub data Piece { owner: Int, start: Int, end: Int, is_closing: Bool = false, is_quoted: Bool }

// The preamble comes first, even if it's empty, and the rest are in the order of the text.
pub type Version {
  pub readonly provisions: List<Provision>,
  pub readonly positions: Map<Address, Int>,
  pub readonly pieces: List<Piece>,
  pub readonly numbered_headings: Size,
  schedule_numbers: Set<Number>,
  parts: Parts,  // Of both versions.
}
  // Looking up an address finds the one provision that has it.
  claim every at, provision in @provisions { @positions.get(provision.address) == at }
  claim every address, at in @positions {
    0 <= at < @provisions.size and @provisions[at].address == address
  }

  claim every at, provision in @provisions { fits_at(@provisions, at, provision.address) }

spec fn fits_at(provisions: [Provision], at: Int, address: Address) -> Bool {
  if 0 < at <= provisions.size {
    can_follow(address, provisions[at - 1].address)
  } else {
    address.steps.size == 0
  }
}

// An ambiguous label is read so as to have one of the `preferred` addresses, if it can be.
pub fn Version.new(
  source: Layout,
  parts: Parts = Parts(),
  preferred: Map<Address, Int> = Map(),
) -> Version {
  // No passage is lost or moved.
  claim result.provisions.size == source.passages.size + 1
  claim every at, passage in source.passages { result.provisions[at + 1].line == passage.line }

  // Each keeps the address and any other reading that the nesting gave it.
  claim last nesting.place returned placed and every at, it in placed {
    result.provisions[at + 1].address == it.address and result.provisions[at + 1].rival == it.rival
  }

  placements = nesting.place(source.entries(), address => preferred.has(address))

  var version = Version {
    provisions: [],
    positions: Map(),
    pieces: [],
    numbered_headings: source.numbered_headings,
    schedule_numbers: source.schedule_numbers(),
    parts,
  }

  version.add(Provision { address: Address {}, line: 1, text: source.preamble })
  for at, passage in source.passages {
    invariant version.provisions.size == at + 1
    invariant version.provisions[at].address == nesting.address_before(placements, at)

    version.add(Provision {
      address: placements[at].address,
      rival: placements[at].rival,
      line: passage.line,
      indent: passage.indent,
      heading: passage.heading.text,
      text: passage.text,
      amendment: passage.amendment,
      term: passage.definition?.term,
    })

    for closing in passage.closings { version.add_closing(closing) }
  }

  version
}

fn Version.add(edit self, take provision: Provision) {
  require not @positions.has(provision.address)
  proved require fits_at(@provisions, @provisions.size, provision.address)
  claim @provisions == old @provisions + [old provision]

  @positions[provision.address] = @provisions.size
  @pieces.push(Piece {
    owner: @provisions.size,
    start: 0,
    end: provision.text.size,
    is_quoted: provision.address.is_quoted(),
  })

  @provisions.push(provision)
}

// Closing words belong to the provision that opened the list. If lists are nested, they close each
// one that's indented further than they are. They never leave a definition or a quotation.
fn Version.owner_of(self, closing: Closing) -> Int {
  var owner = @provisions.size - 1
  match closing.follows {
    :amendment => return owner
    :definition => return @position_of(@provisions[owner].address.outside_definition())
    :list => {}
  }

  while @provisions[owner].address.level() is some(level) and Level.definition.is_above(level) {
    if @provisions[owner].address.is_outermost_quoted() { break }

    owner = @position_of(@provisions[owner].address.parent())
    if @provisions[owner].indent <= closing.indent { break }
  }

  owner
}

fn Version.position_of(self, outer: Address) -> Int {
  @positions.get(outer) else panic("a parent comes before its children")
}

fn Version.add_closing(edit self, closing: Closing) {
  claim @provisions.size == old @provisions.size
  claim every at, provision in old @provisions {
    @provisions[at] == Provision { ..provision, text: @provisions[at].text }
  }

  owner = @owner_of(closing)
  prose.add_words(edit @provisions[owner].text, closing.text)
  end = @provisions[owner].text.size

  // Words that stay with the opening provision after its colon are more of the quotation.
  is_quoted = closing.follows == :amendment
    or @provisions[owner].address.is_quoted()
    or (@provisions[owner].amends() and @pieces.last()?.is_quoted == true)
  @pieces.push(Piece { owner, start: end - closing.text.size, end, is_closing: true, is_quoted })
}

// Takes a quoted provision, or the one that opens its quotation. Returns the version that the
// quotation is for, if it's for only one.
pub fn Version.amended_version(self, address: Address) -> Language? {
  @provisions[@position_of(address.opener())].amendment?.version
}

// Returns the language that a piece is read in, if the file is in `own`.
pub fn Version.language_of(self, piece: Piece, own: Language) -> Language {
  if not piece.is_quoted { return own }

  @amended_version(@provisions[piece.owner].address) else own
}

// Takes a label that a mention names inside `container`. Returns it with its schedule's or its
// Part's number as this version spells it, and with no Part unless the container is addressed by
// Part.
pub fn Version.respelled(self, reading: Reading, container: Address) -> Reading {
  if reading.level == :schedule { return reading.spelled_as_in(@schedule_numbers) }

  outer = container.steps.last() else return reading.in_part(none)
  reading.in_part(@parts.find(outer.reading, reading.part()))
}

// Returns whether this version has a provision there that stands alone, or is inside one that
// does.
pub fn Version.needs_no_partner(self, address: Address) -> Bool {
  claim result
    == (@positions.has(address) and any it in @provisions {
      it.term?.stands_alone == true and (it.address == address or is_inside(address, it.address))
    })

  @positions.has(address) and any size in 0..address.steps.size + 1 {
    @positions.get(Address { steps: copy address.steps[..size] }) is some(at)
      and @provisions[at].stands_alone()
  }
}

// Returns the label that comes before a provision's in the same list.
pub fn Version.previous_label(self, position: Int) -> Reading? {
  address = @provisions[position].address
  level = try address.level()
  before = try @provisions[position - 1].address.steps.get(address.steps.size - 1)
  if before.reading.level == level { before.reading } else { none }
}

// Returns the provision before this one in its list if `direction` is -1, or after it if it's 1.
// Each Part's items are a list of their own.
pub fn Version.neighbor(self, address: Address, direction: Int) -> Address? {
  claim if result is some(found) { found.part() == address.part() }

  level = try address.level()
  parent = address.parent()
  var at = (try @positions.get(address)) + direction
  while @provisions.get(at) is some(other) and parent.holds(other.address) {
    if other.address.level() == level and other.address.parent() == parent {
      return if other.address.part() == address.part() { other.address } else { none }
    }

    at += direction
  }

  none
}

// Returns what a provision consists of, if it has no words of its own. Otherwise the list is empty.
pub fn Version.sole_children(self, address: Address) -> List<Address> {
  claim every child: Address {
    result.has(child)
      == (is_wordless(self, address) and @positions.has(child) and is_child(child, address))
  }

  position = @positions.get(address) else return []
  if not @provisions[position].text.is_empty() { return [] }

  var children = List<Address>()
  for at in position + 1..@provisions.size {
    invariant every child: Address {
      children.has(child)
        == (is_child(child, address) and @positions.get(child) is some(i) and position < i < at)
    }

    inner = @provisions[at].address
    if not address.holds(inner) { break }
    if inner.steps.size == address.steps.size + 1 { children.push(inner) }
  }

  prove every at, inner in @provisions {
    if is_inside(inner.address, address) {
      position < at
        and every i in position + 1..at + 1 { is_inside(@provisions[i].address, address) }
    }
  } by {
    contents_come_together(self, position, at)
  }

  children
}

pub spec fn is_wordless(version: Version, address: Address) -> Bool {
  version.positions.get(address) is some(at) and version.provisions[at].text.size == 0
}

// All that's in a provision comes straight after it, so a search can stop at the first that isn't.
pub proof fn contents_come_together(version: Version, outer: Int, inner: Int) {
  require 0 <= outer < version.provisions.size, 0 <= inner < version.provisions.size
  require is_inside(version.provisions[inner].address, version.provisions[outer].address)
  decreases inner
  claim outer < inner
  claim every at in outer + 1..inner + 1 {
    is_inside(version.provisions[at].address, version.provisions[outer].address)
  }

  if inner - 1 != outer { contents_come_together(version, outer, inner - 1) }
}

// A version has each provision that's around one of its own.
pub proof fn has_all_around(version: Version, inner: Int, outer: Address) {
  require 0 <= inner < version.provisions.size, is_inside(version.provisions[inner].address, outer)
  decreases inner
  claim version.positions.has(outer)

  if version.provisions[inner - 1].address != outer { has_all_around(version, inner - 1, outer) }
}
