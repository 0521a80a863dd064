// Sets the two versions side by side, and finds what's wrong at each provision.
import ./addresses { Address }
import ./comparison { Cited }
import ./labels { Reading }
import ./pairing { Pair }
import ./phrases { Table }
import ./references { Flaw, Reference, Target }
import ./sequence { Fit }
import ./versions { Provision, Version }

pub table Language | title: Str {
  english          | "English"
  french           | "French"
}

pub type Problem =
  | missing_from(Language)
  | ambiguous(Language, shown: Address, rival: Address)
  | repeated(Language)
  | misnumbered(Language, previous: Reading?)
  | moved(before: Address)  // The French has it before a provision that the English has it after.
  | broken(Language, wording: Text, Flaw)
  | references_differ(english: List<Reference>, french: List<Reference>)  // Just what's unmatched.

pub data Row {
  address: Address,
  english: Provision?,
  french: Provision?,
  shared_targets: List<Target>,
  problems: List<Problem>,
}

// A version, with the references of each of its provisions.
pub data Side { language: Language, version: Version, references: List<List<Reference>> }

pub fn Side.new(language: Language, take version: Version, table: Table) -> Side {
  Side { language, references: references.resolve_all(version, table), version }
}

fn fit_in(version: Version, address: Address) -> Fit? {
  position = try version.positions.get(address)
  step = try address.steps.last()
  sequence.fit(version.previous_label(position), step.reading)
}

// A gap that the other version fills is left out, since it's reported as a missing provision.
fn is_misnumbered(address: Address, version: Version, other: Version) -> Bool {
  match fit_in(version, address) else :in_sequence {
    :in_sequence => false
    :after_gap => fit_in(other, address) != :in_sequence
    :out_of_order => true
  }
}

// Returns what's wrong with a provision in one version.
fn Side.problems_at(self, position: Int?, other: Version) -> List<Problem> {
  claim every language: Language {
    result.has(:missing_from(language)) == (language == @language and position is none)
  }

  claim every problem in result { problem is not :references_differ(..) }
  claim if result.is_empty() { position is some(at) and is_sound(self, at) }

  at = position else return [:missing_from(@language)]
  provision = @version.provisions[at]
  var problems = List<Problem>()
  if provision.rival is some(rival) {
    problems.push(:ambiguous(@language, provision.address, rival))
  }

  if provision.address.steps.last() is some(step) and step.copy_number > 1 {
    problems.push(:repeated(@language))
  } else if is_misnumbered(provision.address, @version, other) {
    problems.push(:misnumbered(@language, @version.previous_label(at)))
  }

  for reference in @references[at] {
    for flaw in reference.flaws { problems.push(:broken(@language, reference.wording, flaw)) }
  }

  problems
}

fn Side.cited_at(self, position: Int) -> Cited {
  claim identical(result.version, @version)
  claim every target: Target {
    result.targets.has(target)
      == any reference in @references[position] { reference.targets.has(target) }
  }

  Cited { targets: Set.of(@references[position].flat_map(it => it.targets)), version: @version }
}

// Returns the references that reach any of `targets`, each cut down to those.
fn Side.references_to(self, position: Int, targets: Set<Target>) -> List<Reference> {
  @references[position]
    .map(it => Reference {
      wording: it.wording,
      targets: it.targets.filter(target => targets.has(target)),
    })
    .filter(reference => not reference.targets.is_empty())
}

fn Row.compare_references(edit self, english: Side, english_at: Int, french: Side, french_at: Int) {
  // It adds a problem exactly when either version reaches something that the other doesn't.
  claim if reach_alike(english.cited_at(english_at), french.cited_at(french_at)) {
    identical(@problems, old @problems)
  } else {
    @problems.size == (old @problems.size) + 1
      and @problems[@problems.size - 1] is :references_differ(..)
  }

  cited = english.cited_at(english_at)
  (only_english, only_french) = comparison.differences(cited, french.cited_at(french_at))
  @shared_targets = cited.targets.difference(only_english).keys()
  if only_english.is_empty() and only_french.is_empty() { return }

  @problems.push(
    :references_differ(
      english.references_to(english_at, only_english),
      french.references_to(french_at, only_french),
    )
  )
}

// `previous` is the nearest pair above this one that both versions have.
fn review_pair(pair: Pair, previous: Pair?, english: Side, french: Side) -> Row {
  claim result.address == pair.address

  // A provision is called missing from a version exactly when it isn't there.
  claim every language: Language {
    result.problems.has(:missing_from(language))
      == ((language == english.language and pair.english is none)
        or (language == french.language and pair.french is none))
  }

  claim if result.problems.is_empty() { is_clean(pair.english, pair.french, english, french) }
  claim if pair.english is some(first) and pair.french is some(second) {
    result.problems.any(problem => problem is :references_differ(..))
      == not reach_alike(english.cited_at(first), french.cited_at(second))
  }

  var row = Row {
    address: pair.address,
    english: pair.english.map(at => english.version.provisions[at]),
    french: pair.french.map(at => french.version.provisions[at]),
    shared_targets: [],
    problems: english.problems_at(pair.english, french.version)
      + french.problems_at(pair.french, english.version),
  }

  if previous is some(above) and is_moved(pair, above) { row.problems.push(:moved(above.address)) }
  if pair.english is some(english_at) and pair.french is some(french_at) {
    row.compare_references(english, english_at, french, french_at)
  }

  row
}

fn is_moved(pair: Pair, above: Pair) -> Bool {
  pair.is_complete() and pair.french is some(at) and above.french is some(other) and at < other
}

pub fn review(english: Side, french: Side) -> List<Row> {
  // The versions only agree if every provision of either has a partner, and nothing is wrong with
  // the two of them.
  claim if agree(result) {
    every address: Address {
      in_english = english.version.positions.get(address)
      in_french = french.version.positions.get(address)
      (in_english is none and in_french is none) or is_clean(in_english, in_french, english, french)
    }
  }

  var rows = List<Row>(), previous: Pair? = none
  pairs = pairing.pair(english.version.positions, french.version.positions)
  for at, pair in pairs {
    invariant rows.size == at

    rows.push(review_pair(pair, previous, english, french))
    if pair.is_complete() { previous = pair }
  }

  rows
}

pub fn agree(rows: [Row]) -> Bool { rows.all(row => row.problems.is_empty()) }

// The provision's label is settled, and each of its references can be followed.
spec fn is_sound(side: Side, at: Int) -> Bool {
  0 <= at < side.version.provisions.size
    and at < side.references.size
    and side.version.provisions[at].rival is none
    and every reference in side.references[at] { reference.flaws.is_empty() }
}

spec fn is_clean(english_at: Int?, french_at: Int?, english: Side, french: Side) -> Bool {
  english_at is some(first)
    and french_at is some(second)
    and is_sound(english, first)
    and is_sound(french, second)
}

spec fn reach_alike(english: Cited, french: Cited) -> Bool {
  every target in english.targets { comparison.is_shared(target, english, french) }
    and every target in french.targets { comparison.is_shared(target, french, english) }
}
