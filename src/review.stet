// Sets the two versions side by side, and finds what's wrong at each provision.
part proofs/review

import ./addresses { Address }
import ./comparison { Cited, is_all_shared }
import ./labels { Reading }
import ./pairing { Pair }
import ./phrases { Language }
import ./references { Flaw, Reference, Target }
import ./sequence { Fit }
import ./versions { Provision, Version }

pub type Problem =
  | missing_from(Language)
  | ambiguous(Language, shown: Address, rival: Address)
  | repeated(Language)
  | misnumbered(Language, previous: Reading?)
  | moved(before: Address)  // The French has it before a provision that the English has it after.
  | broken(Language, wording: Text, Flaw)
  | references_differ(english: List<Reference>, french: List<Reference>)  // Just what's unmatched.

pub data Row {
  address: Address,
  english: Provision?,
  french: Provision?,
  shared_targets: List<Target>,
  problems: List<Problem>,
}

// A version, with the references of each of its provisions.
pub data Side { language: Language, version: Version, references: List<List<Reference>> }

fn fit_in(version: Version, address: Address) -> Fit? {
  claim if version.positions.get(address) is some(at) and at > 0 {
    result is not none and (result == :in_sequence) == is_in_sequence(version, at)
  } else {
    result is none
  }

  position = try version.positions.get(address)
  step = try address.steps.last()
  previous = version.previous_label(position)
  if previous is none and address.is_outermost_quoted() { return :in_sequence }

  sequence.fit(previous, step.reading)
}

// A gap that the other version fills is left out, since it's reported as a missing provision. That
// isn't so in a definition that needs no partner.
fn is_misnumbered(address: Address, version: Version, other: Version) -> Bool {
  claim if version.positions.get(address) is some(at) {
    result == not (is_in_sequence(version, at) or fills_gap(other, version, address))
  }

  match fit_in(version, address) else :in_sequence {
    :in_sequence => false
    :after_gap => fit_in(other, address) != :in_sequence or other.needs_no_partner(address)
    :out_of_order => true
  }
}

// Returns what's wrong with a provision in one version.
fn Side.problems_at(self, address: Address, position: Int?, other: Version) -> List<Problem> {
  claim every language: Language {
    result.has(:missing_from(language))
      == (language == @language and position is none and not other.needs_no_partner(address))
  }

  claim every problem in result { problem is not :references_differ(..) }
  claim if position is some(at) { reports_faults(result, self, at) }
  claim result.is_empty()
    == if position is some(at) { passes(self, at, other) } else { other.needs_no_partner(address) }

  if position is none and other.needs_no_partner(address) { return [] }

  at = position else return [:missing_from(@language)]
  provision = @version.provisions[at]
  var problems = List<Problem>()
  if provision.rival is some(rival) {
    problems.push(:ambiguous(@language, provision.address, rival))
  }

  if provision.repeats_term()
      or (provision.address.steps.last() is some(step) and step.copy_number > 1) {
    problems.push(:repeated(@language))
  } else if is_misnumbered(provision.address, @version, other) {
    problems.push(:misnumbered(@language, @version.previous_label(at)))
  }

  for reference in @references[at] {
    for flaw in reference.flaws { problems.push(:broken(@language, reference.wording, flaw)) }
  }

  problems
}

// Returns none if the version lacks the provision.
fn Side.cited_at(self, position: Int?) -> Cited? {
  claim if position is some(at) {
    result is some(cited) and identical(cited.version, @version) and every target: Target {
      cited.targets.has(target)
        == any reference in @references[at] { reference.targets.has(target) }
    }
  } else {
    result is none
  }

  Cited { targets: Set.of(@references[try position].flat_map(it => it.targets)), version: @version }
}

// Returns the references that reach any of `targets`, each cut down to those.
fn Side.references_to(self, position: Int?, targets: Set<Target>) -> List<Reference> {
  at = position else return []
  @references[at]
    .map(it => Reference {
      wording: it.wording,
      targets: it.targets.filter(target => targets.has(target)),
    })
    .filter(reference => not reference.targets.is_empty())
}

fn Row.compare_references(edit self, pair: Pair, english: Side, french: Side) {
  claim @address == old @address and @english == old @english and @french == old @french
  claim (old @problems).is_prefix_of(@problems)

  // It adds a problem exactly when either version reaches something that the other doesn't.
  claim if not pair.is_complete()
      or reach_alike(english.cited_at(pair.english), french.cited_at(pair.french)) {
    identical(@problems, old @problems)
  } else {
    @problems.size == (old @problems.size) + 1
      and @problems[@problems.size - 1] is :references_differ(..)
  }

  english_cited = english.cited_at(pair.english) else return
  french_cited = french.cited_at(pair.french) else return
  (only_english, only_french) = comparison.differences(english_cited, french_cited)
  @shared_targets = english_cited.targets.difference(only_english).keys()
  if only_english.is_empty() and only_french.is_empty() { return }

  @problems.push(
    :references_differ(
      english.references_to(pair.english, only_english),
      french.references_to(pair.french, only_french),
    )
  )
}

// `previous` is the nearest pair above this one that both versions have.
fn review_pair(pair: Pair, previous: Pair?, english: Side, french: Side) -> Row {
  proved require is_paired(pair, english, french)
  claim result.address == pair.address and is_faithful(result, english, french)
  claim if result.problems.is_empty() {
    is_clean(pair, english, french) and not (previous is some(above) and is_moved(pair, above))
  }

  claim if is_sound_bill(english, french)
      and not (previous is some(above) and is_moved(pair, above)) {
    result.problems.is_empty()
  }

  var row = Row {
    address: pair.address,
    english: pair.english.map(at => english.version.provisions[at]),
    french: pair.french.map(at => french.version.provisions[at]),
    shared_targets: [],
    problems: english.problems_at(pair.address, pair.english, french.version)
      + french.problems_at(pair.address, pair.french, english.version),
  }

  if previous is some(above) and is_moved(pair, above) { row.problems.push(:moved(above.address)) }
  row.compare_references(pair, english, french)
  row
}

fn is_moved(pair: Pair, above: Pair) -> Bool {
  pair.is_complete() and pair.french is some(at) and above.french is some(other) and at < other
}

pub fn review(english: Side, french: Side) -> List<Row> {
  // Each provision of either version has one row, and there are no others.
  claim every address: Address {
    result.any(row => row.address == address)
      == (english.version.positions.has(address) or french.version.positions.has(address))
  }

  claim every i in 0..result.size {
    every j in 0..i { result[i].address != result[j].address }
  }

  claim every row in result { is_faithful(row, english, french) }

  // The versions agree if nothing is wrong, and only then.
  claim agree(result) == is_sound_bill(english, french)

  var rows = List<Row>(), previous: Pair? = none
  pairs = pairing.pair(english.version.positions, french.version.positions)
  for at, pair in pairs {
    invariant rows.size == at
    invariant every i in 0..at { rows[i].address == pairs[i].address }
    invariant every row in rows { is_faithful(row, english, french) }
    invariant if previous is some(above) {
      above.is_complete() and any i in 0..at { pairs[i] == above }
    }

    invariant if is_sound_bill(english, french) { has_no_problems(rows) }
    invariant if has_no_problems(rows) { are_clean(pairs, at, english, french) }
    invariant if has_no_problems(rows) {
      every i in 0..at {
        if pairs[i].is_complete() { previous is some(above) and not is_moved(above, pairs[i]) }
      }
    }

    prove if is_sound_bill(english, french) and previous is some(above) {
      not is_moved(pair, above)
    }

    rows.push(review_pair(pair, previous, english, french))
    if pair.is_complete() { previous = pair }
  }

  prove if has_no_problems(rows) { is_sound_bill(english, french) } by {
    clean_pairs_make_a_sound_bill(pairs, english, french)
  }

  rows
}

pub fn agree(rows: [Row]) -> Bool {
  claim result == has_no_problems(rows)

  rows.all(row => row.problems.is_empty())
}

spec fn has_no_problems(rows: [Row]) -> Bool {
  every row in rows { row.problems.size == 0 }
}

// Apart from those that need no partner, both versions have the same provisions in the same order.
// Nothing is wrong with any provision of either.
pub spec fn is_sound_bill(english: Side, french: Side) -> Bool {
  is_sound_beside(english, french.version)
    and is_sound_beside(french, english.version)
    and keeps_order(english.version, french.version)
    and every at, provision in english.version.provisions {
      if french.version.positions.get(provision.address) is some(there) {
        reach_alike(english.cited_at(at), french.cited_at(there))
      }
    }
}

spec fn is_sound_beside(side: Side, other: Version) -> Bool {
  every at, it in side.version.provisions {
    (other.positions.has(it.address) or side.version.needs_no_partner(it.address))
      and passes(side, at, other)
  }
}

// The provisions that both have are in the same order.
spec fn keeps_order(version: Version, other: Version) -> Bool {
  every j, later in version.provisions {
    every i in 0..j {
      if other.positions.get(version.provisions[i].address) is some(first)
          and other.positions.get(later.address) is some(second) {
        first < second
      }
    }
  }
}

spec fn passes(side: Side, at: Int, other: Version) -> Bool {
  is_sound(side, at)
    and (is_in_sequence(side.version, at)
      or fills_gap(other, side.version, side.version.provisions[at].address))
}

// In a sound bill, this lets a list go on past a definition that only one version has.
spec fn fills_gap(other: Version, version: Version, address: Address) -> Bool {
  fit_in(version, address) == :after_gap
    and other.positions.get(address) is some(at)
    and is_in_sequence(other, at)
    and not other.needs_no_partner(address)
}

// Only a mark lets the outlines of a sound bill differ, or lets one fill a gap in the other.
pub proof fn unmarked_versions_are_alike(english: Side, french: Side) {
  require is_sound_bill(english, french)
  require every it in english.version.provisions { it.term?.stands_alone != true }
  require every it in french.version.provisions { it.term?.stands_alone != true }
  claim english.version.provisions.size == french.version.provisions.size
  claim every at, provision in english.version.provisions {
    french.version.provisions[at].address == provision.address
      and is_in_sequence(english.version, at)
  }

  same_order_same_outline(english.version, french.version)
}

// The provision's label is settled and isn't a repeat, and each of its references can be followed.
spec fn is_sound(side: Side, at: Int) -> Bool {
  0 <= at < side.version.provisions.size
    and at < side.references.size
    and side.version.provisions[at].rival is none
    and not is_repeat(side.version.provisions[at])
    and every reference in side.references[at] { reference.flaws.is_empty() }
}

spec fn is_repeat(provision: Provision) -> Bool {
  provision.term?.is_repeat == true
    or (provision.address.steps.last() is some(step) and step.copy_number > 1)
}

spec fn is_in_sequence(version: Version, at: Int) -> Bool {
  if not 0 < at < version.provisions.size { return true }

  comes_next(version.provisions[at].address, version.provisions[at - 1].address)
}

spec fn comes_next(address: Address, previous: Address) -> Bool {
  own = address.steps.last() else return false
  if previous.steps.get(address.steps.size - 1) is some(before)
      and before.reading.level == own.reading.level {
    sequence.fit(before.reading, own.reading) == :in_sequence
  } else {
    address.is_outermost_quoted() or sequence.fit(none, own.reading) == :in_sequence
  }
}

spec fn reach_alike(english: Cited?, french: Cited?) -> Bool {
  english is some(first)
    and french is some(second)
    and is_all_shared(first, second)
    and is_all_shared(second, first)
}

// The row is true to both versions, and says that their references differ exactly when they do.
spec fn is_faithful(row: Row, english: Side, french: Side) -> Bool {
  in_english = english.version.positions.get(row.address)
  in_french = french.version.positions.get(row.address)
  shows(row, row.english, english)
    and shows(row, row.french, french)
    and every language: Language {
      row.problems.has(:missing_from(language))
        == ((language == english.language
            and in_english is none
            and not french.version.needs_no_partner(row.address))
          or (language == french.language
            and in_french is none
            and not english.version.needs_no_partner(row.address)))
    }
    and row.problems.any(problem => problem is :references_differ(..))
      == (in_english is some(first)
        and in_french is some(second)
        and not reach_alike(english.cited_at(first), french.cited_at(second)))
}

spec fn shows(row: Row, shown: Provision?, side: Side) -> Bool {
  at = side.version.positions.get(row.address) else return shown is none
  shown == side.version.provisions[at] and reports_faults(row.problems, side, at)
}

// An ambiguous label is reported with both readings, and so is each repeat and broken reference.
spec fn reports_faults(problems: [Problem], side: Side, at: Int) -> Bool {
  side.version.provisions.get(at) is some(provision)
    and side.references.get(at) is some(found)
    and (provision.rival is not some(rival)
      or problems.has(:ambiguous(side.language, provision.address, rival)))
    and (not is_repeat(provision) or problems.has(:repeated(side.language)))
    and every reference in found {
      every flaw in reference.flaws {
        problems.has(:broken(side.language, reference.wording, flaw))
      }
    }
}
