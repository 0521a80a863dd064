// Sets the two versions side by side, and finds what's wrong at each provision.
import ./addresses { Address }
import ./labels { Reading }
import ./pairing { Pair }
import ./sequence { Fit }
import ./versions { Provision, Version }

pub table Language | title: Str {
  english          | "English"
  french           | "French"
}

pub type Problem =
  | missing_from(Language)
  | ambiguous(Language, shown: Address, rival: Address)
  | repeated(Language)
  | misnumbered(Language, previous: Reading?)
  | moved(before: Address)  // The French has it before a provision that the English has it after.

pub data Row { address: Address, english: Provision?, french: Provision?, problems: List<Problem> }

fn fit_in(version: Version, address: Address) -> Fit? {
  position = try version.positions.get(address)
  step = try address.steps.last()
  sequence.fit(version.previous_label(position), step.reading)
}

// A gap that the other version fills is left out, since it's reported as a missing provision.
fn is_misnumbered(address: Address, version: Version, other: Version) -> Bool {
  match fit_in(version, address) else :in_sequence {
    :in_sequence => false
    :after_gap => fit_in(other, address) != :in_sequence
    :out_of_order => true
  }
}

fn label_problems(language: Language, version: Version, at: Int, other: Version) -> List<Problem> {
  provision = version.provisions[at]
  var problems = List<Problem>()
  if provision.rival is some(rival) {
    problems.push(:ambiguous(language, provision.address, rival))
  }

  if provision.address.steps.last() is some(step) and step.copy_number > 1 {
    problems.push(:repeated(language))
  } else if is_misnumbered(provision.address, version, other) {
    problems.push(:misnumbered(language, version.previous_label(at)))
  }

  problems
}

// `previous` is the nearest pair above this one that both versions have.
fn review_pair(pair: Pair, previous: Pair?, english: Version, french: Version) -> Row {
  var problems = List<Problem>()
  match pair.english {
    some(at) => problems += label_problems(:english, english, at, french)
    none => problems.push(:missing_from(:english))
  }

  match pair.french {
    some(at) => problems += label_problems(:french, french, at, english)
    none => problems.push(:missing_from(:french))
  }

  if previous is some(above) and is_moved(pair, above) { problems.push(:moved(above.address)) }

  Row {
    address: pair.address,
    english: pair.english.map(at => english.provisions[at]),
    french: pair.french.map(at => french.provisions[at]),
    problems,
  }
}

fn is_moved(pair: Pair, above: Pair) -> Bool {
  pair.is_complete() and pair.french is some(at) and above.french is some(other) and at < other
}

pub fn review(english: Version, french: Version) -> List<Row> {
  var rows = List<Row>(), previous: Pair? = none
  for pair in pairing.pair(english.positions, french.positions) {
    rows.push(review_pair(pair, previous, english, french))
    if pair.is_complete() { previous = pair }
  }

  rows
}

pub fn agree(rows: [Row]) -> Bool { rows.all(row => row.problems.is_empty()) }
