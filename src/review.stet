// Sets the two versions side by side, and finds what's wrong at each provision.
import ./addresses { Address }
import ./pairing { Pair }
import ./versions { Provision, Version }

pub table Language | title: Str {
  english          | "English"
  french           | "French"
}

pub type Problem = missing_from(Language) | ambiguous(Language, shown: Address, rival: Address)

pub data Row { address: Address, english: Provision?, french: Provision?, problems: List<Problem> }

fn problems_in(language: Language, version: Version, position: Int?) -> List<Problem> {
  at = position else return [:missing_from(language)]
  provision = version.provisions[at]
  var problems = List<Problem>()
  if provision.rival is some(rival) {
    problems.push(:ambiguous(language, provision.address, rival))
  }

  problems
}

fn review_pair(pair: Pair, english: Version, french: Version) -> Row {
  Row {
    address: pair.address,
    english: pair.english.map(at => english.provisions[at]),
    french: pair.french.map(at => french.provisions[at]),
    problems: problems_in(:english, english, pair.english)
      + problems_in(:french, french, pair.french),
  }
}

pub fn review(english: Version, french: Version) -> List<Row> {
  pairing.pair(english.positions, french.positions).map(pair => review_pair(pair, english, french))
}

pub fn agree(rows: [Row]) -> Bool { rows.all(row => row.problems.is_empty()) }
