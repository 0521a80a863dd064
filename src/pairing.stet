// Pairs the provisions of the two versions. It goes by address and never by position, so a
// provision that only one version has can't shift any other.
import ./addresses { Address }

// An address, and its position in each version that has it.
pub data Pair { address: Address, english: Int?, french: Int? }

pub fn Pair.is_complete(self) -> Bool { @english is not none and @french is not none }

// Takes each version's positions, in the order of its text. The pairs follow the English order.
pub fn pair(english: Map<Address, Int>, french: Map<Address, Int>) -> List<Pair> {
  var placed = List<(Place, Pair)>(), anchor = 0
  for address, position in english {
    partner = french.get(address)
    if partner is not none { anchor = position }
    place = Place { anchor, labels: if partner is none { sort_key(address) } else { [] } }
    placed.push((place, Pair { address, english: position, french: partner }))
  }

  anchor = 0
  for address, position in french {
    if english.get(address) is some(partner) {
      anchor = partner
    } else {
      place = Place { anchor, labels: sort_key(address) }
      placed.push((place, Pair { address, english: none, french: position }))
    }
  }

  placed.sort_with((a, b) => a.0 < b.0)
  placed.map(it => it.1)
}

// A provision with no partner goes after the last one before it that has a partner, whose English
// position is the anchor. Those with the same anchor are sorted by their labels.
type Place { anchor: Int, labels: List<(Int, Int, Text, Int)> }

Place is Ordered

// The level is negated because a section's own paragraphs come before any subsections of it.
fn sort_key(address: Address) -> List<(Int, Int, Text, Int)> {
  address.steps.map(step => {
    (-Int(step.reading.level), step.reading.ordinal, step.reading.insertion, step.copy_number)
  })
}
