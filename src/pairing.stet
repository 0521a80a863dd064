// Pairs the provisions of the two versions. It goes by address and never by position, so a
// provision that only one version has can't shift any other.
import ./addresses { Address }

// An address, and its position in each version that has it.
pub data Pair { address: Address, english: Int?, french: Int? }

pub fn Pair.is_complete(self) -> Bool { @english is not none and @french is not none }

// Takes each version's positions, in the order of its text. The pairs follow the English order.
pub fn pair(english: Map<Address, Int>, french: Map<Address, Int>) -> List<Pair> {
  // A provision's partner is the one with its address, whatever else either version has.
  claim every it in result {
    it.english == english.get(it.address) and it.french == french.get(it.address)
  }

  // Each provision of either version is listed once, and nothing else is.
  claim every address: Address {
    result.any(it => it.address == address) == (english.has(address) or french.has(address))
  }

  claim every i in 0..result.size {
    every j in 0..i { result[i].address != result[j].address }
  }

  claim is_in_english_order(result)

  places = places_of(english, french)
  var all = english.keys() + french.keys().filter(address => not english.has(address))
  prove every i in 0..all.size {
    every j in 0..i { all[i] != all[j] }
  }

  sort_by_place(edit all, places)
  prove every i in 0..all.size {
    every j in 0..i { all[i] != all[j] }
  }

  prove every address: Address {
    all.has(address) == (english.has(address) or french.has(address))
  }

  all.map(address => Pair { address, english: english.get(address), french: french.get(address) })
}

pub spec fn is_in_english_order(pairs: [Pair]) -> Bool {
  every j in 0..pairs.size {
    every i in 0..j {
      if pairs[i].is_complete() and pairs[j].is_complete() {
        (pairs[i].english else 0) <= (pairs[j].english else 0)
      }
    }
  }
}

fn sort_by_place(edit all: List<Address>, places: Map<Address, Place>) {
  proved require every address in all { places.has(address) }
  claim is_permutation(all, old all)
  claim every j in 0..all.size {
    every i in 0..j { places[all[i]].anchor <= places[all[j]].anchor }
  }

  all.sort_by(address => places.get(address) else panic("every address has a place"))
}

fn places_of(english: Map<Address, Int>, french: Map<Address, Int>) -> Map<Address, Place> {
  claim every address: Address {
    result.has(address) == (english.has(address) or french.has(address))
  }

  claim every address, place in result {
    if french.has(address) and english.get(address) is some(position) { place.anchor == position }
  }

  var places = Map<Address, Place>()
  for positions in [english, french] {
    var place = Place { anchor: 0, labels: [] }
    for address, _ in positions {
      if french.has(address) and english.get(address) is some(position) {
        place = Place { anchor: position, labels: [] }
      } else {
        labels = sort_key(address, english)
        if labels > place.labels { place.labels = labels }
      }

      places[address] = place
    }
  }

  places
}

// A provision with no partner goes after the last one before it that has a partner, whose English
// position is the anchor. Those with the same anchor are sorted by their labels. A version's places
// never go back, and the sort is stable, so 5.9 and 5.10 stay in the order of its text.
type Place { anchor: Int, labels: List<LabelKey> }

Place is Ordered

// A label's level, Part, count, decimals and copy number.
type LabelKey = (Int, (Int, Text), Int, Text, Int)

// The level is negated because a section's own paragraphs come before any subsections of it.
// Definitions go in the English order, and then come those that only the French has.
fn sort_key(address: Address, english: Map<Address, Int>) -> List<LabelKey> {
  address.steps.map(step => {
    rank = if step.reading.level == :definition and address.up_to(:definition) is some(definition) {
      english.get(definition) else english.size
    } else {
      step.reading.ordinal
    }

    part: (Int, Text) = step.reading.part().map(it => (it.ordinal, it.insertion)) else (0, "")
    (-Int(step.reading.level), part, rank, step.reading.insertion, step.copy_number)
  })
}
