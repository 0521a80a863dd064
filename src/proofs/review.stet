// Each row is checked by itself, or against the row above. This shows what that adds up to.
part of review

spec fn is_paired(pair: Pair, english: Side, french: Side) -> Bool {
  pair.english == english.version.positions.get(pair.address)
    and pair.french == french.version.positions.get(pair.address)
    and (pair.english is not none or pair.french is not none)
}

spec fn is_clean(pair: Pair, english: Side, french: Side) -> Bool {
  match (pair.english, pair.french) {
    (some(first), some(second)) => passes(english, first, french.version)
      and passes(french, second, english.version)
      and reach_alike(english.cited_at(first), french.cited_at(second))
    (some(at), none) =>
      passes(english, at, french.version) and english.version.needs_no_partner(pair.address)
    (none, some(at)) =>
      passes(french, at, english.version) and french.version.needs_no_partner(pair.address)
    (none, none) => false
  }
}

// The first `count` pairs are clean, and the complete ones are in the French order.
spec fn are_clean(pairs: [Pair], count: Int, english: Side, french: Side) -> Bool {
  count <= pairs.size and every j in 0..count {
    is_clean(pairs[j], english, french) and every i in 0..j {
      not (pairs[i].is_complete() and is_moved(pairs[j], pairs[i]))
    }
  }
}

proof fn clean_pairs_make_a_sound_bill(pairs: [Pair], english: Side, french: Side) {
  require are_clean(pairs, pairs.size, english, french), pairing.is_in_english_order(pairs)
  require every pair in pairs { is_paired(pair, english, french) }
  require every address: Address {
    if english.version.positions.has(address) or french.version.positions.has(address) {
      any pair in pairs { pair.address == address }
    }
  }

  claim is_sound_bill(english, french)
}

// `other` has all of the version's provisions, in the same order.
spec fn is_contained(version: Version, other: Version) -> Bool {
  every j, later in version.provisions {
    other.positions.get(later.address) is some(at) and every i in 0..j {
      (other.positions.get(version.provisions[i].address) else 0) < at
    }
  }
}

proof fn same_order_same_outline(first: Version, second: Version) {
  require is_contained(first, second), is_contained(second, first)
  claim first.provisions.size == second.provisions.size
  claim every at, provision in first.provisions {
    second.provisions[at].address == provision.address
  }

  prove every at, it in second.provisions { first.positions[it.address] >= at }

  if first.provisions.size > 0 { comes_no_sooner(first, second, first.provisions.size - 1) }
}

proof fn comes_no_sooner(version: Version, other: Version, at: Int) {
  require is_contained(version, other), 0 <= at < version.provisions.size
  decreases at
  claim other.positions.get(version.provisions[at].address) is some(there) and there >= at

  if at > 0 { comes_no_sooner(version, other, at - 1) }
}
