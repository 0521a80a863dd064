// In a quotation for one version, the two files have copies of the same definitions. So partners
// end with the same bracketed term, and neither shows where the other's own term ends.
part of definitions

// Takes the address of the provision that holds some definitions.
fn holds_copies(holder: Address, english: Version, french: Version) -> Bool {
  match (version_quoted_at(holder, english), version_quoted_at(holder, french)) {
    (none, none) | (some(:english), none) | (none, some(:french)) => false
    else => true
  }
}

fn quote_same_version(holder: Address, english: Version, french: Version) -> Bool {
  version_quoted_at(holder, english) is some(version)
    and version_quoted_at(holder, french) == version
}

// Both files have to quote all of such a quotation. A mark isn't a term, so two marked definitions
// are only copies if they start alike.
fn require_copies(edit list: List<Entry>, edit source: Layout) {
  for edit it in list {
    edit passage = source.passages[it.position]
    if not passage.as_definition().term.stands_alone or not passage.is_quoted() { continue }

    passage.as_definition().term.stands_alone = false
    if it.found?.keys != it.keys_at(passage.as_definition().starts[0]) { it.partner = none }
  }
}

fn version_quoted_at(holder: Address, version: Version) -> Language? {
  if version.positions.has(holder.opener()) { version.amended_version(holder) } else { none }
}

fn pair_copies(
  edit first: List<Entry>,
  edit second: List<Entry>,
  edit english: Layout,
  edit french: Layout,
) {
  known = plain_keys(first, english).union(plain_keys(second, french))
  settle_copies(first, edit english, known)
  settle_copies(second, edit french, known)
  (in_english, in_french) = (copy_candidates(first, english), copy_candidates(second, french))
  find_partners(edit first, edit second, in_english, in_french)
}

// The bracketed term comes first, since it names the pair.
fn Entry.keys_at(self, start: Start) -> Keys { (@bracketed_key, start.likely_keys[0]) }

// Returns the keys of the definitions that can only start in one place.
fn plain_keys(list: [Entry], source: Layout) -> Set<Keys> {
  Set.of(list.filter_map(it => {
    [only] = source.passages[it.position].as_definition().starts else return none
    it.keys_at(only)
  }))
}

// Records where each definition starts, what its term may be, and whether that's a repeat.
fn settle_copies(list: [Entry], edit source: Layout, known: Set<Keys>) {
  var defined = Set<Keys>(), plainly_defined = Set<Text>()
  for it in list {
    starts = source.passages[it.position].as_definition().starts
    at = starts.find_where(start => known.has(it.keys_at(start))) else first_after_blank(starts)
    source.move_start(it.position, at)

    edit passage = source.passages[it.position]
    passage.as_definition().term.keys = passage.as_definition().starts[0].likely_keys

    // With more guesses, as in "agent de la Couronne Personne qui", the first may be cut short.
    is_plain = passage.as_definition().term.keys.size <= 2
    is_same_term = is_plain and not plainly_defined.add(passage.as_definition().term.keys[0])
    passage.as_definition().term.is_repeat =
      not defined.add(it.keys_at(passage.as_definition().starts[0])) or is_same_term
  }
}

// Each fits a copy that has both of its terms, or else any that has its bracketed one. Repeats keep
// their order, and other rivals go by their words.
fn copy_candidates(list: [Entry], source: Layout) -> Candidates {
  var found = Map<Keys, List<Candidate>>()
  for at, it in list {
    for keys in [
      it.keys_at(source.passages[it.position].as_definition().starts[0]),
      (it.bracketed_key, ""),
    ] {
      edit rivals = found.get_or_insert(keys, [])
      if rivals.last()?.at != at { rivals.push(Candidate { at, start: 0, keys }) }
    }
  }

  for keys, edit rivals in found {
    if keys.1.is_empty() {
      rivals.sort_by(it => source.passages[list[it.at].position].text[..])
    }
  }

  found
}
