// In a quotation for one version, the two files have copies of the same definitions. So partners
// end with the same bracketed term, and neither shows where the other's own term ends. Each one's
// start and term have to be settled before it's paired.
part of definitions

fn pair_copies(
  edit first: List<Entry>,
  edit second: List<Entry>,
  edit english: Layout,
  edit french: Layout,
  matching: Matching,
) {
  known = plain_keys(first, english).union(plain_keys(second, french))
  settle(first, edit english, (it, starts) => it.as_copy(starts, known, matching))
  settle(second, edit french, (it, starts) => it.as_copy(starts, known, matching))
  in_english = copy_candidates(first, english, matching)
  in_french = copy_candidates(second, french, matching)
  find_partners(edit first, edit second, in_english, in_french)
}

// The bracketed term names the row, and the definition's own is the other.
fn Entry.keys_at(self, start: Start) -> Keys {
  Keys { name: @bracketed_key, other: start.likely_keys[0] }
}

// Returns the keys of the definitions that can only start in one place.
fn plain_keys(list: [Entry], source: Layout) -> Set<Keys> {
  Set.of(list.filter_map(it => {
    [only] = it.starts_in(source) else return none
    it.keys_at(only)
  }))
}

fn Entry.has_void_mark(self, matching: Matching) -> Bool {
  @is_marked and @is_quoted and matching == :required_copies
}

fn Entry.as_copy(self, starts: [Start], known: Set<Keys>, matching: Matching) -> Finding {
  start = starts.find_where(it => known.has(@keys_at(it))) else first_after_blank(starts)
  term_keys = starts[start].likely_keys
  var signs: List<Sign> = [:both_terms(@keys_at(starts[start]))]

  // With more guesses, as in "agent de la Couronne Personne qui", the first may be cut short.
  if term_keys.size <= 2 { signs.push(:own_term(term_keys[0])) }

  Finding { start, term_keys, signs, stands_alone: @is_marked and not @has_void_mark(matching) }
}

// Each fits a copy that has both of its terms, or else any that has its bracketed one. But a mark
// isn't a term, so it isn't enough for a definition that needs its own copy.
fn copy_candidates(list: [Entry], source: Layout, matching: Matching) -> Candidates {
  var found = Map<Keys, List<Candidate>>()
  for at, it in list {
    both = it.keys_at(it.starts_in(source)[0])
    for keys in [both, Keys { name: it.bracketed_key, other: "" }] {
      can_pair = keys == both or not it.has_void_mark(matching)
      edit rivals = found.get_or_insert(keys, [])
      if rivals.last()?.at != at { rivals.push(Candidate { at, start: 0, keys, can_pair }) }
    }
  }

  // Repeats keep their order, and other rivals go by their words.
  for keys, edit rivals in found {
    if keys.other.is_empty() {
      rivals.sort_by(it => source.passages[list[it.at].position].text[..])
    }
  }

  found
}
