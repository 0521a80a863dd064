// Usually each file has a definition in its own language, and partners each start with the term
// that the other ends with. So only its partner shows where a definition starts, and what its term
// is.
part of definitions

fn pair_translations(
  edit first: List<Entry>,
  edit second: List<Entry>,
  edit english: Layout,
  edit french: Layout,
) {
  in_english = translation_candidates(first, second, english, :english)
  in_french = translation_candidates(second, first, french, :french)
  find_partners(edit first, edit second, in_english, in_french)

  // Of two with the same term, one with no partner is the repeat.
  settle(
    first.sorted_by(it => it.partner is none),
    edit english,
    (it, starts) => it.as_translation(starts, :english),
  )
  settle(
    second.sorted_by(it => it.partner is none),
    edit french,
    (it, starts) => it.as_translation(starts, :french),
  )
}

// The English term names the row, and the French is the other.
fn Keys.of_translation(own: Str, bracketed: Str, language: Language) -> Keys {
  match language {
    :english => Keys { name: own, other: bracketed }
    :french => Keys { name: bracketed, other: own }
  }
}

fn Keys.term_in(self, language: Language) -> Str {
  match language {
    :english => @name
    :french => @other
  }
}

// Returns those of `own` that start with a term that one of `other` ends with.
fn translation_candidates(
  own: [Entry],
  other: [Entry],
  source: Layout,
  language: Language,
) -> Candidates {
  wanted = Set.of(other.map(it => it.bracketed_key))
  longest = other.map(it => it.bracketed_key.size).max() else return Map()
  var found = Map<Keys, List<Candidate>>()
  for at, it in own {
    starts = it.starts_in(source)
    for start in 0..starts.size {
      words = layout.text_from(source.passages[it.position].text, starts, start)
      for key in terms.leading_keys(words, longest) {
        if not wanted.has(key) { continue }

        keys = Keys.of_translation(key, it.bracketed_key, language)
        edit rivals = found.get_or_insert(keys, [])
        if rivals.last()?.at != at { rivals.push(Candidate { at, start, keys }) }
      }
    }
  }

  // Rivals that plainly define the term are repeats, and keep their order. The rest go by their
  // words.
  for keys, edit rivals in found {
    rivals.sort_by(it => {
      entry = own[it.at]
      start = entry.starts_in(source)[it.start]
      is_plain = start.likely_keys.has(keys.term_in(language))
      if is_plain { "" } else { "{source.passages[entry.position].text[start.offset..]}" }
    })
  }

  found
}

fn Entry.as_translation(self, starts: [Start], language: Language) -> Finding {
  // No partner can show where a marked definition starts, and words that it wrongly took from the
  // opening wouldn't be compared. So it goes by the first blank line.
  start = @found?.start else if @is_marked { first_after_blank(starts) } else { 0 }
  term_keys: List<Text> = match @found {
    some(found) => [found.keys.term_in(language)]
    none => starts[start].likely_keys
  }

  Finding { start, signs: [:own_term(term_keys[0])], term_keys, stands_alone: @is_marked }
}
