// Pairs the definitions of the two versions by their terms. Partners get the same label, and the
// French ones are put in the English order, so that from here on they're like any other provision.
part copies

import ./addresses { Address }
import ./labels { Label, Reading, Term }
import ./layout { Layout, Passage, Start }
import ./phrases { Language }
import ./terms
import ./versions { Version }

// The keys of a definition's English term and of its French one.
type Keys = (Text, Text)

// A definition that starts with a term that one in the other version ends with. `start` is which of
// its starts does.
type Candidate { at: Int, start: Int, keys: Keys }

type Candidates = Map<Keys, List<Candidate>>

type Entry {
  position: Int,  // Of its passage. Those of its paragraphs follow, up to `end`.
  end: Int,
  bracketed: Text,
  bracketed_key: Text,
  found: Candidate? = none,  // How it fits one in the other version, even if that one's taken.
  partner: Int? = none,
}

// Takes each layout with the version that it gives before its definitions are paired.
pub fn pair(edit english: Layout, edit french: Layout, unpaired: (Version, Version)) {
  var english_lists = lists_in(unpaired.0), french_lists = lists_in(unpaired.1)
  var places = List.filled_by(french.passages.size, at => (Int(at), 0))
  for holder in Set.of(english_lists.keys() + french_lists.keys()) {
    var first = english_lists.swap_remove(holder) else []
    var second = french_lists.swap_remove(holder) else []
    if holds_copies(holder, unpaired.0, unpaired.1) {
      pair_copies(edit first, edit second, edit english, edit french)
      if quote_same_version(holder, unpaired.0, unpaired.1) {
        require_copies(edit first, edit english)
        require_copies(edit second, edit french)
      }
    } else {
      in_english = candidates(first, second, english, is_english: true)
      in_french = candidates(second, first, french, is_english: false)
      find_partners(edit first, edit second, in_english, in_french)
      settle_terms(first, edit english, is_english: true)
      settle_terms(second, edit french, is_english: false)
    }

    give_labels(first, second, edit english, edit french)

    // One with no partner stays after the one before it.
    var rank = -1
    for it in second {
      rank = it.partner else rank
      for at in it.position..it.end { places[at] = (second[0].position, rank) }
    }
  }

  order = List.filled_by(places.size, at => at).sorted_by(at => places[at])
  french.passages = order.map(at => french.passages[at])
}

// Returns the definitions of each provision that has any.
fn lists_in(version: Version) -> Map<Address, List<Entry>> {
  var lists = Map<Address, List<Entry>>()
  provisions = version.provisions[1..]
  for position, it in provisions {
    some(:term(term)) = it.address.steps.last()?.reading.name else continue
    var end = position + 1
    while provisions.get(end) is some(next) and it.address.holds(next.address) { end += 1 }

    definition = Entry {
      position,
      end,
      bracketed: term.text,
      bracketed_key: terms.key_of(term.text),
    }

    lists.get_or_insert(it.address.parent(), []).push(definition)
  }

  lists
}

// "operator licence means" starts with "operator" too, so the longest terms go first. No choice
// here may depend on the order of two different definitions.
fn find_partners(
  edit first: List<Entry>,
  edit second: List<Entry>,
  in_english: Candidates,
  in_french: Candidates,
) {
  shared = in_english.keys().filter(keys => in_french.has(keys))
  for keys in shared.sorted_by(it => (-it.0.size - it.1.size, it.0[..], it.1[..])) {
    left = keep_unpaired(in_english[keys], edit first)
    right = keep_unpaired(in_french[keys], edit second)
    for at in 0..min(left.size, right.size) {
      first[left[at].at].join(left[at], right[at].at)
      second[right[at].at].join(right[at], left[at].at)
    }
  }
}

fn Entry.join(edit self, found: Candidate, partner: Int) {
  @found = found
  @partner = partner
}

// Each definition remembers its first candidate, in case it turns out to be a repeat.
fn keep_unpaired(all: [Candidate], edit list: List<Entry>) -> List<Candidate> {
  for it in all {
    if list[it.at].found is none { list[it.at].found = it }
  }

  all.filter(it => list[it.at].partner is none)
}

fn candidates(own: [Entry], other: [Entry], source: Layout, is_english: Bool) -> Candidates {
  wanted = Set.of(other.map(it => it.bracketed_key))
  longest = other.map(it => it.bracketed_key.size).max() else return Map()
  var found = Map<Keys, List<Candidate>>()
  for at, it in own {
    passage = source.passages[it.position]
    for start in 0..passage.as_definition().starts.size {
      for key in terms.leading_keys(
        layout.text_from(passage.text, passage.as_definition().starts, start),
        longest,
      ) {
        if not wanted.has(key) { continue }

        keys: Keys = if is_english { (key, it.bracketed_key) } else { (it.bracketed_key, key) }
        edit rivals = found.get_or_insert(keys, [])
        if rivals.last()?.at != at { rivals.push(Candidate { at, start, keys }) }
      }
    }
  }

  // Rivals that plainly define the term are repeats, and keep their order. The rest go by their
  // words.
  for keys, edit rivals in found {
    rivals.sort_by(it => {
      passage = source.passages[own[it.at].position]
      is_plain = passage.as_definition().starts[it.start].likely_keys.has(own_key(keys, is_english))
      if is_plain {
        ""
      } else {
        "{passage.text[passage.as_definition().starts[it.start].offset..]}"
      }
    })
  }

  found
}

fn own_key(keys: Keys, is_english: Bool) -> Text {
  if is_english { keys.0 } else { keys.1 }
}

// Whose term a definition is named by.
type Naming = pair | english_only | french_only

// The labels of one provision's definitions so far, each with how often it's been given.
type Names { given: Map<(Text, Naming), (Term, Int)> = Map() }

fn Names.next(edit self, text: Str, naming: Naming) -> Reading {
  key = terms.key_of(text)
  homonym = Naming.all.count(other => @given.has((key, other)))
  edit entry = @given.get_or_insert((key, naming), (Term { text, homonym }, 0))
  entry.1 += 1
  entry.0.reading(entry.1)
}

fn rename(edit passage: Passage, name: Reading) {
  is_quoted = passage.is_quoted()
  passage.label = Label { readings: [Reading { ..name, is_quoted }] }
}

// Only partners share a label. One whose partner was taken is named as a repeat of the one that
// took it.
fn give_labels(first: [Entry], second: [Entry], edit english: Layout, edit french: Layout) {
  var names = Names {}
  for it in first {
    partner = second[it.partner else continue]
    name = names.next(partner.bracketed, :pair)
    rename(edit english.passages[it.position], name)
    rename(edit french.passages[partner.position], name)
  }

  names.give_to_unpaired(first, :english_only, edit english)
  names.give_to_unpaired(second, :french_only, edit french)
}

fn Names.give_to_unpaired(edit self, list: [Entry], naming: Naming, edit source: Layout) {
  for it in list.filter(it => it.partner is none) {
    is_repeat = it.found is some(found) and @given.has((found.keys.0, :pair))
    name = match it.found {
      some(found) if is_repeat => @next(@given[(found.keys.0, :pair)].0.text, :pair)
      else => @next(it.bracketed, naming)
    }

    rename(edit source.passages[it.position], name)
  }
}

// Records where each definition starts, its term in its own language, and whether that's a repeat.
fn settle_terms(list: [Entry], edit source: Layout, is_english: Bool) {
  var defined = Set<Text>()
  for it in list.sorted_by(it => it.partner is none) {
    source.move_start(it.position, it.found?.start else lone_start(source.passages[it.position]))
    edit passage = source.passages[it.position]
    passage.as_definition().term.keys = match it.found {
      some(found) => [own_key(found.keys, is_english)]
      none => passage.as_definition().starts[0].likely_keys
    }

    passage.as_definition().term.is_repeat = not defined.add(passage.as_definition().term.keys[0])
  }
}

// No partner can show where a marked definition starts, and words that it wrongly took from the
// opening wouldn't be compared. So it goes by the first blank line.
fn lone_start(passage: Passage) -> Int {
  if passage.as_definition().term.stands_alone {
    first_after_blank(passage.as_definition().starts)
  } else {
    0
  }
}

fn first_after_blank(starts: [Start]) -> Int { starts.find_where(it => it.follows_blank) else 0 }
