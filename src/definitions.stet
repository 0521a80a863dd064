// Pairs the definitions of the two versions by their terms. Partners get the same label, and the
// French ones are put in the English order, so that from here on they're like any other provision.
part definitions/copies, definitions/translations

import ./addresses { Address }
import ./labels { Label, Reading, Term }
import ./layout { Layout, OwnTerm, Passage, Start }
import ./phrases { Language }
import ./terms
import ./versions { Version }

// One of a provision's definitions in one version.
type Entry {
  position: Int,  // Of its passage. Those of its paragraphs follow, up to `end`.
  end: Int,
  bracketed: Text,
  bracketed_key: Text,
  is_marked: Bool,
  is_quoted: Bool,
  found: Candidate? = none,  // How it fits one in the other version, even if that one's taken.
  partner: Int? = none,
}

// The keys of two terms that partners have in common. `name` is for the one that names their row.
type Keys { name: Text, other: Text }

// An entry that fits any in the other version with the same keys, if it begins at that `start`.
// Unless it `can_pair` by those keys, they only name it.
type Candidate { at: Int, start: Int, keys: Keys, can_pair: Bool = true }

type Candidates = Map<Keys, List<Candidate>>

// What one file's definitions are to the other's, in one provision.
type Matching =
  | translations     // Neither quotes for one version, or just one does, for its own.
  | copies           // They quote for different versions, or just one does, for the other's.
  | required_copies  // Both quote for the same one, so even a marked definition needs its copy.

// Takes each layout with the version that it gives before its definitions are paired.
pub fn pair(edit english: Layout, edit french: Layout, unpaired: (Version, Version)) {
  var english_lists = lists_in(unpaired.0), french_lists = lists_in(unpaired.1)
  var places = List.filled_by(french.passages.size, at => (Int(at), 0))
  for holder in Set.of(english_lists.keys() + french_lists.keys()) {
    var first = english_lists.swap_remove(holder) else []
    var second = french_lists.swap_remove(holder) else []
    match matching_in(holder, unpaired.0, unpaired.1) {
      :translations => pair_translations(edit first, edit second, edit english, edit french)
      matching => pair_copies(edit first, edit second, edit english, edit french, matching)
    }

    give_labels(first, second, edit english, edit french)

    // One with no partner stays after the one before it.
    var rank = -1
    for it in second {
      rank = it.partner else rank
      for at in it.position..it.end { places[at] = (second[0].position, rank) }
    }
  }

  order = List.filled_by(places.size, at => at).sorted_by(at => places[at])
  french.passages = order.map(at => french.passages[at])
}

// Takes the address of the provision that holds some definitions.
fn matching_in(holder: Address, english: Version, french: Version) -> Matching {
  match (version_quoted_at(holder, english), version_quoted_at(holder, french)) {
    (none, none) | (some(:english), none) | (none, some(:french)) => :translations
    (some(:english), some(:english)) | (some(:french), some(:french)) => :required_copies
    else => :copies
  }
}

fn version_quoted_at(holder: Address, version: Version) -> Language? {
  if version.positions.has(holder.opener()) { version.amended_version(holder) } else { none }
}

// Returns the definitions of each provision that has any.
fn lists_in(version: Version) -> Map<Address, List<Entry>> {
  var lists = Map<Address, List<Entry>>()
  provisions = version.provisions[1..]
  for position, it in provisions {
    some(:term(term)) = it.address.steps.last()?.reading.name else continue
    var end = position + 1
    while provisions.get(end) is some(next) and it.address.holds(next.address) { end += 1 }

    entry = Entry {
      position,
      end,
      bracketed: term.text,
      bracketed_key: terms.key_of(term.text),
      is_marked: it.stands_alone(),
      is_quoted: it.address.is_quoted(),
    }

    lists.get_or_insert(it.address.parent(), []).push(entry)
  }

  lists
}

// "operator licence means" starts with "operator" too, so the longest terms go first. No choice
// here may depend on the order of two different definitions.
fn find_partners(
  edit first: List<Entry>,
  edit second: List<Entry>,
  in_english: Candidates,
  in_french: Candidates,
) {
  shared = in_english.keys().filter(keys => in_french.has(keys))
  for keys in shared.sorted_by(it => (-it.name.size - it.other.size, it.name[..], it.other[..])) {
    left = keep_unpaired(in_english[keys], edit first)
    right = keep_unpaired(in_french[keys], edit second)
    for at in 0..min(left.size, right.size) {
      first[left[at].at].join(left[at], right[at].at)
      second[right[at].at].join(right[at], left[at].at)
    }
  }
}

fn Entry.join(edit self, found: Candidate, partner: Int) {
  @found = found
  if found.can_pair { @partner = partner }
}

// Each definition remembers its first candidate, in case it turns out to be a repeat.
fn keep_unpaired(all: [Candidate], edit list: List<Entry>) -> List<Candidate> {
  for it in all {
    if list[it.at].found is none { list[it.at].found = it }
  }

  all.filter(it => list[it.at].partner is none)
}

// Which of its starts a definition has, and what its term is. It's a repeat if an earlier one has
// any of its `signs`.
type Finding { start: Int, term_keys: List<Text>, signs: List<Sign>, stands_alone: Bool }

type Sign = own_term(Text) | both_terms(Keys)

// Records what's found about each definition in its passage.
fn settle(list: [Entry], edit source: Layout, find: fn(Entry, [Start]) -> Finding) {
  var seen = Set<Sign>()
  for it in list {
    Finding { start, term_keys, signs, stands_alone } = find(it, it.starts_in(source))
    source.move_start(it.position, start)
    source.passages[it.position].as_definition().term = OwnTerm {
      keys: term_keys,
      is_repeat: signs.any(sign => seen.has(sign)),
      stands_alone,
    }

    seen.extend(signs)
  }
}

fn Entry.starts_in(self, source: Layout) -> [Start] {
  source.passages[@position].as_definition().starts
}

fn first_after_blank(starts: [Start]) -> Int { starts.find_where(it => it.follows_blank) else 0 }

// Whose term a definition is named by.
type Naming = pair | english_only | french_only

// The labels of one provision's definitions so far, each with how often it's been given.
type Names { given: Map<(Text, Naming), (Term, Int)> = Map() }

fn Names.next(edit self, text: Str, naming: Naming) -> Reading {
  key = terms.key_of(text)
  homonym = Naming.all.count(other => @given.has((key, other)))
  edit entry = @given.get_or_insert((key, naming), (Term { text, homonym }, 0))
  entry.1 += 1
  entry.0.reading(entry.1)
}

fn rename(edit passage: Passage, name: Reading) {
  is_quoted = passage.is_quoted()
  passage.label = Label { readings: [Reading { ..name, is_quoted }] }
}

// Only partners share a label. One whose partner was taken is named as a repeat of the one that
// took it.
fn give_labels(first: [Entry], second: [Entry], edit english: Layout, edit french: Layout) {
  var names = Names {}
  for it in first {
    partner = second[it.partner else continue]
    name = names.next(partner.bracketed, :pair)
    rename(edit english.passages[it.position], name)
    rename(edit french.passages[partner.position], name)
  }

  names.give_to_unpaired(first, :english_only, edit english)
  names.give_to_unpaired(second, :french_only, edit french)
}

fn Names.give_to_unpaired(edit self, list: [Entry], naming: Naming, edit source: Layout) {
  for it in list.filter(it => it.partner is none) {
    is_repeat = it.found is some(found) and @given.has((found.keys.name, :pair))
    name = match it.found {
      some(found) if is_repeat => @next(@given[(found.keys.name, :pair)].0.text, :pair)
      else => @next(it.bracketed, naming)
    }

    rename(edit source.passages[it.position], name)
  }
}
