// A language's table of reference phrases. phrases/english.txt explains the format.
import ./labels { Level }
import ./tokens { Token }

pub const english: Str = embed "../phrases/english.txt"
pub const french: Str = embed "../phrases/french.txt"

pub table Language | title: Str {
  english          | "English"
  french           | "French"
}

pub fn Language.other(self) -> Language {
  if self == :english { :french } else { :english }
}

pub type Relation = this | that | previous | next

// The small words that hold a reference together.
pub type Link =
  | list
  | range
  | from
  | to
  | inclusive
  | qualifier
  | of
  | elsewhere
  | title
  | here
  | filler
  | joint
  | unit
  | annex
  | the
  | subject
  | item
  | part
  | partition
  | attached
  | means
  | alone
  | location
  | amends
  | fragment
  | conjunction
  | english
  | french

pub type Meaning = labeled(Level) | relative(Relation, Level) | link(Link)

pub data Phrase { keys: List<Text>, meaning: Meaning }

pub type Table { by_first_key: Map<Text, List<Phrase>> }

pub data Tables { english: Table, french: Table }

pub fn Tables.of(self, language: Language) -> read Table {
  if language == :english { @english } else { @french }
}

pub data BadLine { number: Int, reason: Text }

fn parse_meaning(text: Str) -> Meaning? {
  match text.words().list() {
    [word] => if Level.from_name(word) is some(level) {
      :labeled(level)
    } else {
      :link(try Link.from_name(word))
    }
    [relation, level] => :relative(try Relation.from_name(relation), try Level.from_name(level))
    else => none
  }
}

pub fn parse(text: Str) -> Table {
  var by_first_key = Map<Text, List<Phrase>>()
  for index, line in text.trim_prefix("\u{feff}").lines() {
    number = index + 1
    if line.is_blank() or line.trim().starts_with("#") { continue }

    (name, some(spellings)) = line.cut(':') else fail BadLine { number, reason: "expected a colon" }
    meaning = parse_meaning(name)
      else fail BadLine { number, reason: "\"{name.trim()}\" isn't a meaning" }

    for spelling in spellings.split('|') {
      keys = tokens.split(spelling).map(token => token.key)
      if keys.is_empty() { fail BadLine { number, reason: "a phrase is empty" } }
      by_first_key.get_or_insert(keys[0], []).push(Phrase { keys, meaning })
    }
  }

  Table { by_first_key }
}

// Returns a table with the phrases of both.
pub fn Table.merged_with(self, other: Table) -> Table {
  var by_first_key = copy @by_first_key
  for key, phrases in other.by_first_key { by_first_key.get_or_insert(key, []).extend(phrases) }

  Table { by_first_key }
}

// Returns the longest phrase that `words` starts with, of those whose meaning is wanted.
pub fn Table.longest(self, words: [Token], is_wanted: fn(Meaning) -> Bool) -> Phrase? {
  first = try words.first()
  candidates = try @by_first_key.get(first.key)
  candidates
    .filter(phrase => is_wanted(phrase.meaning) and starts_with(words, phrase.keys))
    .max_by(phrase => phrase.keys.size)
}

// Returns whether `words` have a phrase anywhere in them whose meaning is wanted.
pub fn Table.finds(self, words: [Token], is_wanted: fn(Meaning) -> Bool) -> Bool {
  any at in 0..words.size { @longest(words[at..], is_wanted) is not none }
}

// Returns the version that `words` name, unless they name both.
pub fn Table.only_version(self, words: [Token]) -> Language? {
  match (@finds(words, it => it == :link(:english)), @finds(words, it => it == :link(:french))) {
    (true, false) => :english
    (false, true) => :french
    else => none
  }
}

// Returns whether the whole of `text` is a phrase with that meaning.
pub fn Table.matches(self, text: Str, link: Link) -> Bool {
  words = tokens.split(text)
  @longest(words, meaning => meaning == :link(link))?.keys.size == words.size
}

fn starts_with(words: [Token], keys: [Text]) -> Bool {
  keys.size <= words.size and every at in 0..keys.size { words[at].key == keys[at] }
}
