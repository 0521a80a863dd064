// Finds and compares defined terms. They go by whole words, without case or quotation marks.
import unicode
import ./citations { Reader }
import ./labels
import ./phrases { Table }
import ./tokens { Token }

fn is_quote(c: Char) -> Bool { c is '"' | '“' | '”' | '«' | '»' | '‘' | '’' | '\'' }

pub fn starts_with_quote(text: Str) -> Bool { text.decode_char(0) is some((c, _)) and is_quote(c) }

pub fn unquoted(text: Str) -> Str { unicode.trim_where(text, c => is_quote(c) or c == ' ') }

fn has_letter(text: Str) -> Bool { text.chars.any(c => unicode.is_letter(c)) }

// Returns the term that `text` ends with, as "a balloon. (aéronef)" does.
pub fn closing(text: Str) -> Str? {
  start = try last_bracket(text)
  before = unquoted(text[..start])
  term = unquoted(text[start + 1..text.size - 1])

  // (b) is a label, but (CD) is more likely a term.
  is_acronym = term.size > 1 and term == term.upper_ascii()
  is_term = has_letter(term) and (is_acronym or labels.read(text[start..]) is none)
  if is_term and before.bytes.last() is some('.' | ';') { term } else { none }
}

// Returns where the round brackets that close `text` open.
fn last_bracket(text: Str) -> Int? {
  if not text.ends_with(")") { return none }

  var depth = 0
  for at in reverse 0..text.size {
    if text[at] == ')' { depth += 1 }
    if text[at] == '(' { depth -= 1 }
    if depth == 0 { return at }
  }

  none
}

// The mark in "d’exploitant" is part of a word.
fn is_apostrophe(words: [Token], at: Int) -> Bool {
  0 < at < words.size - 1
    and words[at].key == "'"
    and words[at - 1].end == words[at].start
    and words[at].end == words[at + 1].start
    and has_letter(words[at + 1].key)
}

pub fn is_quotation_mark(words: [Token], at: Int) -> Bool {
  starts_with_quote(words[at].written) and not is_apostrophe(words, at)
}

// Adds one of `words` to a key, and returns whether that ends a whole word.
fn extend_key(edit key: Text, words: [Token], at: Int) -> Bool {
  if is_quotation_mark(words, at) { return false }
  if is_apostrophe(words, at) {
    key.push('\'')
    return false
  }

  if not key.is_empty() and not is_apostrophe(words, at - 1) { key.push(' ') }
  key.add(unicode.name_key(words[at].written).replace("\u{2010}", "-").replace("\u{2011}", "-"))
  not is_apostrophe(words, at + 1)
}

// Two terms are the same if they have the same key.
pub fn key_of(term: Str) -> Text {
  words = tokens.split(term)
  var key = ""
  for at in 0..words.size { _ = extend_key(edit key, words, at) }
  key
}

// Returns the key of each term that `text` starts with, up to a size.
pub fn leading_keys(text: Str, max_size: Int) -> List<Text> {
  words = tokens.split(text)
  var keys = List<Text>(), key = ""
  for at in 0..words.size {
    is_whole = extend_key(edit key, words, at)
    if key.size > max_size { break }
    if is_whole { keys.push(key) }
  }

  keys
}

// Returns the keys of what a definition's own text suggests that its term is, the likeliest first.
// It ends at a closing quotation mark, at "means", at a capital as in French, or at punctuation.
pub fn likely_keys(text: Str, table: Table) -> List<Text> {
  words = tokens.split(text)
  var keys = List<Text>()
  for at in 1..words.size {
    before = text[..words[at].start]
    if starts_with_quote(text) {
      if is_quotation_mark(words, at) { return [key_of(before)] }
      continue
    }

    reader = Reader { words, table, at }
    if reader.is_at(:means) { return [key_of(before)] + keys }
    if words[at].key is "," | ":" | ";" | "." { return keys + [key_of(before)] }
    if words[at].is_capitalized { keys.push(key_of(before)) }
  }

  keys + [key_of(text)]
}
