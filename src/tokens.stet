// Splits running text into words, labels and marks.
import text_search
import unicode
import ./labels { Label }

pub data Token {
  key: Text,  // What a phrase is matched against, in lower case and without accents.
  written: Str,
  label: Label?,
  is_capitalized: Bool,
  start: Int,
  end: Int,
}

pub fn Token.is_number(self) -> Bool {
  @label is some(label) and label.readings[0].level == :section
}

fn is_word_char(c: Char) -> Bool {
  unicode.is_letter(c) or c.is_digit() or c is '\u{300}'..='\u{36f}'
}

// Returns the size of the word that `text` starts with. A hyphen doesn't end "sous-alinéa".
fn word_size(text: Str) -> Int {
  var end = 0
  while text.decode_char(end) is some((c, size)) {
    is_joined = c is '-' | '\u{2010}' | '\u{2011}'
      and end > 0
      and text.decode_char(end + size) is some((next, _))
      and unicode.is_letter(next)
    if not is_word_char(c) and not is_joined { break }
    end += size
  }

  end
}

// A number that runs into a word, as in "1er", isn't a label, but "5a)" is two of them.
fn read_label(text: Str) -> labels.Found? {
  found = try labels.read(text)
  rest = text[found.size..]
  is_whole = text[..found.size].ends_with(")") or word_size(rest) == 0
  if is_whole or labels.read(rest) is not none { found } else { none }
}

fn key_of(text: Str) -> Text {
  if text.is_ascii() { return text.lower_ascii() }

  text_search.fold(text).replace("’", "'").replace("\u{2010}", "-").replace("\u{2011}", "-")
}

pub fn split(text: Str) -> List<Token> {
  var tokens = List<Token>(), start = 0
  while text.decode_char(start) is some((first, first_size)) {
    if first.is_space() {
      start += first_size
      continue
    }

    found = read_label(text[start..])
    end = start + (found?.size else max(word_size(text[start..]), first_size))
    tokens.push(Token {
      key: key_of(text[start..end]),
      written: text[start..end],
      label: found?.label,
      is_capitalized: unicode.is_upper(first),
      start,
      end,
    })

    start = end
  }

  tokens
}

fn shown(text: Str) -> Text {
  split(text).map(it => if it.label is none { it.key } else { "<{it.key}>" }).join(" ")
}

expect shown("À l’alinéa 5.1(2)a.1), sous\u{2011}aline\u{301}a\u{a0}(i).")
  == "a l ' alinea <5.1> <(2)> <a.1)> , sous-alinea <(i)> ."

expect shown("(see 5a) and 3-5) 1er") == "( see <5> <a)> and <3> - <5> ) 1er"
