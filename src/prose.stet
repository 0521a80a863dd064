// What capitals and punctuation show about a line, and how wrapped lines are joined.
import unicode
import ./nesting { Lead }

pub fn starts_sentence(text: Str) -> Bool {
  (first, _) = text.trim_prefix("[").decode_char(0) else return false
  unicode.is_upper(first) or first is '"' | '“' | '«'
}

pub fn ends_sentence(line: Str) -> Bool {
  unicode.trim_where(line, c => c is ')' | ']' | '"' | '”' | '»' | ' ').ends_with(".")
}

pub fn is_punctuated(line: Str) -> Bool {
  ends_sentence(line) or line.bytes.last() is some(',' | ';' | ':')
}

pub fn lead_of(text: Str) -> Lead {
  if text.ends_with(":") { return :opens_list }

  // One word may come after the semicolon, as in "; and".
  (_, some(after)) = text.cut_last(';') else return :silent
  if after.words().count() <= 1 { :ends_item } else { :silent }
}

// A line may wrap in the middle of "sous-alinéa".
fn ends_mid_word(text: Str) -> Bool {
  start = text.strip_suffix("-") else text.strip_suffix("\u{2010}") else return false
  not unicode.split_suffix_where(start, unicode.is_letter).1.is_empty()
}

pub fn add_words(edit text: Text, words: Str) {
  if not text.is_empty() and not words.is_empty() and not ends_mid_word(text) { text.push(' ') }
  text.add(words)
}
