// Finds the labels that start a line.
import unicode
import ./labels { Label }

// The labels that start a line, as in "5. (1) The Minister", and the words after them.
pub data Opening { labels: List<Label>, has_period: Bool, rest: Str }

pub fn read_opening(line: Str) -> Opening? {
  var found_labels = List<Label>(), has_period = false, rest = line
  var opening: Opening? = none
  while labels.read(rest) is some(found) {
    is_section = found.label.readings[0].level == :section
    if is_section and not found_labels.is_empty() { break }

    found_labels.push(found.label)
    rest = rest[found.size..]
    if is_section and rest.starts_with(".") {
      has_period = true
      rest = unicode.split_prefix_where(rest[1..], c => c is '-' | '–' | '—').1
    }

    // A label has to stand apart from what follows it, unlike those in "(2), the Minister" and
    // "1er". Before words, its own bracket or period is enough.
    is_closed = has_period or not is_section
    if rest.is_empty() or rest.starts_with(" ") or (is_closed and starts_with_words(rest)) {
      rest = rest.trim_start()
      opening = Opening { labels: found_labels, has_period, rest }
    }
  }

  opening
}

fn starts_with_words(text: Str) -> Bool {
  (first, _) = text.decode_char(0) else return false
  (unicode.is_letter(first) or first is '[' | '“' | '«') and labels.read(text) is none
}

pub fn Opening.section_number(self) -> Int? {
  first = @labels[0].readings[0]
  if first.level == :section { first.ordinal } else { none }
}
