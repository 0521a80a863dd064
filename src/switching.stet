// Finds the lines where a file switches to the other language, to quote for that version.
import ./cleaning { Line }
import ./labels { Level }
import ./layout { Passage }
import ./phrases { Language }

// Returns whether each line is in a quotation for that language's version.
pub fn lines_quoted_in(language: Language, passages: [Passage], lines: [Line]) -> List<Bool> {
  var is_inside = List.filled(lines.size, false)
  for at, opener in passages {
    amendment = opener.amendment else continue
    if opener.is_quoted() or amendment.version != language { continue }

    later = passages[at + 1..]
    count = later.find_where(it => not it.is_quoted()) else later.size

    // The bill resumes at its next label, or at any words of its own above that.
    var end = later.get(count)?.line_index else lines.size
    end = start_of(later.get(count)?.heading.text else "", lines[..end])
    if count == 0 and Level.definition.is_above(opener.level()) {
      for closing in reverse opener.closings {
        if closing.follows != :list { break }
        end = start_of(closing.text, lines[..end])
      }
    }

    for index in amendment.colon_index + 1..end { is_inside[index] = true }
  }

  is_inside
}

// Takes the words that `lines` end with, and returns the index of the line where they start.
fn start_of(words: Str, lines: [Line]) -> Int {
  var rest = words, at = lines.size
  while not rest.is_empty()
      and lines.get(at - 1) is some(line)
      and rest.strip_suffix(line.text) is some(before) {
    rest = before.trim_end()
    at -= 1
  }

  at
}
