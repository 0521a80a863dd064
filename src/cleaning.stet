// Turns a file's text into lines that have nothing invisible in them.
import unicode

pub data Line {
  text: Text,   // With single spaces between its words.
  index: Int,   // Its position among the lines.
  number: Int,  // What an editor calls it. Several may have the same one.
  indent: Int,
}

// Word processors leave these in the text that they export. Editors don't number lines by them.
fn is_inner_break(c: Char) -> Bool { c is '\u{b}' | '\u{c}' | '\u{85}' | '\u{2028}' | '\u{2029}' }

pub fn lines_of(text: Str) -> List<Line> {
  var lines = List<Line>(), line_number = 0
  for up_to_feed in text.lines() {
    for line in up_to_feed.trim_end().split('\r') {
      line_number += 1

      // A page break at either end of a line doesn't make a blank line.
      for piece in unicode.split_where(unicode.trim_where(line, is_inner_break), is_inner_break) {
        lines.push(Line(visible(piece), lines.size, line_number))
      }
    }
  }

  lines
}

// Leaves out soft hyphens, zero-width spaces and the like.
fn visible(line: Str) -> Text {
  if line.is_ascii() { return line }

  unicode.split_where(line, unicode.is_default_ignorable).join("")
}

fn Line.new(raw: Str, index: Int, number: Int) -> Line {
  indent = unicode.split_prefix_where(raw, c => c.is_space()).0.char_count()
  Line { text: unicode.words(raw).join(" "), index, number, indent }
}
