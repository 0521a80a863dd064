// Opens the provisions of a line that stands for several, such as "2 to 4 [Repealed]".
part of splitter

// Returns whether the first line starts with a label, and has brackets on it or just below it.
fn may_be_group(lines: [Line]) -> Bool {
  (lines[0].text.has('[') or (lines.get(1) is some(next) and next.text.starts_with("[")))
    and labels.read(lines[0].text) is not none
}

// Returns a group's words, which may wrap from `start` onto the lines below.
fn group_words(start: Str, below: [Line]) -> Text? {
  var words: Text = start, depth = start.count("[") - start.count("]")
  for at, line in below {
    is_closed = depth <= 0 and not words.is_empty()
    if is_closed or line.text.is_empty() or may_be_group(below[at..]) { break }

    add_words(edit words, line.text)
    depth += line.text.count("[") - line.text.count("]")
  }

  if groups.is_bracketed(words) { words } else { none }
}

// Returns false if the first line isn't a group. For now, a range gets passages only for its ends.
fn Splitter.open_group(edit self, lines: [Line]) -> Bool {
  if not may_be_group(lines) { return false }

  line = lines[0]
  (written, _) = line.text.cut('[')
  rest = line.text[written.size..]
  Group { outer, members, has_period } = groups.read(written, @tables.line) else return false
  words = group_words(rest, lines[1..]) else return false

  // Whether this is a wrapped line is judged as if it had only its first member.
  alone = Opening { labels: outer + [members[0].first], has_period, rest }
  start = alone.labels.map(it => it.readings[0].written()).join("")
  if not @is_provision("{start} {rest}", alone) { return false }

  for at, member in members {
    own: List<Label> = if at == 0 { alone.labels } else { [member.first] }
    @open(Opening { labels: own, has_period, rest: words }, line)
    if member.last is some(last) {
      @open(Opening { labels: [last], has_period, rest: words }, line)
      @layout.passages[@layout.passages.size - 1].lead = :ends_range
    }
  }

  // The last passage gets any wrapped words in the usual way, as their lines are added.
  @layout.passages[@layout.passages.size - 1].text = rest
  true
}
