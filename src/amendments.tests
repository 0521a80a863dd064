// Writes bills from the usual amending formulas, and checks that they're read as they were built.
import ./drafts
import ./references
import ./samples
import ./versions { Version }

type Width = Int where 16 <= it <= 120

// What's amended, and whether it can be given words that have no label or punctuation.
table Subject | english: Str                 | french: Str                   | takes_bare_words: Bool {
  section     | "Section 9 of the Act"       | "L’article 9 de la même loi"  | false
  act         | "The Scheduled Flights Act"  | "La Loi sur les vols annexés" | false
  heading     | "The heading of the Act"     | "L’intertitre de la même loi" | true
  title       | "The title of the Act"       | "Le titre de la même loi"     | true
  portion     | "The portion of section 9"   | "Le passage de l’article 9"   | true
  unnumbered  | "The schedule to the Act"    | "L’annexe de la même loi"     | true
  numbered    | "Schedule 3 to the Act"      | "L’annexe 3 de la même loi"   | true
  lettered    | "Schedule A to the Act"      | "L’annexe A de la même loi"   | true
  several     | "Each of Schedules I and II" | "Chacune des annexes I et II" | true
  part        | "Part 2 of Schedule IV"      | "La partie 2 de l’annexe IV"  | true
  item        | "Item 4 of Schedule 1"       | "L’article 4 de l’annexe 1"   | true
}

table Operation | english: Str                          | french: Str {
  adding        | "is amended by adding the following:" | "est modifié par adjonction de ce qui suit :"
  replacing     | "is replaced by the following:"       | "est remplacé par ce qui suit :"
}

// A quoted provision has the label that the bill would use next, so only the formula settles it.
type Quoted = words | provision

data Amendment { subject: Subject, operation: Operation, quoted: Quoted }

// Where the amendments stand, and their labels.
table Place   | above: Str  | holder: Str | labels: Str {
  sections    | ""          | ""          | "1 2 3 4"
  subsections | "1 "        | "1"         | "(1) (2) (3) (4)"
  paragraphs  | "1 Here:\n" | "1"         | "(a) (b) (c) (d)"
}

test "only what an amendment quotes is read as quoted, whatever it amends" (
  amendments: [Amendment; 3],
  place: Place,
  width: Width,
) {
  set_time_limit(120s)
  labels = place.labels.words().list()
  gap = if width % 2 == 0 { "\n" } else { "" }
  var english: Text = place.above, french: Text = place.above
  var expected: List<Text> = if place.holder.is_empty() { [] } else { [place.holder] }
  for at, it in amendments {
    (own, next) = (labels[at], labels[at + 1])
    quoted = match (it.quoted, it.subject.takes_bare_words) {
      (:words, true) => "Nav Canada"
      (:words, false) => "Nav Canada."
      (:provision, true) => "{next} Toronto."
      (:provision, false) => "Ontario\n{next} Toronto."
    }

    english.add(drafts.wrapped(own, "{it.subject.english} {it.operation.english}", 0, width))
    french.add(drafts.wrapped(own, "{it.subject.french} {it.operation.french}", 0, width))
    english.add("{gap}{quoted}\n{gap}")
    french.add("{gap}{quoted}\n{gap}")
    expected.push("{place.holder}{own}")
    if it.quoted == :provision { expected.push("{place.holder}{own} quoted {next}") }
  }

  english.add("{labels[3]} End.")
  french.add("{labels[3]} Fin.")
  expected.push("{place.holder}{labels[3]}")
  expect samples.addresses(english, french) == expected.join("|")
  expect samples.problems(english, french) == []
}

// Where words may be quoted. A * stands for the formula, and `next` is what a heading below is for.
table Site       | above: Str                   | opener: Str       | below: Str     | next: Str? {
  section        | "1 *"                        | "1"               | "2 End."       | "2"
  subsection     | "1 (1) *"                    | "1(1)"            | "(2) End."     | "1(2)"
  paragraph      | "1 Here:\n    (a) *"         | "1(a)"            | "    (b) End." | none
  last_paragraph | "1 Here:\n    (a) *"         | "1(a)"            | "2 End."       | "2"
  closing_words  | "1 Here:\n    (a) a,\n\n  *" | "1(a)"            | "2 End."       | "2"
  quotation      | "1 *\n9 *"                   | "1 quoted 9"      | "2 End."       | "2"
  item           | "1 A.\nSCHEDULE\n1 *"        | "Schedule item 1" | "2 End."       | "Schedule item 2"
  above_group    | "1 *"                        | "1"               | "2 to 4 [X]"   | "2"
  above_schedule | "1 Here:\n    (a) *"         | "1(a)"            | "SCHEDULE"     | none
  end            | "1 Here:\n    (a) *"         | "1(a)"            | ""             | none
}

table Ending | text: Str {
  bare       | ""
  period     | "."
  comma      | ","
  semicolon  | ";"
}

type Indent = Int where 0 <= it <= 6
data QuotedLine { indent: Indent, ending: Ending }
type QuotedLines = List<QuotedLine> where 1 <= it.size <= 3

test "quoted words are the opening provision's up to a blank line, and never reach the bill" (
  site: Site,
  lines: QuotedLines,
  blank_lines: (Bool, Bool),
  has_heading: Bool,
) {
  set_time_limit(120s)
  var bill = "{site.above}\n"
  if blank_lines.0 { bill.add("\n") }
  for at, line in lines {
    bill.add("{" ".repeat(line.indent)}Exceptions under section {at + 1}{line.ending.text}\n")
  }

  reached = List.filled_by(lines.size, at => "external {at + 1}").join(", ")
  var expected: List<Text> = ["{site.opener}: {reached}"]
  if has_heading and site.next is some(next) {
    bill.add("\nScope under section 1\n")
    expected.push("{next}: 1")
  }

  if blank_lines.1 { bill.add("\n") }
  bill.add(site.below)
  (english, french) = samples.files(bill, :heading)
  expect samples.shared(english, french) == expected
  expect samples.problems(english, french) == []
}

test "nothing between the colon and a quoted label reaches the bill" (
  site: Site,
  lines: [(QuotedLine, Bool); 3],
) {
  set_time_limit(120s)
  var bill = "{site.above}\n"
  for (line, has_blank) in lines {
    bill.add("{" ".repeat(line.indent)}Exceptions under section 1{line.ending.text}\n")
    if has_blank { bill.add("\n") }
  }

  (english, french) = samples.files("{bill}\n(20) Fees.", :heading)
  reached = samples.rows(english, french).flat_map(it => it.shared_targets).map(it => it.written())
  expect Set.of(reached).keys() == ["external 1"]
}

// What an amendment says before "paragraph (a)", and whether that only moves a list's conjunction.
table Edit     | words: Str                                      | moves_conjunction: Bool {
  strike_and   | "striking out <and> at the end of"              | true
  add_and      | "adding <and> at the end of"                    | true
  strike_or    | "striking out the word <or> at the end of"      | true
  add_or       | "adding <or> at the end of"                     | true
  other_word   | "striking out <fee> at the end of"              | false
  longer       | "striking out <fees and> at the end of"         | false
  unquoted     | "adding a comma at the start and at the end of" | false
  other_place  | "striking out <or> in"                          | false
  not_straight | "striking out <and> at the end of the first line of" | false
}

type Letter = a | b | e | f
type Marks = Int where 0 <= it <= 3

const marks = [("“", "”"), ("\"", "\""), ("‘", "’"), ("'", "'")]

// How the provision ends. Only the first two open a quotation.
table Finish  | words: Str {
  after_label | "and by adding the following after paragraph (g):"
  after_that  | "and by adding the following after that paragraph:"
  repeal      | "and by repealing paragraph (g)."
}

test "a mention counts unless it's only where a quoting amendment moves a conjunction" (
  edits: [(Edit, Marks, Letter); 3],
  finish: Finish,
  is_quoted: Bool,
  width: Width,
) {
  set_time_limit(120s)
  opens_quotation = finish != :repeal and not is_quoted
  var words = "Section 4 of the Act is amended", expected: List<Text> = ["Section 4 of the Act"]
  for (change, style, letter) in edits {
    mention = "paragraph ({letter.name})"
    (open, close) = marks[style]
    words.add(" by {change.words.replace("<", open).replace(">", close)} {mention},")
    if not (opens_quotation and change.moves_conjunction) { expected.push(mention) }
  }

  expected.push(if finish == :after_that { "that paragraph" } else { "paragraph (g)" })
  above = if is_quoted { "1 It is replaced by the following:" } else { "1 A." }
  source = samples.english("{above}\n{drafts.wrapped("2", "{words} {finish.words}", 0, width)}")
  found = references.resolve_all(Version.new(source), samples.tables, :english)[2]
  expect found.map(it => it.wording) == expected
  if opens_quotation and finish == :after_that {
    expect found[found.size - 1].targets.map(it => it.written()) == ["external ({edits[2].2.name})"]
  }
}
