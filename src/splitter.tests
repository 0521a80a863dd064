import ./samples

fn passages(text: Str) -> Text {
  samples.english(text).passages.map(it => "{it.label.readings[0].written()}={it.text}").join("|")
}

test "a label starts a passage, which runs to the next one" {
  expect passages("") == ""
  expect passages("1 One\n  goes on.\n\n2. Two:\n\t(a) first;\nb) second.")
    == "1=One goes on.|2=Two:|(a)=first;|(b)=second."
}

test "a line can start with several labels" {
  expect passages(each("5 (1) (a) 30 days", "5. (1)(a) 30 days", "5(1)a) 30 days"))
    == "5=|(1)=|(a)=30 days"
}

test "a byte-order mark, CR LF and no-break spaces make no difference" {
  expect passages("\u{feff}1\u{a0}Un\u{202f}:\r\na)\u{2003}x\r\n") == "1=Un :|(a)=x"
}

test "lines are numbered as an editor numbers them" {
  source = samples.english("1 A.\r2 B.\r\n3 C.\u{b}4 D.\n\u{c}5 E.\r\r6 F.")
  expect source.passages.map(it => it.line) == [1, 2, 3, 3, 4, 6]
}

test "a wrapped line that starts with a number isn't a section" {
  expect passages("1 Within\n30 days.") == "1=Within 30 days."
  expect passages("1 In Schedule\n2.") == "1=In Schedule 2."
  expect passages("1 Within\n2 days.") == "1=Within 2 days."
  expect passages("1 One.\n40\nTwo.") == "1=One. 40 Two."
  expect passages("1 On\n30 June\n2027. Then\n2,000 more.") == "1=On 30 June 2027. Then 2,000 more."
}

test "a section needn't be next in line, or come after a period" {
  expect passages("12 One.\nHeading\n40 Two\n42 Three") == "12=One.|40=Two|42=Three"
  expect passages("12.\nOne.") == "12=One."
  expect passages("1\nOne.\n2\nTwo.") == "1=One.|2=Two."
}

test "a label with punctuation after it is part of a sentence" {
  expect passages("1 Under\n(2), it applies.") == "1=Under (2), it applies."
  expect passages("1 Selon\n(2)a), oui.\n2e essai.") == "1=Selon (2)a), oui. 2e essai."
}

test "a heading goes with the provision below it" {
  source = samples.english(
    "An Act about bees.\nShort title\n1 One.\nPART 2\n\nHives\n2 (1) Two.\nSchedule"
  )
  expect source.preamble == "An Act about bees."
  expect source.passages.map(it => (it.line, it.heading.text, it.text))
    == [(3, "Short title", "One."), (7, "PART 2 Hives", ""), (7, "", "Two. Schedule")]
}

test "punctuation gives the next label its lead" {
  expect samples.english("1 A :\n(a) b; and\n(b) (i) c; d or e\n(ii) f").passages.map(it => it.lead)
    == [:silent, :opens_list, :ends_item, :opens_list, :silent]
}

test "a reference can wrap just before its label" {
  words = each(
    "Under section\n2. The end.",
    "Under subsection\n(2) it does.",
    "If so, subsection\n3(2) applies.",
    "Under paragraphs (a) and\n(b) it does.",
    "Under paragraphs\n(a) to\n(c) it does.",
    "Under paragraphs (a),\n(b) and (c) it does.",
    "Under paragraph (a), or\n(b) of section 2.",
    "First.\nUnder subsection\n(2) it does.",
  )
  expect passages("1 {words}") == "1={words.replace("\n", " ")}"
  expect samples.french("1 Selon l’alinéa\nb) et les articles 1 à\n2 Canada paie.").passages.size
    == 1
}

test "a provision can start just after a reference" {
  text = each(
    "(a) under paragraph 3(a), or\n(b) not.",
    "(i) under subparagraph 3(a)(i),\n(ii) not.",
    "1 In this section\n(a) a.",
    "1 Under that subsection\n(a) a.",
    "1 Under section 5\n(a) a.",
    "1 One.\nApplication of section\n2 Two.",
    "1 Under subsection\n\n(2) two.",
  )
  expect samples.english(text).passages.size == 2
}

test "every provision is found, however its label is set off from its words" {
  words = each("The bee.", "É.", "“Bee” means a bee.", "« abeille » Bee.", "[Repealed]")
  (gap, period) = (each("", " ", "\t"), each(".", ". ", ".—", ".–", ".-"))
  expect passages("1.{gap}One.\n2{period}(1){gap}{words}\n(2){gap}{words}\n(a){gap}x;\nb){gap}y.")
    == "1=One.|2=|(1)={words}|(2)={words}|(a)=x;|(b)=y."
}

test "a section and its heading are found, however the one above ends and it starts" {
  above = each("One.", "“One.”", "[Repealed]", "[Repealed, 2001, c. 4, s. 2]", "[Repealed,\n2001]")
  words = each("Two.", "[Two]", "“bee” means x.", "\"Bee\" means x.", "« abeille » X.")
  (heading, number) = (each("", "Heading\n"), each("2 ", "2\n", "40 "))
  source = samples.english("1 {above}\n{heading}{number}{words}")
  expect source.passages.map(it => "{it.heading.text}={it.text}").join("|")
    == "={above.replace("\n", " ")}|{heading.trim()}={words}"
  expect passages("1 A × B\n2 {words}") == "1=A × B|2={words}"
}

test "every item is found, whatever reference ends the line above it" {
  above = each("sous-alinéa (i)", "sous-alinéas 3a)(i) et (iv)", "alinéa b)", "article 3")
  start = each("de l’article 1", "du paragraphe (2)", "du Code", "de l’annexe", "à l’alinéa a)")
  label = each("(ii)", "c)")
  expect samples.french("(i) {above},\n{label} {start}.").passages.size == 2
}

test "a list can open straight after any provision that's named without a label" {
  nouns = ["section", "subsection", "paragraph", "subparagraph"]
  firsts = ["(1)", "(a)", "(i)", "(A)", "(I)"]
  (word, outer) = (each("this", "that", "the preceding", "the next"), each(0..4))
  for first in firsts[outer..] {
    expect samples.english("1 If {word} {nouns[outer]}\n{first} applies.").passages.size == 2
  }
}

test "a list with descriptions can wrap at any of its spaces" {
  words = "Under subsections (1) (fees), (2) (old hives), (3) (bees) and (4) (honey) it does."
  for at in 0..words.size {
    if words[at] == ' ' {
      expect passages("1 {words[..at]}\n{words[at..]}") == "1={words}"
    }
  }
}

test "the next provision isn't taken for an outer part of the reference above it" {
  (above, next, other) = each(
    ("1 (1) (a) Under paragraph 2(1)(a) and", "(2)", "(3)"),
    ("1 (a) (i) Under subparagraph 2(a)(i) or", "(b)", "(e)"),
    ("1 (a) (i) (A) Under clause 2(a)(i)(A) or", "(ii)", "(iv)"),
  )
  expect passages("{above}\n{next} x.").ends_with("|{next}=x.")
  expect passages("{above}\n{other} x.") == passages("{above} {other} x.")
  expect passages("{above}\n{next} or {other}.") == passages("{above} {next} or {other}.")
}
