import sim
import ./bills
import ./samples

const bill = """
  1 One.
  2 (1) Two:
  (a) a;
  (b) b:
  (i) HERE,
  (ii) ii;
  (b.1) inserted;
  (c) c.
  (1.1) Inserted:
  (a) a.
  (2) Two:
  (a) a;
  (b) b.
  2.1 Inserted.
  3 Three.
  """

fn references_in(text: Str) -> List<Reference> {
  version = Version.new(samples.english(bill.replace("HERE", text)))
  resolve_all(version, samples.tables, :english).flat_map(references => references)
}

// What each mention reaches from 2(1)(b)(i).
fn reached(text: Str) -> Text {
  references = references_in(text)
  expect references.all(reference => reference.flaws.is_empty())
  references.map(it => it.targets.map(target => target.written()).join(" ")).join("; ")
}

fn flaws(text: Str) -> List<Text> {
  references_in(text).flat_map(it => it.flaws).map(flaw => match flaw {
    :no_such_provision(address) => "no {address.written()}"
    :backward_range(first, last) => "backward {first.written()} {last.written()}"
    :nothing_to_name => "nothing"
  })
}

test "a short mention is read from where it stands" {
  expect reached("subparagraph (ii)") == "2(1)(b)(ii)"
  expect reached("paragraph (a)") == "2(1)(a)"
  expect reached("subsection (2) or section 3") == "2(2); 3"
}

test "a list carries its outer labels along" {
  expect reached("paragraphs (c), (2)(a) and (b)") == "2(1)(c) 2(2)(a) 2(2)(b)"
  expect reached("paragraph (2)(a) and paragraph (b)") == "2(2)(a); 2(1)(b)"
}

test "a range takes in what was inserted" {
  expect reached("paragraphs (a) to (c)") == "2(1)(a) 2(1)(b) 2(1)(b.1) 2(1)(c)"
  expect reached("sections 1 to 3") == "1 2 2.1 3"
  expect reached("sections 1 to 2") == "1 2"
  expect reached("sections 3 to 3") == "3"
}

test "a range can cross from one parent to another" {
  expect reached("paragraphs (1)(b.1) to (2)(a)") == "2(1)(b.1) 2(1)(c) 2(1.1) 2(2)(a)"
  expect reached("sections 1 to 2(1.1)") == "1 2(1) 2(1.1)"
}

test "a container says where to look" {
  expect reached("paragraph (b) of subsection (2) of this section") == "2(2)(b)"
  expect reached("paragraph (a) of subsections (1) to (2)") == "2(1)(a) 2(1.1)(a) 2(2)(a)"
}

test "a provision can be named by where it is" {
  expect reached("this section and this paragraph") == "2; 2(1)(b)"
  expect reached("the preceding paragraph, the next subsection, the next section")
    == "2(1)(a); 2(1.1); 2.1"
  expect reached("subsection (2), despite paragraph (b) of that subsection") == "2(2); 2(2)(b)"
  expect reached("that section of road") == ""
}

test "another Act's provisions aren't looked up" {
  expect reached("sections 7 to 9 and 11 of the Code") == "external 7 to 9 external 11"
  expect reached("section 7 of the Code, despite subsection (3) of that section")
    == "external 7; external 7(3)"
  expect reached("section 3 or paragraph (z) of the definition") == "3; external (z)"
}

test "a range of containers in another Act stays a range" {
  expect reached("paragraph (a) of sections 7 and 9 of the Code") == "external 7(a) external 9(a)"
  expect reached("paragraphs (a) and (c) to (e) of sections 7 to 9 of the Code")
    == "external 7(a) to 9(a) external 7(c) to 9(e)"
}

test "a mention that can't be followed has a flaw" {
  expect flaws("paragraph (d) or sections 1 to 9") == ["no 2(1)(d)", "no 9"]
  expect flaws("sections 3 to 1") == ["backward 3 1"]
  expect flaws(each("the preceding subsection", "this clause", "paragraph (a) of that section"))
    == ["nothing"]
}

// README.md warns of this.
test "a subsection's number with no brackets is a section of the bill" {
  french = "1 A.\n2 Voir le paragraphe 2 de l’article 5 de la Convention."
  expect samples.shared("1 A.\n2 See section 2; see section 5 of the Convention.", french)
    == ["2: 2, external 5"]
}

// What each provision of a whole bill reaches, apart from the preamble.
fn reached_by_each(text: Str) -> List<Text> {
  resolve_all(Version.new(samples.english(text)), samples.tables, :english)[1..]
    .map(references => references.flat_map(it => it.targets).map(it => it.written()).join(" "))
}

test "\"that section\" follows the order of the text, around closing words" {
  start = "1 A.\n2 B.\n3 Whoever, under section 1,\n  (a) breaks"
  expect reached_by_each("{start} that section,\nis liable under section 2.")
    == ["", "", "1 2", "1"]
  expect reached_by_each("{start} section 2,\nis liable under that section.")
    == ["", "", "1 2", "2"]
}

test "\"that section\" doesn't go back past the start of its own section" {
  expect reached_by_each("1 See section 2.\n2 See that section.") == ["2", ""]
}

test "words set aside in a mention don't change what it reaches" {
  // A description may stand at each *, and either that or "inclusive" at each +.
  shape = each(
    "section 1*, 2* or 3*",
    "sections 1* to 2+ and 3*",
    "paragraph (a)* of subsections (1)* to (2)+ of section 2*",
    "sections 7 to 9+ of the Code",
    "section 3* or section 7* of the Code",
  )
  expected = reached(shape.replace("*", "").replace("+", ""))
  aside = each("", " (fees)", " (fees, and 30 hives (if any) of the Crown)")
  ending = each(aside, " inclusive", ", inclusive,", " (inclusive)")
  expect reached(shape.replace("*", aside).replace("+", ending)) == expected
}

test "a mention in brackets is found, and so is the rest of the one around it" {
  expect reached("sections 1 (despite subsection (2) (fees) or (1.1)) and 3") == "1 3; 2(2) 2(1.1)"
  expect reached("sections 1 (despite subsection\n(2) there) and 3") == "1 3; 2(2)"
}

test "a list reaches what its members would reach alone, whatever their containers" {
  (noun, first, second) = each(("section", "1", "3"), ("subsection", "2(1)", "2(2)"))
  containers = [
    "this Act",
    "the Code",
    "the Act respecting bees and hives",
    "the schedule to the Code",
  ]
  (one, other) = ("{first} of {each(containers)}", "{second} of {each(containers)}")
  expect reached("{noun}s {one}{each(",", " and", ", or")} {other}")
    == "{reached("{noun} {one}")}; {reached("{noun} {other}")}"
  expect reached(
    "paragraphs (c) of subsection (1), (a) of subsection (2) and (b) of this subsection"
  ) == "2(1)(c); 2(2)(a); 2(1)(b)"
}

test "a list can go on at any level from the one that it names to that of its latest label" {
  nouns = ["section", "subsection", "paragraph", "subparagraph"]
  later = ["3", "(2)", "(c)", "(ii)"]
  places = ["3", "2(2)", "2(1)(c)", "2(1)(b)(ii)"]
  named = each(0..4)
  for at in named..4 {
    expect reached("{nouns[named]} 2(1)(b)(i) or {later[at]}") == "2(1)(b)(i) {places[at]}"
  }
}

test "other numbers after a container aren't more of its list" {
  rest =
    each(", 1999", " and 3 of the members", ", Parts 1 and 2 of the Act", "; or 2 of the rules")
  expect reached("section 5 of the Bees Act{rest}") == "external 5"
}

test "\"that section\" goes back past a mention of a subsection" {
  expect reached("section 1, despite subsection (2), if that section") == "1; 2(2); 1"
  expect reached("subsection (2), despite section 1, if that subsection") == "2(2); 1; 2(2)"
}

// What each mention names, or "-" if it names nothing at that level.
table Earlier | words: Str                       | section: Str | subsection: Str | paragraph: Str {
  whole       | "section 1"                      | "1"          | "-"             | "-"
  external    | "section 7 of the Act"           | "external 7" | "-"             | "-"
  nearby      | "subsection (1.1)"               | "-"          | "2(1.1)"        | "-"
  short       | "paragraph (c)"                  | "-"          | "-"             | "2(1)(c)"
  full        | "paragraph 2(2)(a)"              | "2"          | "2(2)"          | "2(2)(a)"
  next        | "the next section"               | "2.1"        | "-"             | "-"
  own         | "this section"                   | "-"          | "-"             | "-"
  contained   | "subsection (2) of this section" | "-"          | "2(2)"          | "-"
}

test "\"that\" reaches the latest provision that was named at its level" (drawn: List<Earlier>) {
  earlier = [Earlier.full] + drawn.first_items(5)
  for at, noun in ["section", "subsection", "paragraph"] {
    named = earlier.map(it => "{[it.section, it.subsection, it.paragraph][at]}")
    found = reached("{earlier.map(it => it.words).join(" despite ")} if that {noun}")
    expect found.split_text("; ").last() == named.last_where(it => it != "-")
  }
}

// What a text names from 2(1)(b)(i), whether or not the bill has it.
fn named_by(text: Str) -> Text {
  references_in(text).flat_map(it => it.targets).map(it => it.written()).join(" ")
}

test "a later label in brackets replaces whichever part it fits, whatever level the list names" {
  written = ["2", "(1)", "(b)", "(i)", "(A)", "(I)"]
  later = ["3", "(2)", "(e)", "(ii)", "(B)", "(II)"]
  (last, joiner) = (each(1..6), each(" or", ",", ", and"))
  first = written[..last + 1].join("")
  second = written[..last].join("") + later[last]
  for named in labels.levels[..last + 1] {
    for at in 1..=last {
      replaced = written[..at].join("") + later[at]
      expect named_by("{named.name} {first}{joiner} {later[at]}") == "{first} {replaced}"
      expect named_by("{named.name} {first}, {later[last]}{joiner} {later[at]}")
        == "{first} {second} {replaced}"
    }
  }
}

test "a list that has gone outward is read to its end" {
  (text, expected) = each(
    ("paragraph (1)(a), (1.1) or (2)(b)", "2(1)(a) 2(1.1) 2(2)(b)"),
    ("paragraphs (1)(c) to (2)", "2(1)(c) 2(1.1) 2(2)"),
    ("subparagraph (b)(i), (c) or (e)", "2(1)(b)(i) 2(1)(c) 2(1)(e)"),
    ("clause (b)(i)(A), (ii) or (c)", "2(1)(b)(i)(A) 2(1)(b)(ii) 2(1)(c)"),
    ("paragraph (1)(a) or\n(2) of section 3", "3(1)(a) 3(2)"),
    ("paragraph (1)(a) of section 2 or (2) of section 3", "2(1)(a) 3(2)"),
  )
  expect named_by(text) == expected
}

test "a list only goes outward by a label in brackets, to a part that was written" {
  expect named_by("paragraph {each("(a) or (2)", "2(1)(a) or 3")}") == "2(1)(a)"
  expect named_by("paragraph 2(1)(a), 3(a) or (2)") == "2(1)(a) 3(a)"
}

test "a list that can be read whole at its own level doesn't go outward" {
  later = each("(ii)", "(v)", "(x)", "(c)")
  expect named_by("subparagraph (b)(i) or {later}") == "2(1)(b)(i) 2(1)(b){later}"
}

test "a range reaches the same places whether or not it repeats its word" {
  (noun, first, last, container) = each(
    ("section", "1", "2.1", "the Code"),
    ("section", "3", "1", "this Act"),
    ("subsection", "(1)", "(2)", "this section"),
    ("paragraph", "(a)", "(c)", "subsections (1) to (2)"),
    ("paragraph", "(1)(a)", "(c)", "section 2"),
  )
  rest = each("", " of {container}", ", inclusive, of {container}", " (fees) and 3", " or (2)")
  (before, after) = each(("", ""), ("section 3 and", "despite that {noun}"))
  long = "{before} from {noun} {first} to {noun} {last}{rest} {after}"
  short = "{before} {noun}s {first} to {last}{rest} {after}"
  expect (named_by(long), flaws(long)) == (named_by(short), flaws(short))
}

test "each end of a range that repeats its word may have a container" {
  (first, last) = each(
    ("(c) of subsection (1)", "(a) of subsection (2)"),
    ("(c) of subsection (1)", "(a) of subsection (2) of section 2"),
    ("(c) of subsection 2(1)", "(2)(a)"),
    ("(1)(c) of this section", "(2)(a)"),
    ("(c) of subsection (1) of this section", "(2)(a) of this section"),
    ("2(1)(c) of this Act", "2(2)(a) of this Act"),
    ("2(1)(c)", "(a) of subsection (2)"),
  )
  expect reached("from paragraph {first} to paragraph {last}") == "2(1)(c) 2(1.1) 2(2)(a)"
}

test "\"from\" makes no range of ends that differ in their words, or may be in different Acts" {
  text = each(
    "section 1 to subsection 2(2)",
    "section 1 and section 3",
    "section 1 or 2 to section 3",
    "section 1 to the next section",
    "section 1 of the Bees Act to section 3 of the Code",
    "section 1 of this Act to section 3 of the Code",
    "paragraph (a) of this subsection to paragraph (a) of the next subsection",
  )
  expect reached("from {text}") == reached(text) and reached(text).count(";") == 1
}

// Words between commas may stand at each *, which follows a list's word or comes before a
// container.
const english_shapes = [
  "subsection 1(1) or* (2)",
  "subsections 1(1), (2) and* (3) to (4)",
  "paragraph 1(1)(a) or* (3)",
  "paragraph (a)* of subsection (1) or* (2)* of section 1",
  "section 1 or* 2* of the Customs Act",
  "sections 7 to 9, inclusive* of the Code",
  "section 1 or* section 7* of Part 2* of the French version* of the Code",
  "sections 1* of this Act and* 9* of the Code",
  "item 1 or* 2* of Part 2* of the schedule",
  "Schedule 1 or* 2* to the Code",
  "the definition bee* in section 7* of the Code",
  "section 1 or* 30 days",
]

const french_shapes = [
  "le paragraphe 1(1) ou* (2)",
  "l’alinéa a) et* b)* du paragraphe (1)* de l’article 1",
  "l’article 1 ou* à l’article 7* de la Loi",
  "les articles 1* de la présente loi et* 9* du Code",
  "l’article 1 ou* 2* de la partie 2* de l’annexe",
  "la définition de abeille* à l’article 7* du Code",
]

// Returns what each provision reaches, if section 2 has those words.
fn targets_with(words: Str, language: Language) -> List<List<Text>> {
  source =
    bills.lay_out("1 (1) A.\n(2) B.\n(3) C.\n(4) D.\n2 X {words} x.", samples.tables, language)
  resolve_all(Version.new(source), samples.tables, language)
    .map(found => found.flat_map(it => it.targets).map(it => it.written()))
}

test "\"as the case may be\" doesn't change what a mention reaches, wherever its line wraps" (
  language: Language,
  choices: [u8; 5],
) {
  (shape, qualifiers) = match language {
    :english => (sim.one_of(english_shapes), ["", ", as the case may be,", ", if applicable,"])
    :french => (sim.one_of(french_shapes), ["", ", selon le cas,", ", le cas échéant,"])
  }

  pieces = shape.split('*').list()
  var plain = "{pieces[0]}", qualified = "{pieces[0]}"
  for at, piece in pieces[1..] {
    wrap = if choices[4] % 5 == at { "\n" } else { "" }
    plain.add("{wrap}{piece}")
    qualified.add("{qualifiers[choices[at] % 3]}{wrap}{piece}")
  }

  expect targets_with(qualified, language) == targets_with(plain, language)
}

test "it needs both commas, and joins nothing that has no list's word or container" {
  rest = each(
    "or as the case may be, 3",
    "or, as the case may be 3",
    ", if applicable, 3",
    ", if applicable, to 3",
    ", if applicable, or 3",
    "or, if he likes, 3",
  )
  expect reached("section 1 {rest}") == "1"
  expect targets_with("de l’article 1, le cas échéant, à l’article 1(2)", :french).last()
    == ["1", "1(2)"]
}
