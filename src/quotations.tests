import sim
import ./bills { Bill }
import ./layout { Amendment }
import ./phrases { Language }
import ./references
import ./samples

// In each bill, a * stands for the words that open a quotation.
fn english(bill: Str) -> Text { samples.files(bill, :plain).0 }

fn problems_between(in_english: Str, in_french: Str) -> List<Text> {
  samples.problems(english(in_english), samples.files(in_french, :plain).1)
}

// Returns the addresses of a bill with no problems, with > for "quoted".
fn read(bill: Str) -> Text {
  (first, second) = samples.files(bill, :plain)
  expect samples.problems(first, second) == []
  samples.addresses(first, second).replace(" quoted ", ">")
}

test "a quotation starts after the colon or a heading, whatever the label" {
  (label, heading) = (
    each("1", "2", "1.1", "500", "(2)", "(c)", "(i)", "(v)", "(D)"),
    each("", "Fees\n", "\nFees\n\n"),
  )
  expect read("1 *\n{heading}{label} A.") == "1|1>{label}"
  expect read("1 *\n{heading}{label} A; and\n2 B.") == "1|1>{label}|2"
}

test "it ends at a schedule, or where the bill resumes outside the opening provision" {
  (bill, expected) = each(
    ("1 *\n(1) A.\n(2) B.\n2 C.", "1|1>(1)|1>(2)|2"),
    ("1 *\n1 A.\n2 B.\n3 C.\n2 D.", "1|1>1|1>2|1>3|2"),
    ("1 *\n1 A.\n2 B.\n3 C.", "1|1>1|2|3"),
    (
      "1 (1) *\n9 (1) A.\n(2) B.\n(2) *\n(2) C.\n(3) D.",
      "1|1(1)|1(1)>9|1(1)>9(1)|1(1)>9(2)|1(2)|1(2)>(2)|1(3)",
    ),
    ("1 (a) *\n9 A:\n(a) a;\n(b) b.\n(b) B.", "1|1(a)|1(a)>9|1(a)>9(a)|1(a)>9(b)|1(b)"),
    (
      "1 (a) *\nbee means\n(a) a;\n(b) b. (bee)",
      "1|1(a)|1(a)>\"bee\"|1(a)>\"bee\"(a)|1(a)>\"bee\"(b)",
    ),
    ("1 *\n9 Here,\nbee means y. (bee)\n2 B.", "1|1>9|1>9 \"bee\"|2"),
    ("1 *\n20 to 22 [X]\n2 to 3 [X]", "1|1>20|1>21|1>22|2|3"),
    ("1 *\n(c) to (d) [X]", "1|1>(c)|1>(d)"),
    ("1 *\n9223372036854775807 A.\n2 B.", "1|1>9223372036854775807|2"),
    (
      "1 *\nSCHEDULE\n1 *\n9 A.\n2 B.",
      "1|Schedule|Schedule item 1|Schedule item 1>9|Schedule item 2",
    ),
  )
  expect read(bill) == expected
}

test "a quotation may be only words" {
  expect read("1 *\nis guilty of an offence.\n2 B.") == "1|2"
  expect read("1 The title, le titre. *\nBees Act\n2 B.") == "1|2"
}

test "a quotation needs both the phrase and the colon" {
  words = each("It is replaced by the following.", "It has the following:")
  expect samples.addresses("1 {words}\n(a) a.") == "1|1(a)"
}

test "the later labels settle the first" {
  expect read("1 *\n(i) a:\n(i) b,\n(ii) c.") == "1|1>(i)|1>(i)(i)|1>(i)(ii)"
  expect read("1 *\n(i) a;\n(j) b.") == "1|1>(i)|1>(j)"
}

test "a gap is reported in a quotation, or in the bill after one" {
  expect problems_between("1 *\n20 A.\n22 B.", "1 *\n20 A.\n22 B.")[0]
    == "1 quoted 22: out of sequence in the English: it comes after 20"
  quoted = each("20", "(2)", "(b)")
  expect problems_between("1 *\n{quoted} A.\n2 B.\n3 C.", "1 *\n{quoted} A.\n3 C.")
    == ["2: missing from the French"]
}

test "closing words stay in a quotation, but the next heading doesn't" {
  rows = samples.rows(english("1 *\n(b) b,\n\nis due.\n2 *\n(c) c;\n\nFees\n3 C."), "")
  expect [rows[2].english?.text, rows[4].english?.text, rows[5].english?.heading]
    == ["b, is due.", "c;", "Fees"]
}

test "a heading after the colon is the first quoted provision's, if there is one" {
  rows =
    samples.rows(english("1 Title. *\nFees\n\nRates\n9 A.\n2 Title. *\nBees\nAct\n\nEnd\n3 B."), "")
  expect rows[1..].map(it => it.english?.heading else "?") == ["", "Fees Rates", "", "End"]
  expect rows[3].english?.text == "Title. It is replaced by the following: Bees Act"
}

// Returns what's reached by `words`, which stand at the HERE of a bill whose other provisions reach
// nothing.
fn reached(bill: Str, words: Str) -> Text {
  source = samples.english(english(bill.replace("HERE", words)))
  (version, _) = Bill { english: source, french: source }.nested()
  found = references.resolve_all(version, samples.tables, :english).flat_map(it => it)
  expect found.flat_map(it => it.flaws) == []
  found.flat_map(it => it.targets).map(it => it.written()).join(", ")
}

test "a reference in a quotation reaches what that quotes, and is otherwise external" {
  bill = "1 *\n9 A.\n2 *\n1 (1) HERE.\n(2) Here,\nbee means a. (bee)\n1.1 B.\n2 C.\n3 D.\nSCHEDULE 1\n1 E"
  (words, expected) = each(
    ("sections 1 to 2", "2 quoted 1, 2 quoted 1.1, 2 quoted 2"),
    ("sections 2, 3 and 9", "2 quoted 2, external 3, external 9"),
    ("section 3 of this Act", "external 3"),
    ("section 2 of the Code", "external 2"),
    ("sections 2 to 3", "external 2 to 3"),
    ("subsections (2) and (3)", "2 quoted 1(2), external 1(3)"),
    ("paragraphs (a) to (c) of section 3", "external 3(a) to 3(c)"),
    ("this section, the next section", "2 quoted 1, 2 quoted 1.1"),
    ("the preceding section", "external previous section"),
    ("item 1 of Schedule 1", "external Schedule 1 item 1"),
    ("the definition bee in subsection (2)", "2 quoted 1(2) \"bee\""),
    ("paragraph (a) of the definition ant in section 3", "external (a), external 3"),
  )
  expect reached(bill, words) == expected
}

test "a quoted subsection isn't in the section that quotes it" {
  bill = "1 (1) See section 1.\n(2) *\n(7) HERE."
  expect reached(bill, "this section") == "1, external this section"
  expect reached(bill, "that section") == "1"
  expect reached(bill, "subsections (1) and (7) of this section")
    == "1, external (1), 1(2) quoted (7)"
}

test "the opening provision's references are external" {
  bill = "1 (1) HERE. *\n9 A.\n2 B."
  expect reached(bill, "Sections 1 to 2, subsection (1)") == "external 1 to 2, external (1)"
  expect reached(bill, each("This section", "The definition bee in this section"))
    == "external this section"
  expect reached(bill, "Add the following section") == ""
}

test "only the one mention that comes straight after a moved conjunction is left out" {
  (words, expected) = each(
    ("paragraphs (a) and (b) of the definition bee in section 2", ""),
    ("the preceding paragraph", ""),
    ("paragraph (a) and paragraph (b)", "external (b)"),
    ("subparagraph (a)(ii), after that paragraph", "external (a)"),
  )
  expect reached("1 Strike out “or” at the end of HERE. *\n9 A.", words) == expected
}

// README.md warns of this.
test "an amendment that's worded as different operations is reported" {
  problems = samples.problems(
    "1 Section 4 of the Act is amended by adding the following after paragraph (b):\n(c) c.",
    "1 L’alinéa 4c) de la même loi est remplacé par ce qui suit :\nc) c.",
  )
  expect problems.map(it => it.lines()[0]) == ["1: references differ"]
}

// README.md warns of these too.
test "a decimal after a quoted name is quoted, and \"by replacing\" opens no quotation" {
  expect read("6 Schedule I, l’annexe I. *\n\nDrone Agency\n\n6.1 A.\n7 B.") == "6|6>6.1|7"
  expect samples.addresses("1 Amend it, and by replacing paragraph (c) with the following:\n(c) c.")
    == "1|1(c)"
}

test "a tie inside a run of decimals doesn't end it, but one before the run does" {
  expect read("6 (1) *\n6.1 (1) A.\n(2) B.\n6.2 C.\n7 D.")
    == "6|6(1)|6(1)>6.1|6(1)>6.1(1)|6(1)>6.1(2)|6(1)>6.2|7"
  expect read("1 *\n1 A.\n2 B.\n2.1 C.\n2.2 D.") == "1|1>1|2|2.1|2.2"
  expect read("1 (1) *\n1 A.\n2 (1) B.\n(1.1) C.") == "1|1(1)|1(1)>1|2|2(1)|2(1.1)"
}

// The bill's lines above an opening provision, its label and the next. A # stands for any decimal.
table Opener   | above: Str                       | label: Str | next: Str {
  section      | ""                               | "6#"       | "7"
  item         | "SCHEDULE\n"                     | "1#"       | "2"
  subsection   | "1 "                             | "(1#)"     | "(2)"
  paragraph    | "1 A:\n"                         | "(a#)"     | "(b)"
  subparagraph | "1 A:\n(a) a:\n"                 | "(i#)"     | "(ii)"
  clause       | "1 A:\n(a) a:\n(i) i:\n"         | "(A#)"     | "(B)"
  subclause    | "1 A:\n(a) a:\n(i) i:\n(A) a:\n" | "(I#)"     | "(II)"
}

fn Opener.quoting(self, run: [Text], words: Str, goes_on: Bool) -> Text {
  quoted = run.map(it => "{it} {words}\n").join("")
  "{@above}{@label.replace("#", "")} *\n{quoted}{if goes_on { "{@next} Z." } else { "" }}"
}

test "whatever is left out of a quoted run of decimals, just that is missing" (
  opener: Opener,
  left_out: [Language?; 4],
  goes_on: Bool,
) {
  decimals = sim.one_of([".1 .2 .3 .4", ".1 .11 .2 .21", ".8 .9 .10 .11", ".1 .1.1 .1.2 .2"])
  run = decimals.words().map(it => opener.label.replace("#", it))
  var in_english = List<Text>(), in_french = List<Text>(), missing = List<Text>()
  for at, label in run {
    if left_out[at] != :english { in_english.push(label) }
    if left_out[at] != :french { in_french.push(label) }
    if left_out[at] is some(language) { missing.push("{label}: missing from the {language.title}") }
  }

  // A colon has to be followed by something that's quoted.
  if in_english.is_empty() or in_french.is_empty() { return }

  words = sim.one_of(["Fees.", "Fees;", "Fees, and", "[Repealed]"])
  problems = problems_between(
    opener.quoting(in_english, words, goes_on),
    opener.quoting(in_french, words, goes_on),
  )
  expect problems.map(it => "{it.cut_text(" quoted ").1 else it}").sorted() == missing.sorted()
}

test "a run stays whole even if its members' children could follow the opening provision" (
  is_kept: [Bool; 3],
  has_children: [Bool; 3],
) {
  (opening, label, children) = each(
    ("6 (1) A.\n(2)", "6#", "(1) A.\n(2) B.\n(3) C."),
    ("1 (1) A:\n(a)", "(1#)", "A:\n(a) a;\n(b) b."),
    ("1 A:\n(a) a:\n(i)", "(a#)", "a:\n(i) i,\n(ii) ii;"),
  )
  var bill = "{opening} *\n", run = List<Text>()
  for at in 0..4 {
    if is_kept.get(at) == false { continue }

    own = label.replace("#", ".{at + 1}")
    bill.add("{own} {if has_children.get(at) == true { children } else { "A." }}\n")
    run.push(own)
  }

  found = read(bill).split('|').filter_map(it => it.cut('>').1.map(quoted => "{quoted}"))
  expect found.filter(it => run.has(it)) == run
}

// The rest of this file compares the search with a model that tries every way to divide the labels.
type Count = Int where 1 <= it <= 5
type Kind = Int where 0 <= it <= 2    // A section, a subsection or a paragraph.
type Tenths = Int where 0 <= it <= 3  // A label has no decimal if this is 0.
data Line { kind: Kind, count: Count, tenths: Tenths, amends: Bool }

// (c) and (d) are left out, so that each label has one reading.
fn Line.ordinal(self) -> Int {
  if @kind == 2 and @count > 2 { @count + 2 } else { @count }
}

fn Line.passage(self, above: Line?) -> Passage {
  insertion = if @tenths == 0 { "" } else { ".{@tenths}" }
  reading = Reading { level: labels.levels[@kind], ordinal: @ordinal(), insertion }
  Passage {
    label: Label { readings: [reading] },
    lead: :silent,
    line: 0,
    indent: 0,
    text: "x",
    amendment: if @amends { Amendment {} } else { none },
    starts_quotation: above?.amends == true,
  }
}

// Returns the faults, and minus the number of decimals in runs. It's none if the lines can't be
// divided like that.
fn faults_of(lines: [Line], quoted: [Bool]) -> (Int, Int)? {
  var own = [(0, 0); 3], other = [(0, 0); 3], opener = 0, total = 0, in_runs = 0
  for at, line in lines {
    (was_quoted, must_quote) = (at > 0 and quoted[at - 1], at > 0 and lines[at - 1].amends)
    if quoted[at] and not (was_quoted or must_quote) { return none }
    if not quoted[at] and (must_quote or (was_quoted and line.kind > opener)) { return none }
    if not quoted[at] {
      other = [(0, 0); 3]
      opener = line.kind
    }

    is_outermost = quoted[at] and other[..line.kind].all(it => it.0 == 0)
    if is_outermost and line.tenths > 0 and own[line.kind].0 == line.ordinal() { in_runs += 1 }

    edit latest = if quoted[at] { other } else { own }
    skipped = line.ordinal() - latest[line.kind].0 - if line.tenths == 0 { 1 } else { 0 }
    is_late = latest[line.kind].0 == 0 and skipped > 0
    place = (line.ordinal(), Int(line.tenths))
    cost = if place <= latest[line.kind] {
      6
    } else {
      2 * skipped + if is_late { 2 } else { 0 }
    }

    if was_quoted or not quoted[at] {
      total += if line.kind < 2 { min(cost, 6) } else { cost }
    }

    for kind in line.kind..3 { latest[kind] = (0, 0) }
    latest[line.kind] = place
  }

  (total, -in_runs)
}

test "labels go where they leave the fewest faults, and only a decimal is quoted in a tie" (
  drawn: [Line; 9],
) {
  lines = each(drawn.map(it => it), drawn.map(it => Line { ..it, tenths: 0 }))

  // These are in order, so that the first of the best settles the earliest tie in the right way.
  all = List.filled_by(512, way => {
    List.filled_by(9, at => (((way >> (8 - at)) & 1) == 1) == (lines[at].tenths == 0))
  })

  lowest = all.filter_map(way => faults_of(lines, way)).min()
  passages = List.filled_by(9, at => lines[at].passage(lines.get(at - 1)))
  expect find_quoted(passages) == all.first_where(way => faults_of(lines, way) == lowest)
}
