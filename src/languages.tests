// Tries bills that name one language's version of an Act.
import ./drafts { Move }
import ./references
import ./review { Row }
import ./samples
import ./versions { Version }

// A * stands where a version may be named.
table Wording  | english: Str                                  | french: Str                                         | reached: Str {
  the_act      | "section 5 of *the Act"                       | "l’article 5 *de la même loi"                       | "external 5"
  this_act     | "section 1 of *this Act"                      | "l’article 1 *de la présente loi"                   | "1"
  titled       | "section 1 of *the Criminal Code"             | "l’article 1 *du Code criminel"                     | "external 1"
  part         | "section 1 of Part 2 of *the Act"             | "l’article 1 de la partie 2 *de la Loi"             | "external 1"
  shared       | "section 1 or section 2 of *the Act"          | "l’article 1 ou l’article 2 *de la Loi"             | "external 1, external 2"
  resumed      | "sections 1 of *this Act and 9 of *the Code"  | "les articles 1 *de la présente loi et 9 *du Code"  | "1, external 9"
  range        | "from section 1 of *this Act to section 2"    | "de l’article 1 *de la présente loi à l’article 2"  | "1, 2"
  container    | "paragraph (a) of *section 1"                 | "l’alinéa a) *de l’article 1"                       | "1(a)"
  schedule     | "Schedule 1 to *the Act"                      | "l’annexe 1 *de la même loi"                        | "external Schedule 1"
  own_schedule | "the schedule to *this Act"                   | "l’annexe *de la présente loi"                      | "Schedule"
  item         | "item 1 of *the schedule"                     | "l’article 1 *de l’annexe"                          | "Schedule item 1"
  definition   | "the definition bee in section 1 of *the Act" | "la définition de abeille à l’article 1 *de la Loi" | "external 1"
  applied      | "section 1 as to *the Act"                    | "l’article 1 quant à une copie *de la Loi"          | "1"
}

test "a reference reaches the same provisions whether or not it names a version" {
  wording = each(Wording.all)
  (in_english, in_french) = each(
    ("", ""),
    ("the French version of ", "de la version française "),
    ("the English\nversion of ", "de la version\nanglaise "),
  )
  english = "1 A:\n(a) a.\n2 See {wording.english.replace("*", in_english)}.\nSCHEDULE\n1 B."
  french = "1 A :\na) a.\n2 Voir {wording.french.replace("*", in_french)}.\nANNEXE\n1 B."
  expect samples.problems(english, french) == []
  expect samples.shared(english, french) == ["2: {wording.reached}"]
}

// Returns what both files reach, in a bill that has no problems. From here on, a * stands for the
// words that open a quotation for the French version, which is the same in both files.
fn reached(bill: Str) -> Text {
  (english, french) = samples.files(bill, :french_version)
  expect samples.problems(english, french) == []
  samples.shared(english, french).join("|").replace(" quoted ", ">")
}

test "all of a quotation is read in its version's language, and nothing around it is" {
  (bill, expected) = each(
    ("1 Due under section 7. *\nVoir l’article 8", "1: external 7, external 8"),
    ("1 Due,\n\nunder section 7. *\nVoir l’article 8", "1: external 7, external 8"),
    ("Fees under section 7\n1 *\nVoir l’article 8", "1: external 7, external 8"),
    ("1 *\nVoir l’article 7;\n\net l’article 8.", "1: external 7, external 8"),
    ("1 *\nVoir l’article 8\n\nFees under section 1\n2 B.", "1: external 8|2: 1"),
    ("1 A:\n(a) *\nl’article 8,\n\nunder section 1.", "1: 1|1(a): external 8"),
    ("1 *\nVoir l’article 8\n9 A.\n\nFees under section 1\n2 B.", "1>9: external 8|2: 1"),
    ("1 *\n9 Si :\na) a,\n\nvoir l’article 8.\n2 Due under section 1.", "1>9: external 8|2: 1"),
    ("1 *\n(c) l’article 8;\n\nFees under section 1\n2 B.", "1>(c): external 8|2: 1"),
    ("1 *\n9 Voir l’article 8.\nSCHEDULE\n(under section 1)", "1>9: external 8|Schedule: 1"),
    ("1 *\n9 Voir l’article 1 de la version française de la présente loi.", "1>9: external 1"),
    ("1 *\n9 See section 8.\n2 A, under section 1.", "2: 1"),
  )
  expect reached(bill) == expected
}

// Returns what's found in an English file's last provision, which has a mention in each language.
fn found_after(opening: Str) -> Text {
  version = Version.new(samples.english("{opening}\n9 See section 7, l’article 8."))
  found = references.resolve_all(version, samples.tables, :english)
  found[found.size - 1].map(it => it.wording).join("|")
}

test "only an opening provision that names just one version, before its colon, sets the language" {
  (opening, expected) = each(
    ("1 The French\nversion *", "article 8"),
    ("1 The FRENCH VERSION, and the French version of it, *", "article 8"),
    ("1 The English version *", "section 7"),
    ("1 The English version and the French version *", "section 7"),
    ("1 The English and French versions *", "section 7"),
    ("1 La version française *", "section 7"),
    ("French version\n1 It *", "section 7"),
    ("1 It *\nFrench version.\n(2) A.", "section 7"),
    ("1 The French version is amended:\n(a) It *", "section 7"),
    ("1 It *\n8 The French version *", "section 7"),
    ("1 The French version *\n8 La version anglaise est remplacée par ce qui suit :", "article 8"),
    ("1 The French version *\n8 A.\n2 It *", "section 7"),
  )
  expect found_after(opening.replace("*", "is replaced by the following:")) == expected
}

test "each file goes by its own opening provision" {
  (english, french) = samples.files("1 *\n9 Voir l’article 8.", :french_version)
  expect samples.problems(english.replace("French version", "text"), french)
    == ["1 quoted 9: references differ\n  only the French reaches external 8, by \"article 8\""]
  expect samples.problems(english, french.replace("française", "anglaise"))
    == ["1 quoted 9: references differ\n  only the English reaches external 8, by \"article 8\""]
}

test "a quotation's lines are divided by its language's phrases" {
  (bill, expected) = each(
    ("1 (1) *\n(1) Voir le paragraphe\n(2) du Code.\n(2) B.", "1|1(1)|1(1)>(1)|1(2)"),
    ("1 *\nVoir les articles 1 et\n2.\n2 B.", "1|2"),
    (
      "1 (1) *\n(1) à (3) [Abrogés]\n(4) A.\n(2) B.",
      "1|1(1)|1(1)>(1)|1(1)>(2)|1(1)>(3)|1(1)>(4)|1(2)",
    ),
    ("1 *\n8 et 9 [Abrogés]\n2 B.", "1|1>8|1>9|2"),
    ("1 *\n1 Il est remplacé par ce qui suit :\n2 A.\n2 B.", "1|1>1|1>2|2"),
  )
  line_break = each("\n", "\u{2028}")
  (english, french) = samples.files(bill.replace("\n", line_break), :french_version)
  expect samples.problems(english, french) == []
  expect samples.addresses(english, french).replace(" quoted ", ">") == expected
}

test "the bill's lines after a quotation are divided by the file's own phrases" {
  (bill, expected) = each(
    ("1 *\n9 A.\n\nFees under section\n2 and more\n2 B.", "1|1>9|2"),
    ("1 *\n(c) c;\n\nFees under section\n1.\n2 B.", "1|1>(c)|2"),
    ("1 *\nDroits\n\nFees under section\n2 and more\n2 B.", "1|2"),
    ("1 A:\n(a) *\ndroits,\n\ndue under section\n2.\n2 B.", "1|1(a)|2"),
    ("1 *\n9 A.\n2 to 4 [Repealed]", "1|1>9|2|3|4"),
    (
      "1 *\n9 A.\n2 B.\nSCHEDULE\n1 any article\n2 pears",
      "1|1>9|2|Schedule|Schedule item 1|Schedule item 2",
    ),
  )
  expect samples.addresses(samples.files(bill, :french_version).0).replace(" quoted ", ">")
    == expected
}

test "a numbered heading is discounted only if its own language reads it as a reference" {
  (quoted, own) = (each("", "DIVISION 1\n"), each("", "DIVISION 2\n"))
  source = samples.english(samples.files("1 *\n{quoted}9 A.\n\n{own}2 B.", :french_version).0)
  expect source.numbered_headings == if quoted.is_empty() { 0 } else { 1 }
}

// Takes what each file quotes for the French version. Returns each quoted row's name, with its line
// in each file's quotation and how many problems it has.
fn paired(in_english: Str, in_french: Str) -> Text {
  (english, _) = samples.files("1 *\n{in_english}", :french_version)
  (_, french) = samples.files("1 *\n{in_french}", :french_version)
  samples.rows(english, french)[2..]
    .map(row => {
      lines = [row.english, row.french].map(it => it.map(found => "{found.line - 1}") else "-")
      name = row.address.written().trim_prefix("1 quoted ").replace("\"", "")
      "{name} {lines.join(" ")}{"!".repeat(row.problems.size)}"
    })
    .join("|")
}

test "copies of a definition pair by their bracketed term alone" {
  expect paired("ruche X. (“HIVE”)", "rucher Y. (hive)") == "hive 1 1"
  expect paired("ruche X. (hive)", "ruche X. (apiary)") == "hive 1 -!|apiary - 1!"
  expect paired("hive means x. (ruche)", "ruche X. (hive)") == "ruche 1 -!|hive - 1!"
}

test "of several with one bracketed term, those that start alike pair first" {
  (honey, wax) = ("miel X. (French version only)", "cire Y. (French version only)")
  expect paired("{honey}\n{wax}", "{wax}\n{honey}")
    == "French version only 1 2|French version only#2 2 1"
  expect paired("boîte X. (hive)\nruche Y. (hive)", "ruche Y. (hive)") == "hive#2 1 -!|hive 2 1"
  expect paired("b X. (hive)\na X. (hive)", "c X. (hive)\nd X. (hive)") == "hive 1 2|hive#2 2 1"
}

test "a marked definition needs its own copy if both files quote for the same version" {
  (honey, wax) = ("miel X. (French version only)", "cire Y. (French version only)")
  expect paired(honey, "") == "French version only 1 -!"
  expect paired("", honey) == "French version only - 1!"
  expect paired("9 Ici :\n{honey}", "9 Ici :") == "9 1 1|9 French version only 2 -!"
  expect paired(honey, wax) == "French version only 1 -!|French version only - 1!"
  expect paired("miel X. (Version anglaise seulement)", "") == "Version anglaise seulement 1 -!"
}

test "it needs none if the files don't name the same version" {
  (english, french, count) = each(
    ("English version", "version anglaise", 1),
    ("English version", "version française", 0),
    ("English version", "loi", 0),
    ("Act", "version anglaise", 0),
  )
  expect samples.problems(
    "1 The {english} is amended by adding:\n9 Here,\nwax means x. (Version anglaise seulement)",
    "1 La {french} est modifiée par adjonction :\n9 Here,",
  ).size == count
}

test "a version of this Act is external in a provision that opens a quotation" {
  expect samples.shared(
    "1 Section 2 of the French version of this Act is amended by adding:\n(3) A.\n2 B.",
    "1 L’article 2 de la version française de la présente loi, par adjonction :\n(3) A.\n2 B.",
  ) == ["1: external 2"]
}

test "a term that a quotation defines twice is repeated, but two that start alike aren't" {
  (quoted, expected) = each(
    ("ruche X. (hive)\nruche Y. (hive)", "hive 1 1|hive#2 2 2!!"),
    ("ruche X. (hive)\nruche Y. (apiary)", "hive 1 1|apiary 2 2!!"),
    ("miel du Nord Miel. (honey)\nmiel du Nord Miel. (honey)", "honey 1 1|honey#2 2 2!!"),
    ("miel du Nord Miel. (north)\nmiel du Sud Miel. (south)", "north 1 1|south 2 2"),
  )
  expect paired(quoted, quoted) == expected
}

test "a reference in the quotation reaches a copy by its own term" {
  expect reached("1 *\n9 Ici :\nruche X. (hive)\n10 Voir la définition de ruche à l’article 9.")
    == "1>10: 1>9 \"hive\""
}

test "the words around the copies stay with their holder, in the quotation's language" {
  (hive, bee) = ("ruche Boîte,\nselon l’article 5. (hive)", "abeille X. (bee)")
  (above, holder, gap) = each(
    ("Sauf à l’article 7,", "1", "\n"),
    ("9 Ici,\nsauf à l’article 7,", "1 quoted 9", "\n"),
    ("9 Ici,\nsauf à l’article 7,", "1 quoted 9", "\n\n"),
  )
  english = samples.files("1 *\n{above}{gap}{hive}{gap}{bee}\nVoir l’article 8.", :french_version).0
  french = samples.files("1 *\n{above}{gap}{bee}{gap}{hive}\nVoir l’article 8.", :french_version).1
  expect samples.problems(english, french) == []
  expect samples.shared(english, french)[0] == "{holder}: external 7, external 8"
}

test "definitions pair in the usual way if only one file names a version, and it's its own" {
  (english, french) = each(("English version", "loi"), ("Act", "version française"))
  expect samples.addresses(
    "1 The {english} is amended by adding:\nhive means x. (ruche)",
    "1 La {french} est modifiée par adjonction :\nruche X. (hive)",
  ) == "1|1 quoted \"hive\""
}

// The rest of this file draws its bills.
type Width = Int where 24 <= it <= 90

// Returns a bill whose section 500 quotes some text. `version` is the words that name one, if any.
fn amendment(version: Str, quoted: Str, is_french: Bool, width: Int) -> Text {
  (opening, heading, next) = if is_french {
    (
      "L’article 7 {version} de la Loi est remplacé par ce qui suit :",
      "Effet de l’article 500",
      "Voir l’article",
    )
  } else {
    (
      "Section 7 {version} of the Act is replaced by the following:",
      "Effect of section 500",
      "See section",
    )
  }

  "{drafts.wrapped("500", opening, 0, width)}{quoted}\n{heading}\n501 {next}\n501."
}

// Returns the English and French files of a bill that quotes for one version.
fn amendments(quoted: (Str, Str), is_french: Bool, width: Int) -> (Text, Text) {
  (english, french) = if is_french { ("French", "française") } else { ("English", "anglaise") }
  (
    amendment("of the {english} version", quoted.0, false, width),
    amendment("de la version {french}", quoted.1, true, width),
  )
}

fn summary(row: Row) -> (Text, List<Text>, Int) {
  (row.address.written(), row.shared_targets.map(it => it.written()), row.problems.size)
}

test "a quotation for one version gives what a translated one does, wherever its lines wrap" (
  moves: [Move; 12],
  is_french: Bool,
  widths: (Width, Width),
) {
  set_time_limit(120s)
  items = drafts.build(moves, prefers_letters: true)
  translated = samples.rows(
    amendment("", drafts.write(items, false, widths.0), false, widths.0),
    amendment("", drafts.write(items, true, widths.1), true, widths.1),
  )

  copies = (drafts.write(items, is_french, widths.0), drafts.write(items, is_french, widths.1))
  (english, french) = amendments((copies.0, copies.1), is_french, widths.0)
  rows = samples.rows(english, french)
  expect rows.map(row => summary(row)) == translated.map(row => summary(row))
  expect rows.count(row => row.address.is_quoted()) == items.size
  expect summary(rows[rows.size - 1]) == ("501", ["500", "501"], 0)
}

// A / starts a paragraph. One that starts with a number mustn't wrap before another, as README.md
// warns.
table Entry | english: Str                                     | french: Str                                 | paragraphs: Str {
  bee       | "bee means an insect under section 1. (abeille)" | "abeille Insecte visé à l’article 1. (bee)" | ""
  yard      | "bee yard means/(a) a field, or/(b) a roof under section 1; (rucher)" | "abeille de rucher Selon le cas :/a) champ;/b) toit visé à l’article 1. (bee yard)" | "(a) (b)"
  hive      | "“hive” means a box of 2 kg, under section 1. (ruche)" | "« ruche » Boîte de 2 kg, selon l’article 1. (hive)" | ""
  colony    | "2 queen colony means one under section\u{a0}1. (colonie)" | "colonie Celle que vise l’article 1. (2 queen colony)" | ""
  north     | "North honey includes any in section 1. (miel du Nord)" | "miel du Nord Miel visé à l’article 1. (North honey)" | ""
  south     | "South honey includes any in section 1. (miel du Sud)" | "miel du Sud Miel visé à l’article 1. (South honey)" | ""
}

fn Entry.words(self, is_french: Bool) -> Str {
  if is_french { @french } else { @english }
}

// Where a file sorts each entry, unless it leaves it out.
type Places = [u8?; 6]

fn glossary(places: Places, is_french: Bool, width: Int) -> Text {
  var text = ""
  for entry in Entry.all
      .filter(it => places[Int(it)] is not none)
      .sorted_by(it => places[Int(it)] else 0) {
    if width % 2 == 0 { text.add("\n") }
    for line in entry.words(is_french).split('/') { text.add(drafts.wrapped("", line, 0, width)) }
  }

  text
}

test "in any order, each copy has one row, and is missing exactly where it was left out" (
  places: (Places, Places),
  is_french: Bool,
  is_in_section: Bool,
  widths: (Width, Width),
) {
  set_time_limit(120s)
  (above, holder) = if is_in_section { ("9 Here:\n", "500 quoted 9") } else { ("", "500 quoted") }
  var addresses = List<Text>(), missing = List<Text>(), shared = List<Text>()
  for at, entry in Entry.all {
    (in_english, in_french) = (places.0[at] is not none, places.1[at] is not none)
    if not in_english and not in_french { continue }

    term = (entry.words(is_french).cut_last('(').1 else "").trim_suffix(")")
    own = ([""] + entry.paragraphs.words().list()).map(inner => "{holder} \"{term}\"{inner}")
    addresses.extend(own)
    if not in_english {
      missing.extend(own.map(it => "{it}: missing from the English"))
    }

    if not in_french {
      missing.extend(own.map(it => "{it}: missing from the French"))
    }

    if in_english and in_french { shared.push("{own[own.size - 1]}: external 1") }
  }

  first = above + glossary(places.0, is_french, widths.0)
  second = above + glossary(places.1, is_french, widths.1)

  // A colon has to be followed by something that's quoted.
  if first.is_empty() or second.is_empty() { return }

  (english, french) = amendments((first, second), is_french, widths.0)
  found = samples.addresses(english, french).split('|').filter(it => it.has('"')).map(it => "{it}")
  expect found.sorted() == addresses.sorted()
  expect samples.problems(english, french).sorted() == missing.sorted()
  expect samples.shared(english, french).filter(it => it.has('"')).sorted() == shared.sorted()
}
