import ./bills { Bill }
import ./references
import ./samples
import ./terms

fn meaning_in(source: Str, text: Str) -> Meaning? {
  parse(source).longest(tokens.split(text), _ => true)?.meaning
}

test "a phrase is found whatever its case and accents" {
  expect meaning_in(english, "Subsections (1)") == :labeled(:subsection)
  expect meaning_in(french, each("alinéa a)", "ALINEA a)")) == :labeled(:paragraph)
  expect parse(french).longest(tokens.split("de l’article"), it => it != :link(:from))?.meaning
    == :link(:of)
  expect meaning_in(english, "this") == :link(:here)
  expect meaning_in(english, each("", "sectional", "preceding")) is none
}

test "the longest phrase wins" {
  expect meaning_in(french, "article précédent") == :relative(:previous, :section)
}

test "a mistake in a table is reported with its line" {
  expect parse("# x\n\nsection") fails BadLine { number: 3, reason: "expected a colon" }
  expect parse("this list: x") fails BadLine { number: 1, reason: "\"this list\" isn't a meaning" }
  expect parse(": x") fails BadLine { number: 1, reason: "\"\" isn't a meaning" }
  expect parse("list: and |") fails BadLine { number: 1, reason: "a phrase is empty" }
}

const bill = """
  1 One.
  2 (1) One.
  (2) (a) A;
  (b) (i) i;
  (ii) (A) A;
  (B) (I) I;
  (II) HERE;
  (III) III;
  (C) C;
  (iii) iii;
  (c) c.
  (3) Three.
  3 Three.
  """

// Tries a language's phrases in sentences, and remembers which it has tried.
type Trial { language: Language, tried: List<Phrase> = [] }

fn Trial.table(self) -> read Table { samples.tables.of(@language) }

// Puts each of `spellings` in place of the * in `sentence`, which stands in 2(2)(b)(ii)(B)(II).
fn Trial.check(edit self, meaning: Meaning, spellings: Str, sentence: Str, reached: Str) {
  for spelling in spellings.split('|') {
    text = bill.replace("HERE", sentence.replace("*", spelling))
    source = bills.lay_out(text, samples.tables, @language)
    (version, _) = Bill { english: source, french: source }.nested()
    found = references.resolve_all(version, samples.tables, @language)
    targets = found.flat_map(it => it).flat_map(it => it.targets).map(it => it.written())
    expect (spelling, targets.join(" ")) == (spelling, reached)
    @tried.push(Phrase { keys: tokens.split(spelling).map(token => token.key), meaning })
  }
}

fn Trial.check_means(edit self, spellings: Str) {
  for spelling in spellings.split('|') {
    expect terms.likely_keys("red zone {spelling} a place", @table()) == ["red zone"]
    @tried.push(Phrase {
      keys: tokens.split(spelling).map(token => token.key),
      meaning: :link(:means),
    })
  }
}

fn Trial.check_alone(edit self, spelling: Str) {
  source = bills.lay_out("1 Here,\nbee means x. ({spelling})", samples.tables, @language)
  expect source.passages[1].as_definition().term.stands_alone
  @tried.push(Phrase {
    keys: tokens.split(spelling).map(token => token.key),
    meaning: :link(:alone),
  })
}

// Each list goes from the section inward.
fn Trial.check_labeled(edit self, by_level: [Str]) {
  written = ["3", "(3)", "(i)", "(i)", "(I)", "(I)"]
  reached = ["3", "2(3)", "2(2)(i)", "2(2)(b)(i)", "2(2)(b)(ii)(I)", "2(2)(b)(ii)(B)(I)"]
  for at, spellings in by_level {
    @check(:labeled(labels.levels[at]), spellings, "* {written[at]}", reached[at])
  }
}

fn Trial.check_relative(edit self, relation: Relation, sentence: Str, by_level: [Str]) {
  reached: List<Text> = match relation {
    :this => ["2", "2(2)", "2(2)(b)", "2(2)(b)(ii)", "2(2)(b)(ii)(B)", "2(2)(b)(ii)(B)(II)"]
    :that => ["5", "5(1)", "5(1)(a)", "5(1)(a)(ii)", "5(1)(a)(ii)(B)", "5(1)(a)(ii)(B)(IV)"].map(
      it => "5(1)(a)(ii)(B)(IV) {it}"
    )
    :previous => ["1", "2(1)", "2(2)(a)", "2(2)(b)(i)", "2(2)(b)(ii)(A)", "2(2)(b)(ii)(B)(I)"]
    :next => ["3", "2(3)", "2(2)(c)", "2(2)(b)(iii)", "2(2)(b)(ii)(C)", "2(2)(b)(ii)(B)(III)"]
  }

  for at, spellings in by_level {
    @check(:relative(relation, labels.levels[at]), spellings, sentence, reached[at])
  }
}

// A phrase that's added to a table has to be added to its test.
fn Trial.check_all_were_tried(self) {
  all = @table().by_first_key.values().flat_map(it => it)
  expect all.filter(it => not @tried.has(it)) == []
  expect @tried.filter(it => not all.has(it)) == []
}

test "each English phrase reaches what it says" {
  var trial = Trial { language: :english }
  trial.check_labeled([
    "section|sections",
    "subsection|subsections|sub-section|sub-sections",
    "paragraph|paragraphs",
    "subparagraph|subparagraphs|sub-paragraph|sub-paragraphs",
    "clause|clauses",
    "subclause|subclauses|sub-clause|sub-clauses",
  ])
  trial.check_relative(:this, "*", [
    "this section", "this subsection", "this paragraph", "this subparagraph", "this clause",
    "this subclause",
  ])
  trial.check_relative(:that, "subclause 5(1)(a)(ii)(B)(IV), despite *", [
    "that section", "that subsection", "that paragraph", "that subparagraph", "that clause",
    "that subclause",
  ])
  trial.check_relative(:previous, "the *", [
    "preceding section|previous section",
    "preceding subsection|previous subsection",
    "preceding paragraph|previous paragraph",
    "preceding subparagraph|previous subparagraph",
    "preceding clause|previous clause",
    "preceding subclause|previous subclause",
  ])
  trial.check_relative(:next, "the *", [
    "next section|following section",
    "next subsection|following subsection",
    "next paragraph|following paragraph",
    "next subparagraph|following subparagraph",
    "next clause|following clause",
    "next subclause|following subclause",
  ])

  trial.check(:link(:list), "and|or|nor|and/or", "sections 1 * 3", "1 3")
  trial.check(:link(:range), "to|through|-|–", "sections 1 * 3", "1 2 3")
  trial.check(:link(:from), "from", "* section 1 to section 3", "1 2 3")
  trial.check(:link(:to), "to|through|-|–", "from section 1 * section 3", "1 2 3")
  trial.check(:link(:inclusive), "inclusive|inclusively", "sections 1 to 2 * and 3", "1 2 3")
  trial.check(:link(:qualifier), "as the case may be|if applicable", "section 1 or, *, 3", "1 3")
  trial.check(:link(:of), "of|of the", "subsection (1) * next section", "3(1)")
  titles = "Act|Code|Regulations|Rules|Charter|Convention|Agreement|Treaty|Statutes"
  trial.check(:link(:elsewhere), "{titles}|definition", "section 1 of the *", "external 1")
  trial.check(:link(:elsewhere), "Schedule", "section 1 of * A", "external 1")
  fillers = "the|that|those|same|former|of|and|to|on|for|in|under|respecting|chapter"
  trial.check(:link(:filler), "{fillers}|(|)|,|’|’s|-|–", "section 1 of Bees * Act", "external 1")
  trial.check(:link(:joint), "at|from|by|with", "section 1 of Bees * Risk Act", "external 1")
  trial.check(
    :link(:title),
    "other Act|Customs Tariff|Canada Pension Plan",
    "section 1 of the *",
    "external 1",
  )
  trial.check(:link(:here), "This|These", "section 1 of * Act", "1")
  days = "business days|calendar days|clear days|sitting days|working days"
  units = "hour|hours|day|days|week|weeks|month|months|year|years|%|per cent|dollars|{days}"
  trial.check(:link(:unit), units, "section 1 or 3 *", "1")
  trial.check(:link(:annex), "SCHEDULE", "x\n*\n1 See this section", "Schedule item 1")
  trial.check(
    :link(:partition),
    "PART",
    "x\nSCHEDULE\n1 A\n* 2\n1 This section",
    "Schedule Part 2 item 1",
  )
  trial.check(:labeled(:schedule), "Schedule|Schedules", "* 2", "Schedule 2")
  trial.check(
    :relative(:this, :schedule),
    "this Schedule",
    "x\nSCHEDULE\nitem 2 of *",
    "Schedule item 2",
  )
  trial.check(
    :relative(:that, :schedule),
    "that Schedule",
    "Schedule 1, item 2 of *",
    "Schedule 1 Schedule 1 item 2",
  )
  trial.check(:link(:the), "the", "* schedule", "Schedule")
  trial.check(:link(:subject), "of", "the schedule * fees", "")
  trial.check(:link(:item), "item|items|subitem|subitems", "* 2 of Schedule 1", "Schedule 1 item 2")
  trial.check(:link(:part), "Part|Division", "item 2 of * 3 of Schedule 1", "Schedule 1 item 2")
  trial.check(
    :labeled(:definition),
    "definition|definition of|definition of the term",
    "the * bee in section 1",
    "1 \"bee\"",
  )
  trial.check(:link(:location), "in|set out in", "the definition bee * section 1", "1 \"bee\"")
  amends = "replaced by the following|amended by adding|and by adding"
  trial.check(:link(:amends), amends, "* :\n9 See this section", "2(2)(b)(ii)(B)(II) quoted 9")
  trial.check(
    :link(:fragment),
    "heading|headings|title|portion",
    "and by adding a *:\nFees\n(III) See this subclause\nSCHEDULE\n",
    "2(2)(b)(ii)(B)(III)",
  )
  trial.check(
    :link(:conjunction),
    ["“and”", "“or”", "‘and’", "‘or’"].map(it => "{it} at the end of").join("|"),
    "* section 1 and by adding after section 3:\n9 Nine",
    "external 3",
  )
  trial.check(:link(:english), "English version", "section 1 of the * of the Act", "external 1")
  trial.check(:link(:french), "French version", "section 1 of the * of the Act", "external 1")
  trial.check_alone("Version anglaise seulement")
  trial.check_means("means|includes|has|does not include")
  trial.check(:link(:attached), "to", "Schedule 1 * the Code", "external Schedule 1")
  trial.check_all_were_tried()
}

test "each French phrase reaches what it says" {
  var trial = Trial { language: :french }
  trial.check_labeled([
    "article|articles",
    "paragraphe|paragraphes",
    "alinéa|alinéas",
    "sous-alinéa|sous-alinéas",
    "division|divisions",
    "subdivision|subdivisions",
  ])
  trial.check_relative(:this, "*", [
    "présent article",
    "présent paragraphe",
    "présent alinéa",
    "présent sous-alinéa",
    "présente division",
    "présente subdivision",
  ])
  trial.check_relative(:that, "la subdivision 5(1)a)(ii)(B)(IV), malgré *", [
    "cet article|même article",
    "ce paragraphe|même paragraphe",
    "cet alinéa|même alinéa",
    "ce sous-alinéa|même sous-alinéa",
    "cette division|même division",
    "cette subdivision|même subdivision",
  ])
  trial.check_relative(:previous, "*", [
    "article précédent|précédent article",
    "paragraphe précédent|précédent paragraphe",
    "alinéa précédent|précédent alinéa",
    "sous-alinéa précédent|précédent sous-alinéa",
    "division précédente|précédente division",
    "subdivision précédente|précédente subdivision",
  ])
  trial.check_relative(:next, "*", [
    "article suivant",
    "paragraphe suivant",
    "alinéa suivant",
    "sous-alinéa suivant",
    "division suivante",
    "subdivision suivante",
  ])

  trial.check(:link(:list), "et|ou|ni|et/ou", "les articles 1 * 3", "1 3")
  trial.check(:link(:range), "à|-|–", "les articles 1 * 3", "1 2 3")
  trial.check(:link(:from), "de|de la|de l’|du", "* article 1 à l’article 3", "1 2 3")
  trial.check(:link(:to), "à|à la|à l’|au", "de l’article 1 * article 3", "1 2 3")
  trial.check(:link(:inclusive), "inclusivement|inclus", "les articles 1 à 2 * et 3", "1 2 3")
  trial.check(:link(:qualifier), "selon le cas|le cas échéant", "l’article 1 ou, *, 3", "1 3")
  trial.check(:link(:of), "de|de la|de l’|du|des", "le paragraphe (1) * article 3", "3(1)")
  titles = "Loi|lois|Code|Règlement|règlements|Règles|Charte|Convention|Accord|Traité"
  trial.check(:link(:elsewhere), "{titles}|définition", "l’article 1 de *", "external 1")
  trial.check(:link(:elsewhere), "annexe", "l’article 1 de l’* A", "external 1")
  fillers = "le|la|l’|les|de|du|des|à|au|aux|ce|cet|cette|ces|même|ancien|ancienne"
  trial.check(
    :link(:filler),
    "{fillers}|partie|section|chapitre",
    "article 1 de * Loi",
    "external 1",
  )
  trial.check(
    :link(:title),
    "autre loi|Tarif des douanes|Régime de pensions du Canada",
    "l’article 1 de *",
    "external 1",
  )
  trial.check(:link(:here), "Présent|Présente|Présents|Présentes", "article 1 de * Loi", "1")
  units = "heure|heures|jour|jours|semaine|semaines|mois|an|ans|année|années|%|pour cent|$|dollars"
  trial.check(:link(:unit), units, "l’article 1 ou 3 *", "1")
  trial.check(:link(:annex), "ANNEXE", "x\n*\n1 Le présent article", "Schedule item 1")
  trial.check(
    :link(:partition),
    "PARTIE",
    "x\nANNEXE\n1 A\n* 2\n1 Le présent article",
    "Schedule Part 2 item 1",
  )
  trial.check(:labeled(:schedule), "annexe|annexes", "* 2", "Schedule 2")
  trial.check(
    :relative(:this, :schedule),
    "présente annexe",
    "x\nANNEXE\narticle 2 de la *",
    "Schedule item 2",
  )
  trial.check(
    :relative(:that, :schedule),
    "cette annexe|même annexe",
    "annexe 1, article 2 de *",
    "Schedule 1 Schedule 1 item 2",
  )
  trial.check(:link(:the), "la|l’", "* annexe", "Schedule")
  trial.check(
    :labeled(:definition),
    "définition de |définition d’|définition du terme ",
    "la *abeille à l’article 1",
    "1 \"abeille\"",
  )
  locations = "à l’|au|de l’|du|figurant à l’|figurant au|prévue à l’|prévue au"
  trial.check(:link(:location), locations, "la définition de abeille * article 1", "1 \"abeille\"")
  amends =
    ["é", "ée", "és", "ées"].map(it => "remplac{it} par ce qui suit|").join("") + "par adjonction"
  trial.check(:link(:amends), amends, "* :\n9 Le présent article", "2(2)(b)(ii)(B)(II) quoted 9")
  trial.check(
    :link(:fragment),
    "intertitre|intertitres|titre|passage",
    "par adjonction du * :\nDroits\n(III) La présente subdivision\nANNEXE\n",
    "2(2)(b)(ii)(B)(III)",
  )
  trial.check(:link(:english), "version anglaise", "l’article 1 de la * du Code", "external 1")
  trial.check(:link(:french), "version française", "l’article 1 de la * du Code", "external 1")
  trial.check_alone("French version only")
  trial.check_means("s’entend|désigne|signifie|comprend")
  trial.check(:link(:part), "partie|section", "article 2 de la * 3 de l’annexe", "Schedule item 2")
  trial.check_all_were_tried()
}

test "each built-in table has every relation at every level" {
  all = parse(each(english, french)).by_first_key.values().flat_map(it => it)
  meaning = Meaning.relative(each(Relation.all), each(labels.levels))
  expect all.any(phrase => phrase.meaning == meaning)
}
