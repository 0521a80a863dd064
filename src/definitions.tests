import ./samples

// Each row's address within section 1, and the line of each version, counted from its first
// definition.
fn paired(english: Str, french: Str) -> Text {
  samples.rows("1 Here,\n{english}", "1 Ici :\n{french}")[2..]
    .map(row => {
      lines = [row.english, row.french].map(it => it.map(found => "{found.line - 1}") else "-")
      repeats = row.problems.filter_map(it => if it is :repeated(language) {
        " {language.name}"
      } else {
        none
      })

      "{row.address.written()[2..].replace("\"", "")} {lines.join(" ")}{repeats.join("")}"
    })
    .join("|")
}

test "definitions pair by both of their terms, without case or quotation marks" {
  expect paired("“Bee” means x. (ABEILLE)", "« abeille » X. (\"bee\")") == "bee 1 1"
  expect paired("beer means x. (abeille)", "abeille X. (bee)") == "abeille 1 -|bee - 1"
  expect paired("coast means x. (cote)", "côte X. (coast)") == "cote 1 -|coast - 1"
}

test "two with no partner don't pair, even if they're named alike" {
  expect paired("drone means x. (drone)", "bourdon X. (drone)") == "drone 1 -|drone - 1"
  expect paired("coin means x. (pièce)\ncorner means y. (coin)", "pièce X. (coin)")
    == "coin 1 1|coin 2 -"
}

test "definitions in different provisions don't pair" {
  expect samples.problems("1 A:\nbee means x. (abeille)\n2 B.", "1 A.\n2 B :\nabeille X. (bee)")
    == ["1 \"abeille\": missing from the French", "2 \"bee\": missing from the English"]
}

test "the longest terms pair first" {
  expect paired(
    "bank means x. (banque)\nbank account means y. (banque compte)",
    "banque Compte x. (bank)\nbanque compte Y. (bank account)",
  ) == "bank 1 1|bank account 2 2"
}

test "a term that's defined twice is a repeated label, in whichever language it's repeated" {
  expect paired("bee means x. (abeille)\nBee includes a. (abeille)", "abeille X. (bee)")
    == "bee 1 1|bee#2 2 - english"
  expect paired("bee means x. (abeille)\nbee means y. (reine)", "reine Y. (bee)\nabeille X. (bee)")
    == "bee 1 2|bee#2 2 1 english"
  expect paired("bee means x. (reine)\nqueen means y. (reine)", "reine X. (bee)\nreine Y. (queen)")
    == "bee 1 1|queen 2 2 french"
  expect paired("bee means x. (abeille)\nbee means y. (abeille)", "")
    == "abeille 1 -|abeille#2 2 - english"
}

test "of two that fit one partner, the one that plainly defines its term is paired" {
  expect paired("bee yard means x. (abeille)\nbee means y. (abeille)", "abeille X. (bee)")
    == "bee#2 1 - english|bee 2 1"
}

test "what has no partner stays under its own parent" {
  expect samples.addresses(
    "1 (1) Here,\nant means\n(a) x. (fourmi)\nbee means\n(a) x. (abeille)\nfly means\n(a) x. (mouche)",
    "1 (1) Ici :\nabeille\na) x;\nb) y. (bee)\nfourmi X. (ant)\nguêpe\na) x. (wasp)\n(2) Deux.",
  )
      .replace("1(1) ", "")
      .replace("\"", "")
    == "1|1(1)|ant|ant(a)|wasp|wasp(a)|bee|bee(a)|bee(b)|mouche|mouche(a)|1(2)"
}

test "the partner's term shows where long opening words end" {
  rows = samples.rows(
    "1 In this\nAct,\nunless it says otherwise,\nAct means this,\nor that. (Loi)",
    "1 Ici.\nLoi X. (Act)",
  )
  expect rows[1..].map(it => "{it.english?.line else 0} {it.english?.text else ""} {it.problems}")
    == ["1 In this Act, unless it says otherwise, []", "4 Act means this, or that. (Loi) []"]
}

// Takes the words of section 2 in each version.
fn bills_with(english: Str, french: Str) -> (Text, Text) {
  (
    "1 Here,\narm means x. (arme)\narm in use means\n(a) x;\n(b) y. (arme à l’emploi)\n2 See {english}.",
    "1 Ici :\narme à l’emploi\na) x;\nb) y. (arm in use)\narme X. (arm)\n2 Voir {french}.",
  )
}

test "a reference reaches just the definition or the paragraph that it names" {
  (english, french, reached) = each(
    ("the definition ARM in section 1", "la définition d’arme, à l’article 1", "1 \"arm\""),
    (
      "the definition of “arm in use” in section 1 of this Act",
      "la définition de arme à l’emploi à l’article précédent",
      "1 \"arm in use\"",
    ),
    (
      "paragraphs (a) to (b) of the definition arm in use in section 1",
      "de l’alinéa a) à l’alinéa b) de la définition de « arme à l’emploi » à l’article 1",
      "1 \"arm in use\"(a), 1 \"arm in use\"(b)",
    ),
    (
      "the definition gun in section 1 of the Code",
      "la définition de fusil à l’article 1 du Code",
      "external 1",
    ),
    (
      "paragraphs (a) and (c) to (e) of the definition gun in section 9 of the Code",
      "les alinéas a) et c) à e) de la définition de fusil à l’article 9 du Code",
      "external (a), external 9, external (c) to (e)",
    ),
    ("the definition in section 1", "la définition de l’article 1", "1"),
    ("the definition “arm” as used in section 1", "la définition de arme, sauf à l’article 1", "1"),
  )
  (first, second) = bills_with(english, french)
  expect samples.problems(first, second) == []
  expect samples.shared(first, second) == ["2: {reached}"]
}

test "a reference is broken if its own language doesn't define the term there" {
  (term, section) = each(("fusil", 1), ("arm", 1), ("arme à feu", 1), ("arme", 2))
  words = "définition de {term} à l’article {section}"
  (english, french) = bills_with("nothing", "la {words}")
  expect samples.problems(english, french)[0]
    == "2: the French \"{words}\" names {section} \"{term}\", which that version doesn't have"
}

test "a definition with no partner is reached by its own term, and not by a part of that" {
  (term, is_broken) = each(("red zone", false), ("red", true), ("secteur", true))
  problems = samples.problems(
    "1 Here,\n{each("red zone means", "“red zone” is")} x. (secteur)\n2 The definition {term} in section 1.",
    "1 Ici.\n2 La définition de secteur à l’article 1.",
  )
  expect problems.any(it => it.starts_with("2: the English")) == is_broken
  expect problems.any(it => it.starts_with("2: references differ")) == is_broken
}

test "\"that section\" goes back to the opening words, and never to another definition" {
  bill = "1 In section 2,\nant means section 3. (ant)\nbee means that section. (bee)\nSee that section.\n2 B.\n3 C."
  french = bill.replace("that section", "cet article").replace("section", "article")
  expect samples.shared(bill, french) == ["1: 2", "1 \"ant\": 3", "1 \"bee\": 2"]
}

// Takes each version's definitions. A * stands for the mark that's for that version only.
fn problems_of_marked(english: Str, french: Str) -> List<Text> {
  samples.problems(
    "1 Here,\n{english.replace("*", "(Version anglaise seulement)")}",
    "1 Ici :\n{french.replace("*", "(French version only)")}",
  )
}

test "only a version's own mark, with nothing else in its brackets, needs no partner" {
  term = each("French version only", "Version anglaise", "Version anglaise seulement ici")
  expect problems_of_marked("bee means x. ({term})", "")
    == ["1 \"{term}\": missing from the French"]
  expect problems_of_marked("bee means x. *", "abeille X. (Version anglaise seulement)")
    == ["1 \"Version anglaise seulement\": missing from the English"]
}

test "a mark doesn't excuse other faults, or what's outside its definition" {
  (english, problem) = each(
    ("bee means\n(a) x;\n(e) y. *", "1 *(e): out of sequence in the English: it comes after (a)"),
    ("bee means x. *\nbee means y. *", "1 *#2: the English has used this label already"),
    ("bee means x. *\n(a) x.", "1(a): missing from the French"),
    ("2 Here,\nbee means x. *", "2: missing from the French"),
  )
  expect problems_of_marked(english, "") == [problem.replace("*", "\"Version anglaise seulement\"")]
}

test "a gap is reported if what would fill it isn't called missing" {
  expect problems_of_marked(
    "French version only means\n(a) x;\n(c) z. (mention)",
    "mention\na) x;\nb) y;\nc) z. *",
  ) == ["1 \"French version only\"(c): out of sequence in the English: it comes after (a)"]
}

test "long opening words keep their references, even if a marked definition comes first" {
  (marked, paired) = ("ant means x. (Version anglaise seulement)", "bee means y. (abeille)")
  (first, second) = each((marked, paired), (paired, marked))
  english = "1 In this section,\nand in section 2,\n\n{first}\n\n{second}\n2 B."
  french = "1 Aux articles 1 et 2 :\n\nabeille Y. (bee)\n2 B."
  expect samples.problems(english, french) == []
  expect samples.problems(english, french.replace(" et 2", "")).size == 1
}

test "a list may go on past a marked definition, but not skip a label there" {
  english = "(a) a.\nbee means x. *\nLABEL b."
  expect problems_of_marked(english.replace("LABEL", "(b)"), "a) a.\nb) b.") == []
  expect problems_of_marked(english.replace("LABEL", "(c)"), "a) a.\nb) b.\nc) c.")
    == ["1(b): missing from the English"]
  expect problems_of_marked(english.replace("LABEL", "(c)"), "a) a.\nc) c.").size == 2
}
