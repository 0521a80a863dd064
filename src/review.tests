import ./samples { problems }

// Takes labels with spaces between them.
fn problems_of_labels(english: Str, french: Str) -> List<Text> {
  problems("{english} ".replace(" ", " Text.\n"), "{french} ".replace(" ", " Texte.\n"))
}

test "a gap that the other version fills is reported once" {
  expect problems_of_labels("1 (a) (b) (c)", "1 a) c)") == ["1(b): missing from the French"]
}

test "a gap in both versions is reported" {
  expect problems_of_labels("1 (2) 3", "1 (2) 3") == [
    "1(2): out of sequence in the English: it starts its list",
    "1(2): out of sequence in the French: it starts its list",
    "3: out of sequence in the English: it comes after 1",
    "3: out of sequence in the French: it comes after 1",
  ]
}

test "a repeated label is reported, and the later ones still pair" {
  expect problems_of_labels("1 (a) (b) (c) (d)", "1 a) b) b) d)") == [
    "1(b)#2: missing from the English",
    "1(b)#2: the French has used this label already",
    "1(c): missing from the French",
  ]
}

test "provisions in a different order are reported" {
  expect problems_of_labels("1 (a) (b) (c)", "1 a) c) b)") == [
    "1(b): out of sequence in the French: it comes after (c)",
    "1(c): comes after 1(b) in the English, but before it in the French",
  ]
  expect problems_of_labels("5 5.11 5.2", "5 5.2 5.11")
    == ["5.2: comes after 5.11 in the English, but before it in the French"]
}

const english_start = "1 (1) One:\n(a) a;\n(b) b;\n(b.1) new;\n(c) c.\n(2) Two.\n"
const french_start = "1 (1) Un :\na) a;\nb) b;\nb.1) ajout;\nc) c.\n(2) Deux.\n"

// Takes the words of section 2 in each version.
fn problems_of_references(english: Str, french: Str) -> List<Text> {
  problems("{english_start}2 See {english}.", "{french_start}2 Voir {french}.")
}

test "references agree if they reach the same provisions, however they're worded" {
  (english, french) = each(
    ("paragraphs 1(1)(a) to (c)", "les alinéas 1(1)c), a), b) et b.1)"),
    ("paragraph (a) of subsection 1(1)", "l’alinéa 1(1)a)"),
    ("the preceding section and this section", "les articles 1 et 2"),
    ("section 1", "les paragraphes 1(1) et (2)"),
    ("subsections 1(1) and (2)", "le paragraphe 1(1) et le paragraphe 1(2)"),
    ("section 9 of the Criminal Code", "l’article 9 du Code criminel"),
  )
  expect problems_of_references(english, french) == []
}

test "references to different places are reported" {
  expect problems_of_references("subsection 1(1)", "le paragraphe 1(2)") == [
    """
      2: references differ
        only the English reaches 1(1), by "subsection 1(1)"
        only the French reaches 1(2), by "paragraphe 1(2)"
      """,
  ]
}

test "a list that leaves out an inserted provision differs from a range" {
  expect problems_of_references("paragraphs 1(1)(a) to (c)", "les alinéas 1(1)a), b) et c)") == [
    """
      2: references differ
        only the English reaches 1(1)(b.1), by "paragraphs 1(1)(a) to (c)"
      """,
  ]
}

test "nearly the same place isn't the same place" {
  (english, french) = each(
    ("section 1", "le paragraphe 1(1)"),
    ("subsection 1(1)", "les alinéas 1(1)a) à c)"),
    ("section 1 and subsection 1(1)", "l’article 1 et le paragraphe 1(2)"),
    ("section 1", "l’article 1 du Code criminel"),
    ("paragraph (a) of sections 7 to 9 of the Code", "l’alinéa a) des articles 7 et 9 du Code"),
    ("nothing", "l’article 1"),
  )
  found = problems_of_references(english, french)
  expect found.size == 1 and found[0].starts_with("2: references differ")
}

test "a child with no words of its own is the same as all of its children too" {
  (english, french, do_agree) = each(
    ("section 1", "les alinéas 1(1)a) et b) et le paragraphe 1(2)", true),
    ("section 1", "le paragraphe 1(1) et les alinéas 1(2)a) à b)", true),
    ("paragraphs 1(1)(a) to (2)(b)", "l’article 1", true),
    ("paragraphs 1(1)(a) and (b) and subsection 1(2)", "les paragraphes 1(1) à (2)b)", true),
    ("section 1", "l’alinéa 1(1)a) et le paragraphe 1(2)", false),
    ("section 1", "les alinéas 1(1)a) et b)", false),
    ("section 1", "les paragraphes 1(1) et (2) et l’alinéa 1(1)a)", false),
  )
  found = problems(
    "1 (1) (a) A;\n(b) b.\n(2) (a) A;\n(b) b.\n2 See {english}.",
    "1 (1) a) A;\nb) b.\n(2) a) A;\nb) b.\n2 Voir {french}.",
  )
  expect found.map(it => it.lines()[0]).join("|")
    == if do_agree { "" } else { "2: references differ" }
}

test "the same range differs if only one version has an inserted provision" {
  expect problems("1 A.\n1.1 B.\n2 Sections 1 to 2.", "1 A.\n2 Articles 1 à 2.") == [
    "1.1: missing from the French",
    "2: references differ\n  only the English reaches 1.1, by \"Sections 1 to 2\"",
  ]
}

test "a broken reference is reported even if both versions have it" {
  expect problems_of_references("section 7", "l’article 7") == [
    "2: the English \"section 7\" names 7, which that version doesn't have",
    "2: the French \"article 7\" names 7, which that version doesn't have",
  ]
}

test "a backward range and a mention of nothing are reported" {
  expect problems_of_references("sections 2 to 1, the next section", "les articles 1 et 2") == [
    "2: the English \"sections 2 to 1\" runs backward, from 2 to 1",
    "2: the English \"next section\" names no provision from here",
  ]
}

// README.md warns of these. If one comes to be checked, take it out of the warning.
test "Parts and the titles of other Acts aren't checked" {
  (english, french) = each(
    ("1 Part 1 applies.", "1 La partie 2 s’applique."),
    ("PART 1\n1 One.\nPART 2\n2 Two.", "PARTIE 1\n1 Un.\n2 Deux."),
    ("1 See section 5 of the Bees Act.", "1 Voir l’article 5 du Code criminel."),
  )
  expect problems(english, french) == []
}

// README.md warns of these too.
test "some other differences aren't seen" {
  (english, french) = each(
    ("4 Section 1 overrides section 2.", "4 L’article 2 prime l’article 1."),
    ("4 From section 1 to this section.", "4 Les articles 1 et 4."),
    ("Scope of section 1\n4 See section 2.", "Portée de l’article 2\n4 Voir l’article 1."),
    ("4 Nothing.", "4 Voir l’article premier."),
    ("3.1 D.\n3.3 E.", "3.1 D.\n3.3 E."),
    ("4 (1) to 4 (3) [Repealed]", "4 (1) et 4 (2) [Abrogés]"),
    ("4 (1) (a) Paragraph (a) or (2).\n(2) B.", "4 (1) a) L’alinéa a).\n(2) B."),
  )
  expect problems("1 A.\n2 B.\n3 C.\n{english}", "1 A.\n2 B.\n3 C.\n{french}") == []
}

test "the preamble's references are compared too" {
  expect problems("Whereas section 1 says so.\n1 A.", "Attendu que.\n1 A.")
    == ["preamble: references differ\n  only the English reaches 1, by \"section 1\""]
}

test "a missing provision is found in files whose lines end with CR alone" {
  expect problems("1 A.\r2 B.\r3 C.\r", "1 A.\r2 B.\r") == ["3: missing from the French"]
}

test "an invisible character hides neither a label nor a reference" {
  expect problems("1 A.\n\u{feff}2 B.", "1 A.") == ["2: missing from the French"]
  expect problems("1 See sec\u{ad}tion 1.", "1 Rien.")
    == ["1: references differ\n  only the English reaches 1, by \"section 1\""]
}

test "a line can wrap at the hyphen of sous-alinéa" {
  expect problems("1 (a) (i) See subparagraph (i).", "1 a) (i) Voir le sous-\nalinéa (i).") == []
}

test "a missing provision is found when no space follows its label" {
  expect problems("1 (1)One.\n(2)Two.", "1 (1)Un.") == ["1(2): missing from the French"]
}

test "a section is found after a repealed one, and may start with a quotation" {
  expect problems("1 [Repealed]\n2\nTwo.", "1 [Abrogé]") == ["2: missing from the French"]
  expect problems("1 A × B\n2 “Bee” means a bee.", "1 A × B") == ["2: missing from the French"]
}

test "an item isn't taken into the reference that ends the line above" {
  expect problems(
    "1 (a) Under:\n(i) subparagraph (i), or\n(ii) section 1.",
    "1 a) Au titre :\n(i) du sous-alinéa (i),\n(ii) de l’article 1.",
  ) == []
  expect problems(
    "1 (a) Under paragraph (a), if that paragraph\n(i) applies.",
    "1 a) Selon l’alinéa a), si cet alinéa :\n(i) s’applique.",
  ) == []
}

test "a list of references goes on past a description or \"inclusive\"" {
  (english, french) = each(
    ("subsection 1(1) (fees) or (2) (hives)", "le paragraphe 1(1) (droits)"),
    ("subsections 1(1) to (1) inclusive and (2)", "le paragraphe 1(1)"),
  )
  found = problems_of_references(english, french)
  expect found.size == 1 and found[0].contains("only the English reaches 1(2),")
  expect problems_of_references("section 235 (murder) of the Code", "l’article 235 du Code") == []
}

test "this Act isn't taken for another" {
  words = each("SECTION 1 OF THIS ACT", "section 1 of Part 1 and the regulations")
  expect problems_of_references(words, "l’article 1") == []
}

test "the later labels of a list aren't dropped" {
  (english, french) = each(
    ("sections 1 of this Act and 9 of the Code", "les articles 1 de la présente loi et 8 du Code"),
    ("section 1(1)(a) or (2)", "l’article 1(1)a)"),
  )
  found = problems_of_references(english, french)
  expect found.size == 1 and found[0].starts_with("2: references differ")
}

test "an amount isn't a section, and a section isn't an amount" {
  expect problems_of_references("section 1, $2,000", "l’article 1, 2 000 $") == []
  expect problems_of_references("section 1 hours of work", "les heures de l’article 1") == []
}

test "a neighbor can be called \"following\", or be a subparagraph" {
  expect problems("1 See the following section.\n2 B.", "1 Voir l’article suivant.\n2 B.") == []
  found = problems(
    "1 (a) (i) A;\n(ii) the preceding subparagraph;\n(iii) c.",
    "1 a) (i) A;\n(ii) le sous-alinéa suivant;\n(iii) c.",
  )
  expect found.size == 1 and found[0].starts_with("1(a)(ii): references differ")
}

test "two ambiguous labels in a row are shown as the other version has them" {
  start = "1 A\n{"a b c d e f g".words().map(letter => "({letter}) x\n").join("")}"
  expect problems("{start}(h) x\n(i) y\n(i) z", "{start}h) x :\n(i) y;\ni) z.") == [
    "1(h)(i): ambiguous in the English: subparagraph 1(h)(i) or paragraph 1(i)",
    "1(i): ambiguous in the English: paragraph 1(i) or subparagraph 1(i)(i)",
  ]
}
