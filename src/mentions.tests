import ./phrases

fn mentioned(source: Str, text: Str) -> List<Text> {
  find(text, phrases.parse(source)).map(it => {
    "{if it.is_external { "external " } else { "" }}{text[it.start..it.end]}"
  })
}

fn in_english(text: Str) -> List<Text> { mentioned(phrases.english, text) }
fn in_french(text: Str) -> List<Text> { mentioned(phrases.french, text) }

test "mentions are found in running text" {
  expect in_english("Nothing (a) in 5 of these.") == []
  expect in_english("Despite this section (see subsection (2)), ensure that section 5 applies.")
    == ["this section", "subsection (2)", "section 5"]
}

test "a container is part of the mention" {
  expect in_english("paragraph (a) of subsection (2) of section 5 of this Act")
    == ["paragraph (a) of subsection (2) of section 5"]
  expect in_french("l’alinéa a) du paragraphe (2) de l’article 5 de la présente loi")
    == ["alinéa a) du paragraphe (2) de l’article 5"]
  expect in_english("a breach under section 4 of section 5") == ["section 4", "section 5"]
}

test "another Act's provisions are external" {
  title = each("that Act", "the Access to Information Act", "Part 2 of the Bees (Hives) Act")
  expect in_english("section 5 of {title}, 1999") == ["external section 5 of {title}"]
  expect in_french("l’article 5 du Code criminel") == ["external article 5 du Code"]
  expect in_french("l’article 5 de la même loi") == ["external article 5 de la même loi"]
}

test "not everything after \"of\" is another Act" {
  expect in_english("section 5 of {each("Part 2", "the Minister", "this Act")}") == ["section 5"]
  expect in_french("l’article 5 {each("de la partie 2", "du ministre")}") == ["article 5"]
}

// What stands between two of a title's capitalized words.
const joints = [" ", " and ", " of the ", " at ", " from ", " by ", " with ", ", "]

test "a title of capitalized words is another Act's, whatever joins them" (choices: List<u8>) {
  name = "Bees" + choices.first_items(4).map(it => "{joints[it % joints.size]}Hives").join("")
  cited =
    each("section 1 of", "section 1 of Part II of", "Schedule 1 to", "item 2 of the schedule to")
  mention = "{cited} the {name} {each("Act", "Regulations")}"
  expect in_english("Under {mention}, section 2 applies") == ["external {mention}", "section 2"]
}

test "another Act's short name does what a title does, in any kind of mention" {
  sentence = each(
    "section 1 of the *",
    "section 1 of Part 2 of the French version of the *",
    "section 1 or section 2 of the *",
    "sections 1 of this Act and 2 of the *",
    "the schedule to the * in Schedule 1",
  )
  name = each("other Act", "Customs Tariff", "Canada Pension Plan", "Canada Pension Plan Board Act")
  expect in_english(sentence.replace("*", name))
    == in_english(sentence.replace("*", "Code")).map(it => it.replace("Code", name))

  phrase = each("l’article 1 *", "l’article 1 ou l’article 2 *", "l’annexe * à l’annexe 1")
  nom = each(
    "de l’autre loi",
    "des règlements",
    "du Tarif des douanes",
    "du Régime de pensions du Canada",
  )
  expect in_french(phrase.replace("*", nom))
    == in_french(phrase.replace("*", "du Code")).map(it => it.replace("du Code", nom))
}

test "the same words don't make a title of the rest of a sentence" {
  word = each("at", "from", "by", "with")
  rest = each(
    "Part 2 {word} Order in Council Regulations",
    "Part II {word} the Customs Act",
    "Part II {word} regulations",
    "Part II {word} Order under the regulations",
    "Part 2 and the Customs Tariff",
    "Part 2 and the other Act",
    "the plan",
    "the Tariff",
    "the other party",
  )
  expect in_english("section 1 of {rest}") == ["section 1"]
  expect in_english("section 1 of Part II {word} Schedule 2") == ["section 1", "Schedule 2"]
  expect in_french("l’article 1 {each("du régime", "du tarif", "de l’autre partie")}")
    == ["article 1"]
}

test "one title can serve a list of mentions" {
  expect in_english("section 3, subsection 4(1) or section 7 of the Code")
    == ["external section 3", "external subsection 4(1)", "external section 7 of the Code"]
  expect in_french("à l’article 3 ou au paragraphe 4(1) du Code")
    == ["external article 3", "external paragraphe 4(1) du Code"]

  first = each("Despite section 3,", "section 3 of this Act or", "subsection (3) or")
  expect not in_english("{first} section 7 of the Code")[0].starts_with("external")
}

test "a mention of this bill stays internal, in any case and whatever the sentence goes on to" {
  (english, french) = each(
    ("this Act", "de la présente loi"),
    ("This Act", "de la Présente Loi"),
    ("THESE REGULATIONS", "DU PRÉSENT RÈGLEMENT"),
    ("Part 2", "de la partie 2"),
    ("PART 2 OF THIS ACT", "DE LA PARTIE 2 DE LA PRÉSENTE LOI"),
  )
  (english_rest, french_rest) = each(
    (" and the regulations", " et le règlement"),
    (", the rules", ", les règles"),
    (" and to the agreement", " et à l’accord"),
  )
  expect in_english("section 5 of {english}{english_rest}") == ["section 5"]
  expect in_french("l’article 5 {french}{french_rest}") == ["article 5"]
}

test "a range that repeats its word needs the table's word for \"from\"" {
  text = "from section 1 to section 3"
  expect in_english(text) == ["section 1 to section 3"]
  expect mentioned("section: section\nrange: to", text) == ["section 1", "section 3"]
}
