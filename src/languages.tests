// Tries bills that name one language's version of an Act.
import ./samples

// A * stands where a version may be named.
table Wording  | english: Str                                  | french: Str                                         | reached: Str {
  the_act      | "section 5 of *the Act"                       | "l’article 5 *de la même loi"                       | "external 5"
  this_act     | "section 1 of *this Act"                      | "l’article 1 *de la présente loi"                   | "1"
  titled       | "section 1 of *the Criminal Code"             | "l’article 1 *du Code criminel"                     | "external 1"
  part         | "section 1 of Part 2 of *the Act"             | "l’article 1 de la partie 2 *de la Loi"             | "external 1"
  shared       | "section 1 or section 2 of *the Act"          | "l’article 1 ou l’article 2 *de la Loi"             | "external 1, external 2"
  resumed      | "sections 1 of *this Act and 9 of *the Code"  | "les articles 1 *de la présente loi et 9 *du Code"  | "1, external 9"
  range        | "from section 1 of *this Act to section 2"    | "de l’article 1 *de la présente loi à l’article 2"  | "1, 2"
  container    | "paragraph (a) of *section 1"                 | "l’alinéa a) *de l’article 1"                       | "1(a)"
  schedule     | "Schedule 1 to *the Act"                      | "l’annexe 1 *de la même loi"                        | "external Schedule 1"
  own_schedule | "the schedule to *this Act"                   | "l’annexe *de la présente loi"                      | "Schedule"
  item         | "item 1 of *the schedule"                     | "l’article 1 *de l’annexe"                          | "Schedule item 1"
  definition   | "the definition bee in section 1 of *the Act" | "la définition de abeille à l’article 1 *de la Loi" | "external 1"
  applied      | "section 1 as to *the Act"                    | "l’article 1 quant à une copie *de la Loi"          | "1"
}

test "a reference reaches the same provisions whether or not it names a version" {
  wording = each(Wording.all)
  (in_english, in_french) = each(
    ("", ""),
    ("the French version of ", "de la version française "),
    ("the English\nversion of ", "de la version\nanglaise "),
  )
  english = "1 A:\n(a) a.\n2 See {wording.english.replace("*", in_english)}.\nSCHEDULE\n1 B."
  french = "1 A :\na) a.\n2 Voir {wording.french.replace("*", in_french)}.\nANNEXE\n1 B."
  expect samples.problems(english, french) == []
  expect samples.shared(english, french) == ["2: {wording.reached}"]
}
