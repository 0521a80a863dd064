import ./phrases
import ./tokens

fn shown(chain: Chain) -> Text { chain.map(reading => reading.written()).join("") }

fn citation_in(source: Str, text: Str) -> Citation? {
  words = tokens.split(text)
  table = phrases.parse(source)
  var reader = Reader { words, table }
  reader.read_citation()
}

fn cited(source: Str, text: Str) -> Text {
  match citation_in(source, text) {
    none => "nothing"
    some(:defined(term)) => term
    some(:relative(relation, level)) => "{relation.name} {level.name}"
    some(:listed(spans)) =>
      spans.map(it => shown(it.first) + (it.last.map(last => "-{shown(last)}") else "")).join(" ")
  }
}

fn in_english(text: Str) -> Text { cited(phrases.english, text) }
fn in_french(text: Str) -> Text { cited(phrases.french, text) }

fn levels(text: Str) -> List<Level> {
  some(:listed(spans)) = citation_in(phrases.english, text) else panic("no labels")
  spans.flat_map(span => span.first.map(reading => reading.level))
}

test "lists and ranges are read in both languages" {
  expect in_english("paragraphs 5(1)(a) to (c), (e), or (2)(b.1).") == "5(1)(a)-(c) (e) (2)(b.1)"
  expect in_french("alinéas 5(1)a) à c), e) ou (2)b.1).") == "5(1)(a)-(c) (e) (2)(b.1)"
  expect in_english("sections 3–5 and 7.1") == "3-5 7.1"
  expect in_english("sections 5(1) and 6") == "5(1) 6"
  expect in_french("sous-alinéa 5a)(ii)") == "5(a)(ii)"
}

test "a space may come between labels, until the named level" {
  expect in_english("subsection 5 (1) (a) do this") == "5(1)"
  expect in_english("section 5 (a) do this") == "5"
}

test "the word before a label says whether it's a letter or a numeral" {
  expect levels("paragraph (i)") == [:paragraph]
  expect levels("subparagraphs (i) and (v)") == [:subparagraph, :subparagraph]
  expect levels("subparagraph (i)(i)") == [:paragraph, :subparagraph]
  expect levels("subparagraph (i)(A)") == [:subparagraph, :clause]
  expect levels("clause (i)(C)") == [:subparagraph, :clause]
  expect levels("paragraph (a)(i) or (c)") == [:paragraph, :subparagraph, :paragraph]
  expect levels("paragraph (c)(i) or (v)") == [:paragraph, :subparagraph, :subparagraph]
}

test "a list stops where the sentence goes on" {
  expect in_english(each("section 5 or 30 days", "section 5, 10%", "section 5 to a person")) == "5"
  expect in_english(each("subsection (2), 3 members", "subsection (2) or (a) a bee")) == "(2)"
  expect in_french("article 5 à 30 jours") == "5"
}

test "a provision can be named without a label" {
  expect in_english("this section (a) a bee") == "this section"
  expect in_french("paragraphe précédent") == "previous subsection"
  expect in_english(each("that section 5", "section", "section of a road", "")) == "nothing"
}

test "labels are read at their own levels, whichever of them the word names" {
  written = ["5", "(1)", "(h)", each("(i)", "(ii)", "(iv)", "(v)"), "(A)", each("(I)", "(IV)")]
  for first in 0..6 {
    for last in first..6 {
      for named in first..=last {
        expect levels("{labels.levels[named].name} {written[first..last + 1].join("")}")
          == labels.levels[first..last + 1]
      }
    }
  }
}

test "a list is the same with any amount after it, and a unit never takes its first label" {
  (list, unit) = (each("5", "5 et 100", "5 à 7"), each("$", "%", "jours"))
  amount = each("2", "2.5", "2,5", "2,25", "2,000", "2 000", "1 250 000,50")
  expect in_french("articles {list}{each(",", " ou", " à")} {amount} {unit}")
    == in_french("articles {list}")
  expect in_french("cet article {amount} {unit}") == "that section"
  expect in_french("article 5 {unit}") == "5"
}
