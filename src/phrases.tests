fn meaning_in(source: Str, text: Str) -> Meaning? {
  parse(source).longest(tokens.split(text), _ => true)?.meaning
}

test "a phrase is found whatever its case and accents" {
  expect meaning_in(english, "Subsections (1)") == :labeled(:subsection)
  expect meaning_in(french, each("alinéa a)", "ALINEA a)")) == :labeled(:paragraph)
  expect meaning_in(french, "de l’article") == :link(:of)
  expect meaning_in(english, each("", "sectional", "this")) is none
}

test "the longest phrase wins" {
  expect meaning_in(french, "article précédent") == :relative(:previous, :section)
}

test "a mistake in a table is reported with its line" {
  expect parse("# x\n\nsection") fails BadLine { number: 3, reason: "expected a colon" }
  expect parse("this list: x") fails BadLine { number: 1, reason: "\"this list\" isn't a meaning" }
  expect parse("list: and |") fails BadLine { number: 1, reason: "a phrase is empty" }
}
