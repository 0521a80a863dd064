import ./layout
import ./outline
import ./versions

fn problems_of(english: Str, french: Str) -> List<Text> {
  (first, second) = versions.read_both(layout.split(english), layout.split(french))
  review(first, second).flat_map(row => {
    row.problems.map(problem => "{row.address.written()}: {outline.describe(problem)}")
  })
}

// Takes labels with spaces between them.
fn problems_of_labels(english: Str, french: Str) -> List<Text> {
  problems_of("{english} ".replace(" ", " Text.\n"), "{french} ".replace(" ", " Texte.\n"))
}

test "a gap that the other version fills is reported once" {
  expect problems_of_labels("1 (a) (b) (c)", "1 a) c)") == ["1(b): missing from the French"]
}

test "a gap in both versions is reported" {
  expect problems_of_labels("1 (2) 3", "1 (2) 3") == [
    "1(2): out of sequence in the English: it starts its list",
    "1(2): out of sequence in the French: it starts its list",
    "3: out of sequence in the English: it comes after 1",
    "3: out of sequence in the French: it comes after 1",
  ]
}

test "a repeated label is reported, and the later ones still pair" {
  expect problems_of_labels("1 (a) (b) (c) (d)", "1 a) b) b) d)") == [
    "1(b)#2: missing from the English",
    "1(b)#2: the French has used this label already",
    "1(c): missing from the French",
  ]
}

test "provisions in a different order are reported" {
  expect problems_of_labels("1 (a) (b) (c)", "1 a) c) b)") == [
    "1(b): out of sequence in the French: it comes after (c)",
    "1(c): comes after 1(b) in the English, but before it in the French",
  ]
  expect problems_of_labels("5 5.11 5.2", "5 5.2 5.11")
    == ["5.2: comes after 5.11 in the English, but before it in the French"]
}
