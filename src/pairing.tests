import ./bills { Bill }
import ./samples

fn pairs_of(english: Str, french: Str) -> List<Pair> {
  (first, second) =
    Bill { english: samples.english(english), french: samples.french(french) }.nested()
  pair(first.positions, second.positions)
}

// Takes labels with spaces between them, and marks those that only one version has.
fn paired(english: Str, french: Str) -> Text {
  pairs_of(english.replace(" ", " Text.\n"), french.replace(" ", " Texte.\n"))[1..]
    .map(it => {
      mark = if it.french is none { "E:" } else if it.english is none { "F:" } else { "" }
      "{mark}{it.address.written()}"
    })
    .join(" ")
}

test "French brackets pair with English ones" {
  expect paired("1 (1) (a) (i) (b)", "1 (1) a) (i) b)") == "1 1(1) 1(1)(a) 1(1)(a)(i) 1(1)(b)"
}

test "an inserted provision doesn't shift the later ones" {
  expect paired("1 1.1 (a) 2 3", "1 2 2.1 3") == "1 E:1.1 E:1.1(a) 2 F:2.1 3"
  expect paired("1 (h) (h.1) (i) (j)", "1 h) i) j)") == "1 1(h) E:1(h.1) 1(i) 1(j)"
  expect paired("1 1.1 2", "1 1.10 2") == "1 E:1.1 F:1.10 2"
}

test "provisions without partners keep the order of their text" {
  expect paired("5 5.9 5.10 (a) 6", "5 6") == "5 E:5.9 E:5.10 E:5.10(a) 6"
  expect paired("5 6", "5 5.11 5.2 6") == "5 F:5.11 F:5.2 6"
}

test "provisions without partners stay under their parents" {
  expect paired("1 (a) (i) (ii) (c)", "1 a) b) c)") == "1 1(a) E:1(a)(i) E:1(a)(ii) F:1(b) 1(c)"
  expect paired("1 (a) (b) (c)", "1 a) (i) c)") == "1 1(a) F:1(a)(i) E:1(b) 1(c)"
  expect paired("1 (1) (a)", "1 a)") == "1 F:1(a) E:1(1) E:1(1)(a)"
}

test "an ambiguous label takes the reading of the other version" {
  expect paired("1 (h) (i)", "1 h) (i) (ii)") == "1 1(h) 1(h)(i) F:1(h)(ii)"
  expect paired("1 (h) (i) (ii)", "1 h) (i)") == "1 1(h) 1(h)(i) E:1(h)(ii)"
}

type Count = Int where 0 <= it <= 11
type Letters = Int where 1 <= it <= 40

test "wherever a decimal is inserted, all the rest pair as they did" (
  letters: Letters,
  numerals: List<Count>,
  place: u16,
) {
  var stems = List<Text>()
  for ordinal in 1..=letters {
    stems.push("abcdefghijklmnopqrstuvwxyz"[(ordinal - 1) % 26..][..1].repeat(1 + ordinal / 27))
    count = if numerals.is_empty() { 0 } else { numerals[ordinal % numerals.size] }
    for numeral in "i ii iii iv v vi vii viii ix x xi".words().list()[..count] {
      stems.push(numeral)
    }
  }

  plain = stems.map(stem => "({stem})")
  before = pairs_of(plain.join("\n"), plain.join("\n"))

  // The new provision goes after the whole of the one that it's named for.
  named = Int(place) % stems.size + 1
  depth = before[named].address.steps.size
  var at = named + 1
  while at < before.size and before[at].address.steps.size > depth { at += 1 }
  amended = plain[..at - 1] + ["({stems[named - 1]}.1)"] + plain[at - 1..]

  after = pairs_of(amended.join("\n"), plain.join("\n"))
  expect after.size == before.size + 1
  for position, it in after {
    expect it.english == position
    expect it.french
      == if position == at { none } else if position < at { position } else { position - 1 }
  }
}
