import ./samples

fn texts(bill: Str) -> Text {
  Version.new(samples.english(bill)).provisions[1..]
    .map(it => "{it.address.written()}={it.text}")
    .join("|")
}

test "closing words belong to the provision that opened the list" {
  bill = each(
    "1 Whoever\n(a) errs,\n\nis liable under section\n2. So be it.",
    "1 Whoever\n  (a) errs,\nis liable under section\n2. So be it.",
  )
  expect texts(bill) == "1=Whoever is liable under section 2. So be it.|1(a)=errs,"
}

test "their indent says which list they close" {
  start = "1 A\n  (a) b\n    (i) c,\n"
  expect texts("{start}  d.") == "1=A|1(a)=b d.|1(a)(i)=c,"
  expect texts("{start}d.") == "1=A d.|1(a)=b|1(a)(i)=c,"
}

test "a wrapped line stays with its own provision" {
  expect texts("1 A\n  (a) b,\n  c.") == "1=A|1(a)=b, c."
  expect texts("1 A\n  (a) b\nc.") == "1=A|1(a)=b c."
  expect texts("  1 A,\nb.") == "1=A, b."
}

test "two lists can close one after the other" {
  expect texts("1 A\n  (a) b\n    (i) c,\n  d,\ne.") == "1=A e.|1(a)=b d,|1(a)(i)=c,"
}

test "each provision gets its own closing words, whichever others have some" (closes: [Bool; 4]) {
  var bill = "1 x\n (a) x\n  (i) x\n   (A) x\n    (I) x,\n"
  var expected: List<Text> = ["1=x", "1(a)=x", "1(a)(i)=x", "1(a)(i)(A)=x", "1(a)(i)(A)(I)=x,"]
  gap = each("", "\n")
  for depth in reverse 0..4 {
    if not closes[depth] { continue }

    margin = " ".repeat(depth)
    bill.add("{gap}{margin}end{depth},\n{gap}{margin}more,\n")
    expected[depth].add(" end{depth}, more,")
  }

  expect texts(bill) == expected.join("|")
}

test "definitions follow one another after the opening words" {
  opening = each("In this Act,", "These apply.", "These apply:", "In this Act\n")
  gap = each("\n", "\n\n")
  expect texts(
    "1 {opening}{gap}bee means a bee; (abeille){gap}hive means\n(a) a box. (ruche){gap}Fees\n2 B."
  )
    == "1={opening.trim()}|1 \"abeille\"=bee means a bee; (abeille)|1 \"ruche\"=hive means"
      + "|1 \"ruche\"(a)=a box. (ruche)|2=B."
}

test "a definition can wrap at any of its spaces, whether or not it's the first" {
  words = "bee means one of 2 kinds, under subsection (2) or section 3. It includes a drone. (abeille à miel)"
  above = each("1 In this Act,", "1 These apply.", "1 In this Act,\nant means an ant. (fourmi)")
  for at in 0..words.size {
    if words[at] == ' ' {
      expect texts("{above}\n{words[..at]}\n{words[at..]}")
        == "{texts(above)}|1 \"abeille à miel\"={words}"
    }
  }
}

test "a term may start with a number" {
  words = "{each("1985 Act", "2 way radio")} means that. (terme)"
  expect texts("1 These apply.\n{words}") == "1=These apply.|1 \"terme\"={words}"
}

test "a distant section isn't taken for a definition" {
  words = each("In this section, bee means a bee. (abeille)", "Fees are due. (see below)")
  expect texts("1 One.\n40 {words}") == "1=One.|40={words}"
}

test "a definition has to start a line, after opening words" {
  words = each("In this Act, bee means a\nbee. (abeille)", "Fees are due.\n(see below)")
  expect texts("1 {words}") == "1={words.replace("\n", " ")}"
}

test "a definition keeps its closing words, and nothing after its term" {
  expect texts("1 Here,\n  bee means\n   (a) a drone,\nif alive. (abeille)\nAlso:\n(a) more.")
    == "1=Here, Also:|1 \"abeille\"=bee means if alive. (abeille)|1 \"abeille\"(a)=a drone,|1(a)=more."
}
