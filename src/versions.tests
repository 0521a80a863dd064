import ./samples

fn texts(bill: Str) -> Text {
  Version.new(samples.english(bill)).provisions[1..]
    .map(it => "{it.address.written()}={it.text}")
    .join("|")
}

test "closing words belong to the provision that opened the list" {
  bill = each(
    "1 Whoever\n(a) errs,\n\nis liable under section\n2. So be it.",
    "1 Whoever\n  (a) errs,\nis liable under section\n2. So be it.",
  )
  expect texts(bill) == "1=Whoever is liable under section 2. So be it.|1(a)=errs,"
}

test "their indent says which list they close" {
  start = "1 A\n  (a) b\n    (i) c,\n"
  expect texts("{start}  d.") == "1=A|1(a)=b d.|1(a)(i)=c,"
  expect texts("{start}d.") == "1=A d.|1(a)=b|1(a)(i)=c,"
}

test "a wrapped line stays with its own provision" {
  expect texts("1 A\n  (a) b,\n  c.") == "1=A|1(a)=b, c."
  expect texts("1 A\n  (a) b\nc.") == "1=A|1(a)=b c."
  expect texts("  1 A,\nb.") == "1=A, b."
}

test "two lists can close one after the other" {
  expect texts("1 A\n  (a) b\n    (i) c,\n  d,\ne.") == "1=A e.|1(a)=b d,|1(a)(i)=c,"
}

test "each provision gets its own closing words, whichever others have some" (closes: [Bool; 4]) {
  var bill = "1 x\n (a) x\n  (i) x\n   (A) x\n    (I) x,\n"
  var expected: List<Text> = ["1=x", "1(a)=x", "1(a)(i)=x", "1(a)(i)(A)=x", "1(a)(i)(A)(I)=x,"]
  gap = each("", "\n")
  for depth in reverse 0..4 {
    if not closes[depth] { continue }

    margin = " ".repeat(depth)
    bill.add("{gap}{margin}end{depth},\n{gap}{margin}more,\n")
    expected[depth].add(" end{depth}, more,")
  }

  expect texts(bill) == expected.join("|")
}
