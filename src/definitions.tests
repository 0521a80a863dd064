import ./samples

// Each row's address within section 1, and the line of each version, counted from its first
// definition.
fn paired(english: Str, french: Str) -> Text {
  samples.rows("1 Here,\n{english}", "1 Ici :\n{french}")[2..]
    .map(row => {
      lines = [row.english, row.french].map(it => it.map(found => "{found.line - 1}") else "-")
      repeats = row.problems.filter_map(it => if it is :repeated(language) {
        " {language.name}"
      } else {
        none
      })

      "{row.address.written()[2..].replace("\"", "")} {lines.join(" ")}{repeats.join("")}"
    })
    .join("|")
}

test "definitions pair by both of their terms, without case or quotation marks" {
  expect paired("“Bee” means x. (ABEILLE)", "« abeille » X. (\"bee\")") == "bee 1 1"
  expect paired("beer means x. (abeille)", "abeille X. (bee)") == "abeille 1 -|bee - 1"
  expect paired("coast means x. (cote)", "côte X. (coast)") == "cote 1 -|coast - 1"
}

test "two with no partner don't pair, even if they're named alike" {
  expect paired("drone means x. (drone)", "bourdon X. (drone)") == "drone 1 -|drone - 1"
  expect paired("coin means x. (pièce)\ncorner means y. (coin)", "pièce X. (coin)")
    == "coin 1 1|coin 2 -"
}

test "definitions in different provisions don't pair" {
  expect samples.problems("1 A:\nbee means x. (abeille)\n2 B.", "1 A.\n2 B :\nabeille X. (bee)")
    == ["1 \"abeille\": missing from the French", "2 \"bee\": missing from the English"]
}

test "the longest terms pair first" {
  expect paired(
    "bank means x. (banque)\nbank account means y. (banque compte)",
    "banque Compte x. (bank)\nbanque compte Y. (bank account)",
  ) == "bank 1 1|bank account 2 2"
}

test "a term that's defined twice is a repeated label, in whichever language it's repeated" {
  expect paired("bee means x. (abeille)\nBee includes a. (abeille)", "abeille X. (bee)")
    == "bee 1 1|bee#2 2 - english"
  expect paired("bee means x. (abeille)\nbee means y. (reine)", "reine Y. (bee)\nabeille X. (bee)")
    == "bee 1 2|bee#2 2 1 english"
  expect paired("bee means x. (reine)\nqueen means y. (reine)", "reine X. (bee)\nreine Y. (queen)")
    == "bee 1 1|queen 2 2 french"
  expect paired("bee means x. (abeille)\nbee means y. (abeille)", "")
    == "abeille 1 -|abeille#2 2 - english"
}

test "of two that fit one partner, the one that plainly defines its term is paired" {
  expect paired("bee yard means x. (abeille)\nbee means y. (abeille)", "abeille X. (bee)")
    == "bee#2 1 - english|bee 2 1"
}

test "what has no partner stays under its own parent" {
  expect samples.addresses(
    "1 (1) Here,\nant means\n(a) x. (fourmi)\nbee means\n(a) x. (abeille)\nfly means\n(a) x. (mouche)",
    "1 (1) Ici :\nabeille\na) x;\nb) y. (bee)\nfourmi X. (ant)\nguêpe\na) x. (wasp)\n(2) Deux.",
  )
      .replace("1(1) ", "")
      .replace("\"", "")
    == "1|1(1)|ant|ant(a)|wasp|wasp(a)|bee|bee(a)|bee(b)|mouche|mouche(a)|1(2)"
}

test "the partner's term shows where long opening words end" {
  rows = samples.rows(
    "1 In this\nAct,\nunless it says otherwise,\nAct means this,\nor that. (Loi)",
    "1 Ici.\nLoi X. (Act)",
  )
  expect rows[1..].map(it => "{it.english?.line else 0} {it.english?.text else ""} {it.problems}")
    == ["1 In this Act, unless it says otherwise, []", "4 Act means this, or that. (Loi) []"]
}
