import ./samples { addresses, problems, shared }

test "a schedule runs to the next one, and its numbering starts afresh" {
  number = each("", " 1", " 2.1", " IV", " I.1")
  name = "Schedule{number}"
  expect addresses("40 A.\n  SCHEDULE{number}\n1 Ottawa\n2 Hull\n(a) east\nSCHEDULE 9\n1 B")
    == "40|{name}|{name} item 1|{name} item 2|{name} item 2(a)|Schedule 9|Schedule 9 item 1"
}

test "only the word in capitals and its number make a heading" {
  line =
    each("Schedule 1", "schedule", "SCHEDULES", "SCHEDULE 1.", "SCHEDULE OF FEES", "SCHEDULE A")
  expect addresses("1 See\n{line}\n\n2 Two.") == "1|2"
}

test "the lines before a schedule's first label are its words" {
  rest = each("", "1 Ottawa", "(a) Ottawa", "SCHEDULE 2")
  expect samples.english("1 A.\nSCHEDULE 1\n(Section 1)\n\nZones\n{rest}").passages[1].text
    == "(Section 1) Zones"
}

test "a schedule can be missing, repeated or out of sequence" {
  expect problems("1 A.\nSCHEDULE 1\nSCHEDULE 2\n1 B", "1 A.\nANNEXE 1")
    == ["Schedule 2: missing from the French", "Schedule 2 item 1: missing from the French"]
  expect problems("SCHEDULE\nSCHEDULE", "ANNEXE") == [
    "Schedule#2: the English has used this label already",
    "Schedule#2: missing from the French",
  ]
  expect problems("SCHEDULE I\nSCHEDULE III", "ANNEXE I\nANNEXE III") == [
    "Schedule III: out of sequence in the English: it comes after Schedule I",
    "Schedule III: out of sequence in the French: it comes after Schedule I",
  ]
}

const annexed = "SCHEDULE 1\n1 A\n1.1 B\n2 C\n(a) c\nSCHEDULE 1.1\nSCHEDULE II\nSCHEDULE\n1 D"

// Takes the words of section 1 in each version.
fn bills_with(english: Str, french: Str) -> (Text, Text) {
  in_french = samples.translated(annexed).replace("II", "2")
  ("1 See {english}.\n{annexed}", "1 Voir {french}.\n{in_french}")
}

test "schedules and their items are reached, wherever the line wraps" {
  all = "Schedule 1, Schedule 1.1, Schedule II"
  items = "Schedule 1 item 1, Schedule 1 item 1.1, Schedule 1 item 2"
  (english, french, reached) = each(
    ("Schedule 2", "l’annexe II", "Schedule II"),
    ("Schedules I to II", "les annexes 1, 1.1 et 2", all),
    ("from Schedule 1 to Schedule 2", "de l’annexe 1 à l’annexe 2", all),
    ("the schedule to this Act", "l’annexe de la présente loi", "Schedule"),
    ("the schedule of this Act", "l’annexe", "Schedule"),
    ("section 1 of the schedule", "l’article 1 de l’annexe", "Schedule item 1"),
    ("items 1 to 2 of Schedule 1", "les articles 1, 1.1 et 2 de l’annexe 1", items),
    ("from item 1 to item 2 of Schedule 1", "de l’article 1 à l’article 2 de l’annexe 1", items),
    ("paragraph (a) of item 2 of Schedule 1", "l’alinéa 2a) de l’annexe 1", "Schedule 1 item 2(a)"),
    (
      "section 1 of Part 2 and Schedule 1",
      "l’article 1 de la partie 2 et l’annexe 1",
      "1, Schedule 1",
    ),
    (
      "Schedule 1 or item 3 of Schedule 2 to the Code",
      "l’annexe 1 ou l’article 3 de l’annexe 2 du Code",
      "Schedule 1, external Schedule 2 item 3",
    ),
    (
      "item 1 of Schedule 1 or item 3 of Schedule 2 to the Code",
      "l’article 1 de l’annexe 1 ou l’article 3 de l’annexe 2 du Code",
      "external Schedule 1 item 1, external Schedule 2 item 3",
    ),
    (
      "from section 1 of this Act to item 2 of Schedule 1",
      "de l’article 1 de la présente loi à l’article 2 de l’annexe 1",
      "1, Schedule 1 item 2",
    ),
    ("the schedule to that Act", "l’annexe de cette loi", "external Schedule"),
    (
      "item 7 of Schedule V to the Bees Act",
      "l’article 7 de l’annexe V de la Loi",
      "external Schedule V item 7",
    ),
    (
      "Schedule 1 or Schedule 2 to the Code",
      "les annexes 1 et 2 du Code",
      "external Schedule 1, external Schedule 2",
    ),
    (
      "section 1 and Schedule 1 to the Code",
      "l’article 1 et l’annexe 1 du Code",
      "1, external Schedule 1",
    ),
  )
  for at in 0..english.size {
    if at > 0 and english[at] != ' ' { continue }

    (first, second) = bills_with("{english[..at]}\n{english[at..]}", french)
    expect (shared(first, second).join("|"), problems(first, second).size) == ("1: {reached}", 0)
  }
}

test "other schedules and items aren't references" {
  words = each(
    "a schedule",
    "the schedule of fees",
    "the schedules",
    "item 2 of the table",
    "and schedule 30 days",
    "this Schedule",
    "Schedule A",
  )
  (english, french) = bills_with(words, "les annexes, la présente annexe et l’annexe A")
  expect problems(english, french) == []
}

test "a reference to a schedule that isn't there is broken" {
  expect problems("1 See the schedule.\nSCHEDULE 1", "1 Voir l’annexe.\nANNEXE 1") == [
    "1: the English \"schedule\" names Schedule, which that version doesn't have",
    "1: the French \"annexe\" names Schedule, which that version doesn't have",
  ]
}

test "in a schedule, only a bare section number is the bill's" {
  expect shared(
    "1 (1) A.\nSCHEDULE\n1 (1) Subsections (1) and 1(1), this section, section 1 of this Schedule",
    "1 (1) A.\nANNEXE\n1 (1) Paragraphes (1) et 1(1), article 1 de la présente annexe",
  ) == ["Schedule item 1(1): Schedule item 1(1), 1(1), Schedule item 1"]
}

test "the next item isn't the number of the schedule that ends the line above" {
  expect addresses("SCHEDULE\n1 Zones in the schedule\n2 Hull")
    == "Schedule|Schedule item 1|Schedule item 2"
}

test "items need neither capitals nor periods" {
  expect problems(
    "SCHEDULE\n1 apples\n2 pears\n2.1 plums of\n5 kinds",
    "ANNEXE\n1 pommes\n2 poires",
  ) == ["Schedule item 2.1: missing from the French"]
  expect addresses("SCHEDULE\n1 Within\n2 days") == "Schedule|Schedule item 1"
}

// Returns how a schedule is divided if `words` stand at its *, with a * in their place again.
fn divided(lines: [Str], words: Str) -> List<Text> {
  samples.english("SCHEDULE\n1 Benzene\n{lines.join("\n").replace("*", words)}").passages
    .map(it => {
      "{it.label.readings[0].written()}={it.text.replace(words, "*")}"
    })
}

const scraps = [
  "", "2 *", "3 *", "4 *.", "40 *", "2.1 *", "3 *. (bee)", "2 Lead", "3 Tin.", "3 days", "4 kg",
  "(a) x,", "in the schedule", "Use of section", "of section 1 and", "Here,", "bee means",
]

test "after an item's number, a digit or an opening bracket does whatever a capital would" (
  choices: [u8; 5],
) {
  lines = choices.map(it => scraps[it % scraps.size][..])
  words =
    each("1,4-Dioxane", "12-Crown", "1080 Bait", "(4-Chloro)X", "(E)-Butene", "[b]Furan", "\{2}X")
  expect divided(lines, words) == divided(lines, "Toluene")
}

test "a group of three digits is more of an amount, and only a schedule has such items" {
  amount = each("2 000 $", "2\u{a0}500,50 $", "2 000 000", "2 250mg")
  expect addresses("SCHEDULE\n1 Worth\n{amount}") == "Schedule|Schedule item 1"
  expect addresses("1 Benzene\n2 {each("1,4-Dioxane", "(4-Chloro)X")}") == "1"
}

test "such an item doesn't hide the next in a list that has no capitals" {
  (above, words) = (each("", "1 apples\n"), each("2,4-D", "(4-chloro)x"))
  expect addresses("SCHEDULE 1\n1 Lead\nSCHEDULE 2\n{above}2 {words}\n3 pears").ends_with("item 3")
}
