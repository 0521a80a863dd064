// Tries schedules that are divided into Parts.
import ./numbering
import ./samples { problems, shared, translated }

// Returns the addresses in a schedule that has no problems, without the word "Schedule".
fn items(lines: Str) -> Text {
  bill = "SCHEDULE\n{lines}".replace("*", "It is amended by adding:")
  expect problems(bill, translated(bill)) == []
  samples.addresses(bill, translated(bill)).trim_prefix("Schedule|").replace("Schedule ", "")
}

test "a schedule is addressed by Part only if a later Part starts again at 1" {
  (lines, expected) = each(
    ("PART 1\n1 A\nPART 2\n2 B", "item 1|item 2"),
    ("PART 1\n1 A\nPART 2\n1.1 B", "item 1|item 1.1"),
    ("PART 1\nPART 2\n1 B", "item 1"),
    ("1 A\nPART 1\n1 B", "item 1|Part 1 item 1"),
    ("PART 1\n1 A\nPART 2\n0.1 B\n1 C", "Part 1 item 1|Part 2 item 0.1|Part 2 item 1"),
    ("PART I\n1 a\nPART I.1\n1 b\n(a) c", "Part I item 1|Part I.1 item 1|Part I.1 item 1(a)"),
    ("PART 1\n9 A\nPART 2\n1 B\nPART 3\n30 C", "Part 1 item 9|Part 2 item 1|Part 3 item 30"),
    ("PART 1\n1 A\nPART 2\n1 – 3 [X]", "Part 1 item 1|Part 2 item 1|Part 2 item 2|Part 2 item 3"),
  )
  expect items(lines) == expected
}

test "only the word in capitals and its number head a Part, and only in a schedule" {
  line = each("Part 2", "PART", "PART A", "PART 2 — METALS", "DIVISION 2", "PARTIE 2")
  expect samples.addresses("SCHEDULE\n1 A.\n{line}\n1 B.")
    == "Schedule|Schedule item 1|Schedule item 1#2"
  expect samples.addresses("PART 1\n1 A.\nPART 2\n1 B.") == "1|1#2"
}

test "either version decides for both, one schedule at a time" {
  english = "SCHEDULE I\nPART 1\n1 A\nPART 2\n2 B\nSCHEDULE II\nPART 1\n1 C\nPART 2\n2 D"
  french = "ANNEXE 1\nPARTIE 1\n1 A\nPARTIE 2\n1 B\nANNEXE 2\n1 C\n2 D"
  expect problems(english, french) == [
    "Schedule I Part 2 item 1: missing from the English",
    "Schedule I Part 2 item 2: missing from the French",
  ]
  expect samples.rows(english, french)[1..].filter_map(it => it.english?.text).join("|")
    == "PART 1|A|B|PART 1|C PART 2|D"
}

test "a Part has its own gaps and repeats, however it's spelled" {
  bill = "SCHEDULE\nPART 1\n1 A\n2 B\nPART 2\n1 C\n3 D\nPART II\n3 E"
  expect problems(bill, translated(bill)).filter(it => it.contains("English")) == [
    "Schedule Part 2 item 3: out of sequence in the English: it comes after 1",
    "Schedule Part 2 item 3#2: the English has used this label already",
  ]
}

test "a Part that starts again ends a quotation, but a quoted Part isn't the schedule's" {
  (lines, expected) = each(
    ("PART 1\n1 *\n(c) c.\nPART 2\n1 B.", "Part 1 item 1|Part 1 item 1 quoted (c)|Part 2 item 1"),
    ("1 *\nPART 2\n1 B.\n2 C.", "item 1|item 1 quoted 1|item 2"),
    (
      "PART 1\n1 *\n8 A.\nPART 7\n9 B;\n2 C.\nPART 2\n1 D.",
      "Part 1 item 1|Part 1 item 1 quoted 8|Part 1 item 1 quoted 9|Part 1 item 2|Part 2 item 1",
    ),
  )
  expect items(lines) == expected
}

// Returns what both versions' words reach from section 1, if Part 2 starts at that item.
fn reached(english: Str, french: Str, start: Int) -> Text {
  schedule = "SCHEDULE\nPART 1\n1 A\n2 B\nPART 2\n{start} C\n(a) c\n{start + 1} D\n(a) d"
  (first, second) = ("1 See {english}.\n{schedule}", "1 Voir {french}.\n{translated(schedule)}")
  expect problems(first, second) == []
  shared(first, second).join("|").trim_prefix("1: ").replace("Schedule ", "")
}

test "each end of a range has its own Part, and another Act's Part is passed over" {
  (english, french, expected) = each(
    (
      "from item 2 of Part 1 of the schedule to item 1 of Part II of the schedule",
      "les articles 2 de la partie 1 de l’annexe et 1 de la partie 2 de cette annexe",
      "Part 1 item 2, Part 2 item 1",
    ),
    (
      "from paragraph (a) of item 1 of Part 2 of the schedule to paragraph 2(a)",
      "l’alinéa a) des articles 1 à 2 de la partie 2 de l’annexe",
      "Part 2 item 1(a), Part 2 item 2(a)",
    ),
    (
      "item 1 of Part 2 of the schedule to the Code",
      "l’article 1 de la partie 1 de l’annexe du Code",
      "external item 1",
    ),
  )
  expect reached(english, french, start: 1) == expected
}

test "a Part is passed over if the schedule is numbered throughout" {
  expect reached("item 1 of Part 2 of the schedule", "l’article 1 de l’annexe", start: 3)
    == "item 1"
  expect reached(
    "from item 1 of Part 1 of the schedule to item 3 of Part 2 of the schedule",
    "les articles 1 à 3 de l’annexe",
    start: 3,
  ) == "item 1, item 2, item 3"
}

test "an item's neighbors are in its own Part" {
  bill =
    "SCHEDULE\nPART 1\n1 The next section.\n2 The next section.\nPART 2\n1 The preceding section."
  french = translated(bill)
    .replace("The next section", "L’article suivant")
    .replace("The preceding section", "L’article précédent")
  expect shared(bill, french) == ["Schedule Part 1 item 1: Schedule Part 1 item 2"]
  expect problems(bill, french).count(it => it.ends_with("names no provision from here")) == 4
}

// The rest of this file draws its schedules.

// Which of items 1 to 3 a version has above its first Part, and in each of Parts 1 to 3.
data Schedule { has: [[Bool; 3]; 4], is_roman: Bool, style: Style }

// What follows a Part's heading, and an item's number.
table Style | title: Str   | words: Str {
  bare      | ""           | "Lead"
  spaced    | "\n"         | "Lead\n"
  titled    | "\nMetals"   | "Lead."
  listed    | ""           | "Lead;"
  unended   | "\n\nMetals" | "Lead, and"
}

fn Schedule.written(self, annex: Str, word: Str) -> Text {
  var text = "{annex}\n"
  for part, items in @has {
    if part > 0 { text.add("{word} {@number_of(part)}{@style.title}\n") }
    for at, is_there in items {
      if is_there { text.add("{at + 1} {@style.words}\n") }
    }
  }

  text
}

fn Schedule.number_of(self, part: Int) -> Text {
  if @is_roman { numbering.roman(part).upper_ascii() } else { "{part}" }
}

fn Schedule.address_of(self, part: Int, item: Int) -> Text {
  if part == 0 { "Schedule item {item}" } else { "Schedule Part {@number_of(part)} item {item}" }
}

// Makes one of the two versions start again at 1.
fn restarted(take drawn: [Schedule; 2], is_french: Bool) -> (Schedule, Schedule) {
  for part in [1, 3] {
    drawn[if is_french { 1 } else { 0 }].has[part][0] = true
  }

  (drawn[0], drawn[1])
}

test "an item is missing exactly when the same Part of the other version lacks it" (
  drawn: [Schedule; 2],
  is_french: Bool,
) {
  (english, french) = restarted(drawn, is_french)
  var all = List<Text>(), missing = List<Text>()
  for part in 0..4 {
    for at in 0..3 {
      address = english.address_of(part, at + 1)
      match (english.has[part][at], french.has[part][at]) {
        (false, false) => continue
        (true, false) => missing.push("{address}: missing from the French")
        (false, true) => missing.push("{address}: missing from the English")
        (true, true) => {}
      }

      all.push(address)
    }
  }

  (first, second) = (english.written("SCHEDULE", "PART"), french.written("ANNEXE", "PARTIE"))
  expect samples.addresses(first, second) == "Schedule|{all.join("|")}"
  expect problems(first, second).filter(it => not it.ends_with("it comes after 1")) == missing
}

type PartNumber = Int where 0 <= it <= 3  // A reference names no Part if this is 0.
type ItemNumber = Int where 1 <= it <= 3

// A # stands for an item's number, and a * for any words that name its Part.
table Wording | english: Str                                    | french: Str {
  single      | "item # of *the schedule"                       | "l’article # de *l’annexe"
  divided     | "section # of Division 2 of *the schedule"      | "l’article # de la section 2 de *l’annexe"
  range       | "items # to # of *the schedule to this Act"     | "les articles # à # de *l’annexe de la présente loi"
  from_to     | "from item # to item # of *the schedule"        | "de l’article # de *l’annexe à l’article #"
  repeated    | "item # of *the schedule, despite that section" | "l’article # de *l’annexe, malgré cet article"
}

test "a reference reaches only the item in its own Part, and is broken where that's absent" (
  drawn: [Schedule; 2],
  is_french: Bool,
  named: (PartNumber, ItemNumber),
  wording: Wording,
) {
  (english, french) = restarted(drawn, is_french)
  (part, item) = named

  // Each reference spells the Part as the other version's heading does.
  (in_english, in_french) = if part == 0 {
    ("", "")
  } else {
    ("Part {french.number_of(part)} of ", "la partie {english.number_of(part)} de ")
  }

  first = "1 See {wording.english.replace("#", "{item}").replace("*", in_english)}.\n"
    + english.written("SCHEDULE", "PART")
  second = "1 Voir {wording.french.replace("#", "{item}").replace("*", in_french)}.\n"
    + french.written("ANNEXE", "PARTIE")
  expect shared(first, second) == ["1: {english.address_of(part, item)}"]
  for (version, name) in [(english, "English"), (french, "French")] {
    is_broken = problems(first, second).any(it => it.starts_with("1: the {name}"))
    expect is_broken == not version.has[part][item - 1]
  }

  expect not problems(first, second).any(it => it.contains("references differ"))
}
