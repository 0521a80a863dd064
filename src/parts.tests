// Tries schedules that are divided into Parts.
import ./numbering
import ./samples { problems, shared }

// Which of items 1 to 3 a version has above its first Part, and in each of Parts 1 to 3.
data Schedule { has: [[Bool; 3]; 4], is_roman: Bool, style: Style }

// What follows a Part's heading, and an item's number.
table Style | title: Str   | words: Str {
  bare      | ""           | "Lead"
  spaced    | "\n"         | "Lead\n"
  titled    | "\nMetals"   | "Lead."
  listed    | ""           | "Lead;"
  unended   | "\n\nMetals" | "Lead, and"
}

fn Schedule.written(self, annex: Str, word: Str) -> Text {
  var text = "{annex}\n"
  for part, items in @has {
    if part > 0 { text.add("{word} {@number_of(part)}{@style.title}\n") }
    for at, is_there in items {
      if is_there { text.add("{at + 1} {@style.words}\n") }
    }
  }

  text
}

fn Schedule.number_of(self, part: Int) -> Text {
  if @is_roman { numbering.roman(part).upper_ascii() } else { "{part}" }
}

fn Schedule.address_of(self, part: Int, item: Int) -> Text {
  if part == 0 { "Schedule item {item}" } else { "Schedule Part {@number_of(part)} item {item}" }
}

// Makes one of the two versions start again at 1.
fn restarted(take drawn: [Schedule; 2], is_french: Bool) -> (Schedule, Schedule) {
  for part in [1, 3] {
    drawn[if is_french { 1 } else { 0 }].has[part][0] = true
  }

  (drawn[0], drawn[1])
}

test "an item is missing exactly when the same Part of the other version lacks it" (
  drawn: [Schedule; 2],
  is_french: Bool,
) {
  (english, french) = restarted(drawn, is_french)
  var all = List<Text>(), missing = List<Text>()
  for part in 0..4 {
    for at in 0..3 {
      address = english.address_of(part, at + 1)
      match (english.has[part][at], french.has[part][at]) {
        (false, false) => continue
        (true, false) => missing.push("{address}: missing from the French")
        (false, true) => missing.push("{address}: missing from the English")
        (true, true) => {}
      }

      all.push(address)
    }
  }

  (first, second) = (english.written("SCHEDULE", "PART"), french.written("ANNEXE", "PARTIE"))
  expect samples.addresses(first, second) == "Schedule|{all.join("|")}"
  expect problems(first, second).filter(it => not it.ends_with("it comes after 1")) == missing
}

type PartNumber = Int where 0 <= it <= 3  // A reference names no Part if this is 0.
type ItemNumber = Int where 1 <= it <= 3

// A # stands for an item's number, and a * for any words that name its Part.
table Wording | english: Str                                    | french: Str {
  single      | "item # of *the schedule"                       | "l’article # de *l’annexe"
  divided     | "section # of Division 2 of *the schedule"      | "l’article # de la section 2 de *l’annexe"
  range       | "items # to # of *the schedule to this Act"     | "les articles # à # de *l’annexe de la présente loi"
  from_to     | "from item # to item # of *the schedule"        | "de l’article # de *l’annexe à l’article #"
  repeated    | "item # of *the schedule, despite that section" | "l’article # de *l’annexe, malgré cet article"
}

test "a reference reaches only the item in its own Part, and is broken where that's absent" (
  drawn: [Schedule; 2],
  is_french: Bool,
  named: (PartNumber, ItemNumber),
  wording: Wording,
) {
  (english, french) = restarted(drawn, is_french)
  (part, item) = named

  // Each reference spells the Part as the other version's heading does.
  (in_english, in_french) = if part == 0 {
    ("", "")
  } else {
    ("Part {french.number_of(part)} of ", "la partie {english.number_of(part)} de ")
  }

  first = "1 See {wording.english.replace("#", "{item}").replace("*", in_english)}.\n"
    + english.written("SCHEDULE", "PART")
  second = "1 Voir {wording.french.replace("#", "{item}").replace("*", in_french)}.\n"
    + french.written("ANNEXE", "PARTIE")
  expect shared(first, second) == ["1: {english.address_of(part, item)}"]
  expect problems(first, second).count(it => it.starts_with("1:"))
    == [english, french].count(it => not it.has[part][item - 1])
}
