// If a schedule's items start again at 1 in a later Part, each item's label holds its Part too. A
// Part isn't a provision, so it has no address of its own.
import ./labels { Label, Reading }
import ./layout { Layout, Passage }
import ./schedules
import ./spelling { Number }

// The Parts of each schedule that has any, as they were first spelled. The keys are in digits.
pub type Parts { by_schedule: Map<Reading, Set<Number>> }

pub fn Parts.new() -> Parts { Parts { by_schedule: Map() } }

pub fn Parts.add(edit self, schedule: Reading, part: Number) {
  edit known = @by_schedule.get_or_insert(schedules.in_digits(schedule), Set())
  known.add(part.spelled_as_in(known))
}

// A Part that both have keeps this one's spelling.
pub fn Parts.merged_with(self, other: Parts) -> Parts {
  var merged = copy self
  for schedule, known in other.by_schedule {
    for part in known { merged.add(schedule, part) }
  }

  merged
}

// Returns a Part as addresses have it, or none if that schedule isn't addressed by Part.
pub fn Parts.find(self, schedule: Reading, part: Number?) -> Number? {
  (try part).spelled_as_in(try @by_schedule.get(schedules.in_digits(schedule)))
}

// An item of one of the bill's schedules, and the position of its passage.
type Item { position: Int, schedule: Reading, part: Number?, number: Reading }

// A heading above a quoted label is quoted too.
fn items_in(passages: [Passage]) -> List<Item> {
  var items = List<Item>(), latest_schedule: Reading? = none, part: Number? = none
  for position, passage in passages {
    if passage.is_quoted() { continue }

    number = passage.label.readings[0]
    part = passage.part_heading else part
    if number.level == :schedule {
      latest_schedule = schedules.in_digits(number)
      part = none
    } else if number.level == :section and latest_schedule is some(schedule) {
      items.push(Item { position, schedule, part, number })
    }
  }

  items
}

pub fn is_first_item(number: Reading) -> Bool { number == Reading { level: :section, ordinal: 1 } }

// Returns the schedules whose items start again at 1 in a later Part, even after an inserted 0.1.
fn restarted_in(source: Layout) -> Set<Reading> {
  items = items_in(source.passages).filter(it => it.number.ordinal > 0)
  var restarted = Set<Reading>()
  for at, item in items {
    above = items.get(at - 1) else continue
    if is_first_item(item.number) and item.schedule == above.schedule and item.part != above.part {
      restarted.add(item.schedule)
    }
  }

  restarted
}

// Returns the schedules that have Parts, but start again in neither version.
pub fn numbered_throughout(english: Layout, french: Layout) -> Set<Reading> {
  divided = Set.of(english.parts.by_schedule.keys() + french.parts.by_schedule.keys())
  divided.difference(restarted_in(english)).difference(restarted_in(french))
}

// Puts each item's Part in its label, spelled as in `all`.
pub fn label_items(edit source: Layout, all: Parts) {
  for item in items_in(source.passages) {
    reading = item.number.in_part(all.find(item.schedule, item.part))
    source.passages[item.position].label = Label { readings: [reading] }
  }
}
