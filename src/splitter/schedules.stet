// Finds the headings of schedules and of their Parts.
part of splitter

// The schedule that we're in.
type OpenSchedule {
  reading: Reading,              // With its number in digits.
  part_heading: Number? = none,  // The latest, if no label has followed it yet.
  // Since the latest heading, be it the schedule's or a Part's.
  has_capitalized_item: Bool = false,
}

// Returns false if the line isn't a schedule's heading.
fn Splitter.open_schedule(edit self, line: Line) -> Bool {
  reading = schedules.read_heading(line.text, @tables.own) else return false
  @open(Opening { labels: [Label { readings: [reading] }], has_period: false, rest: "" }, line)
  @schedule = OpenSchedule { reading: schedules.in_digits(reading) }
  @sections = Sections {}
  true
}

// Returns false if the line doesn't start a Part of a schedule.
fn Splitter.open_part(edit self, line: Str) -> Bool {
  reading = @schedule?.reading else return false
  part = schedules.read_part_heading(line, @tables.own) else return false
  if @undivided.has(reading) or @must_quote() { return false }

  // Like any line above a schedule's first label, it's one of the schedule's words.
  if @layout.passages.last()?.level() == :schedule { add_words(edit @loose.text, line) }

  @flush()
  @layout.parts.add(reading, part)
  @schedule = OpenSchedule { reading, part_heading: part }
  @sections.latest = 0
  @draft = none
  true
}
