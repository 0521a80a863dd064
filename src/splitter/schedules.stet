// Finds the headings of schedules and of their Parts.
part of splitter

fn Splitter.restart_items(edit self) {
  @last_section = 0
  @has_capitalized_item = false
}

// Returns false if the line isn't a schedule's heading.
fn Splitter.open_schedule(edit self, line: Line) -> Bool {
  reading = schedules.read_heading(line.text, @own_table) else return false
  @open(Opening { labels: [Label { readings: [reading] }], has_period: false, rest: "" }, line)
  @schedule = schedules.in_digits(reading)
  @restart_items()
  @amending_section = none
  true
}

// Returns false if the line doesn't start a Part of a schedule.
fn Splitter.open_part(edit self, line: Str) -> Bool {
  schedule = @schedule else return false
  part = schedules.read_part_heading(line, @own_table) else return false
  if @undivided.has(schedule) or @must_quote() { return false }

  // Like any line above a schedule's first label, it's one of the schedule's words.
  if @layout.passages.last()?.level() == :schedule { add_words(edit @loose.text, line) }

  @flush()
  @layout.parts.add(schedule, part)
  @part_heading = part
  @restart_items()
  @draft = none
  true
}
