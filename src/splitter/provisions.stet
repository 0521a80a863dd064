// Decides whether a line's labels start a provision, or are only wrapped words.
part of splitter

// Returns false if the first line doesn't start a provision.
fn Splitter.open_single(edit self, lines: [Line]) -> Bool {
  line = lines[0]
  opening = read_opening(line.text) else return false
  if not @is_provision(line.text, opening) { return false }
  if opening.section_number() is some(number) and @is_in_definition(number, opening, lines) {
    return false
  }

  @open(opening, line)
  true
}

// How far past the last section a number can be, and still look like part of the sequence.
const near_sections = 5

// The number of the latest section or item. While that may be a quoted one, `amending` is the
// bill's own last section.
type Sections { latest: Int = 0, amending: Int? = none }

fn Sections.count(edit self, number: Int, follows_amendment: Bool) {
  if follows_amendment {
    @amending = @latest
  } else if comes_soon_after(number, @amending) and not comes_soon_after(number, @latest) {
    @amending = none
  }

  @latest = number
}

fn Sections.is_near(self, number: Int) -> Bool {
  comes_soon_after(number, @latest) or comes_soon_after(number, @amending)
}

fn comes_soon_after(number: Int, section: Int?) -> Bool {
  section is some(earlier) and 0 <= number - earlier <= near_sections
}

fn Splitter.has_capital(self, opening: Opening) -> Bool {
  is_item =
    @schedule is not none and opening.labels.size == 1 and opening.section_number() is not none
  starts_sentence(opening.rest) or (is_item and schedules.counts_as_capital(opening.rest))
}

// A wrapped line can start with a number too, as in "30 days". So a section needs two signs of
// three.
fn Splitter.is_section(self, number: Int, opening: Opening) -> Bool {
  // A sentence may end with a number too, as in "set out in Schedule 2."
  ends_it = @flow == :mid_sentence and opening.rest.is_empty()
  signs = [
    @flow != :mid_sentence or @is_next_in_plain_list(number),
    (opening.has_period and not ends_it) or opening.labels.size > 1 or @has_capital(opening),
    @sections.is_near(number),
  ]
  signs.count(sign => sign) >= 2
}

// A schedule's items may have neither capitals nor periods, as in "1 apples" and "2 pears". Such a
// list may have "2,4-D" too, so that only has a capital if an earlier item has a real one.
fn Splitter.is_next_in_plain_list(self, number: Int) -> Bool {
  @schedule is some(schedule)
    and number - @sections.latest <= 1
    and @layout.passages.last() is some(item)
    and item.level() == :section
    and not item.text.is_empty()
    and not starts_sentence(item.text)
    and not (schedule.has_capitalized_item and schedules.counts_as_capital(item.text))
}

// Returns whether a label could be the next of an open list. Nothing is nested yet, so this looks
// past labels such as (i), which may be further in.
fn Splitter.is_next(self, reading: Reading) -> Bool {
  for passage in reverse @layout.passages {
    earlier = passage.label.readings
    if earlier.any(it => it.level == reading.level and sequence.fit(it, reading) == :in_sequence) {
      return true
    }

    if earlier.all(it => not reading.level.is_above(it.level)) { break }
  }

  false
}

fn Splitter.runs_on(self, above: Str, line: Str, is_next: fn(Reading) -> Bool) -> Bool {
  wrapping.runs_on(above, line, @tables.above, @schedule is not none, is_next)
}

// Returns whether the line's label belongs to a reference that began on the lines above.
fn Splitter.is_wrapped_reference(self, line: Str, opening: Opening) -> Bool {
  if @flow == :mid_sentence {
    above = @layout.passages.last()?.last_words() else @layout.preamble
    @runs_on(above, line, it => @is_next(it))
  } else {
    // These lines may be a heading, such as "Application of section".
    not @has_capital(opening) and @runs_on(@loose.text, line, it => @is_next(it))
  }
}

fn Splitter.is_provision(self, line: Str, opening: Opening) -> Bool {
  if @quoting == :at_colon { return true }
  if opening.section_number() is some(number) and not @is_section(number, opening) { return false }

  not @is_wrapped_reference(line, opening)
}
