// The splitter gives a range such as "2 to 4 [Repealed]" passages only for its two ends. This adds
// those between them.
import ./groups { RangeFault }
import ./labels { Reading }
import ./layout { BadRange, Heading, Layout, Passage }
import ./nesting { Placement }
import ./prose

// `placed` has where each passage is nested.
pub fn fill_ranges(edit source: Layout, placed: [Placement]) {
  for at, passage in replace(edit source.passages, []) {
    if passage.lead != :ends_range {
      source.passages.push(passage)
      continue
    }

    readings = groups.count_out(
      settled_reading(placed[at - 1]),
      settled_reading(placed[at]),
    ) catch fault {
      source.bad_ranges.push(BadRange { line: passage.line, fault })
      source.passages.push(passage)
      continue
    }

    first = source.passages.pop() else panic("a range's first end comes before its last")
    source.passages.append(range_passages(first, passage, readings))
  }
}

fn settled_reading(placement: Placement) -> Reading {
  if placement.rival is not none { fail RangeFault.unsettled }

  placement.address.steps.last()?.reading else panic("a label's address ends with that label")
}

// Returns what a line for each of `readings` would have given. The first has the heading, and the
// last has any words that follow the brackets.
fn range_passages(first: Passage, last: Passage, readings: [Reading]) -> List<Passage> {
  lead = prose.lead_of(first.text)
  end = readings.size - 1
  [Passage { ..first, label: readings[0].label() }]
    + readings[1..end].map(it => Passage {
      ..first,
      label: it.label(),
      lead,
      part_heading: none,
      heading: Heading {},
      starts_quotation: false,
    })
    + [Passage { ..last, label: readings[end].label(), lead }]
}
