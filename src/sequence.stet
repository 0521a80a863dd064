// Whether a label comes where it should in its list.
import ./labels { Reading }

pub type Fit = in_sequence | after_gap | out_of_order

// `previous` is the label before this one in the same list, if there is one.
pub fn fit(previous: Reading?, reading: Reading) -> Fit {
  claim (result == :in_sequence) == may_follow(previous, reading)

  if not reading.has_number() or previous?.has_number() == false { return :in_sequence }

  // Each Part is numbered on its own.
  if previous is some(above) and above.part() != reading.part() { return :in_sequence }

  // An excerpt may start at any section or schedule, and (0.1) may be inserted before (1).
  if previous is none and (reading.level is :schedule | :section or reading.ordinal == 0) {
    return :in_sequence
  }

  before = previous else Reading { level: reading.level, ordinal: 0 }
  if reading.ordinal > before.ordinal {
    is_next = reading.ordinal - 1 == before.ordinal and reading.insertion.is_empty()
    if is_next { :in_sequence } else { :after_gap }
  } else if reading.ordinal == before.ordinal and is_later(before.insertion, reading.insertion) {
    :in_sequence
  } else {
    :out_of_order
  }
}

pub spec fn may_follow(previous: Reading?, reading: Reading) -> Bool {
  if not reading.has_number() { return true }

  before = previous
    else return reading.level is :schedule | :section
      or reading.ordinal == 0
      or is_one_past(0, reading)
  not before.has_number()
    or before.part() != reading.part()
    or is_one_past(before.ordinal, reading)
    or (reading.ordinal == before.ordinal and is_later_decimal(before.insertion, reading.insertion))
}

spec fn is_later_decimal(before: Str, after: Str) -> Bool {
  before < after
    or before.parts('.').map(it => (it.size, it)) < after.parts('.').map(it => (it.size, it))
}

spec fn is_one_past(ordinal: Int, reading: Reading) -> Bool {
  reading.ordinal == ordinal + 1 and reading.insertion == ""
}

// Some drafters count 5.1, 5.11, 5.2 and others count 5.9, 5.10, 5.11, so either order will do.
fn is_later(before: Str, after: Str) -> Bool {
  claim result == is_later_decimal(before, after)

  before < after or as_whole_numbers(before) < as_whole_numbers(after)
}

// Digits sort as a number does if the shorter come first.
fn as_whole_numbers(insertion: Str) -> List<(Int, Text)> {
  insertion.split('.').map(digits => (digits.size, digits))
}
