// A provision's address is its label and those of the provisions around it, as in 5(2)(b). It
// doesn't depend on the language, or on how many provisions come before it.
import ./labels { Level, Reading }
import ./spelling { Number }

// If a list has the same label twice, the second is copy 2, so that it has its own address.
pub data Step { reading: Reading, copy_number: Int = 1 }

// The empty address stands for the text before the first label.
pub data Address { steps: List<Step> = [] }

// Returns the part of the address that's outside a label's list.
fn Address.above(self, reading: Reading) -> Address {
  claim every step in result.steps { step.reading.depth() < reading.depth() }
  claim if goes_inward(@steps) { result.steps.is_prefix_of(@steps) }

  Address { steps: @steps.filter(step => step.reading.depth() < reading.depth()) }
}

// Returns where a label leads from here. From 5(2)(b)(i), paragraph (c) is 5(2)(c).
pub fn Address.go_to(self, reading: Reading, copy_number: Int = 1) -> Address {
  claim result.steps == @above(reading).steps + [Step { reading, copy_number }]
  claim if goes_inward(@steps) { goes_inward(result.steps) and can_follow(result, self) }

  var address = @above(reading)
  address.steps.push(Step { reading, copy_number })
  address
}

pub fn Address.level(self) -> Level? { @steps.last()?.reading.level }

// Returns an item's Part, if its schedule is addressed that way.
pub fn Address.part(self) -> Number? { (try @steps.last()).reading.part() }

pub fn Address.is_quoted(self) -> Bool { @steps.last()?.reading.is_quoted == true }

// Returns whether this is quoted, and isn't inside another quoted provision.
pub fn Address.is_outermost_quoted(self) -> Bool {
  @is_quoted() and @steps.get(@steps.size - 2)?.reading.is_quoted != true
}

// Returns the provision that opens this one's quotation, or this one if it isn't quoted.
pub fn Address.opener(self) -> Address {
  Address { steps: @steps.filter(step => not step.reading.is_quoted) }
}

// Returns the labels that a quoted provision has in the Act that it's for.
pub fn Address.unquoted(self) -> Address {
  if not @is_quoted() { return self }

  var address = @within(@opener())
  for edit step in address.steps { step.reading.is_quoted = false }
  address
}

pub fn Address.parent(self) -> Address {
  require @steps.size > 0

  Address { steps: @steps[..@steps.size - 1] }
}

// Returns the provision that holds the definition that this one is, or is in, or else this one.
pub fn Address.outside_definition(self) -> Address {
  at = @steps.find_where(step => step.reading.level == :definition) else return self
  Address { steps: @steps[..at] }
}

// Returns the provision of that level that this one is, or is in, without leaving a quotation.
pub fn Address.up_to(self, level: Level) -> Address? {
  at = try @steps.find_where(
    step => step.reading.level == level and step.reading.is_quoted == @is_quoted()
  )
  Address { steps: @steps[..at + 1] }
}

// Returns whether `other` is this provision, or is in it.
pub fn Address.holds(self, other: Address) -> Bool {
  claim result == (other == self or is_inside(other, self))

  @steps.size <= other.steps.size and other.steps[..@steps.size] == @steps
}

// Leaves out the labels of `outer`, if this is in it.
pub fn Address.within(self, outer: Address) -> Address {
  if outer.holds(self) { Address { steps: @steps[outer.steps.size..] } } else { self }
}

pub fn Address.written(self) -> Text {
  if @steps.is_empty() { return "preamble" }

  var text = ""
  for at, step in @steps {
    if at > 0 { text.add(separator(@steps[at - 1].reading, step.reading)) }
    text.add(step.reading.written())
    if step.copy_number > 1 { text.add("#{step.copy_number}") }
  }

  text
}

fn separator(outer: Reading, inner: Reading) -> Text {
  if inner.is_quoted and not outer.is_quoted { return " quoted " }

  match inner.level {
    :section if inner.part() is some(part) => " Part {part.written()} item "
    :section => " item "
    :definition => " "
    else => ""
  }
}

pub spec fn is_inside(inner: Address, outer: Address) -> Bool {
  outer.steps.size < inner.steps.size and inner.steps[..outer.steps.size] == outer.steps
}

pub spec fn is_child(child: Address, parent: Address) -> Bool {
  is_inside(child, parent) and child.steps.size == parent.steps.size + 1
}

pub spec fn goes_inward(steps: [Step]) -> Bool {
  every j in 0..steps.size {
    every i in 0..j { steps[i].reading.depth() < steps[j].reading.depth() }
  }
}

// In an outline, a provision's parent is the provision before it, or one around that.
pub spec fn can_follow(next: Address, previous: Address) -> Bool {
  depth = next.steps.size - 1
  0 <= depth <= previous.steps.size and next.steps[..depth] == previous.steps[..depth]
}
