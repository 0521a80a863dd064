// Infers the nesting from the sequence of labels.
//
// Each way to read all the labels has a cost, which measures how badly numbered it would make the
// bill. The cheapest wins, so a neighbor on either side can settle a label. If the cheapest ways
// disagree about a label, it's ambiguous.
import ./addresses { Address, can_follow, goes_inward }
import ./labels { Label, Level, Reading }

// What the text before a label suggests about it.
pub type Lead =
  | opens_list  // It ends with a colon, so this label should be nested in it.
  | ends_item   // It ends with a semicolon, so this label shouldn't be.
  | silent

pub data Entry { label: Label, lead: Lead = :silent }

// Where a label went. `rival` is its other address, if its neighbors didn't settle it.
pub data Placement { address: Address, rival: Address? }

// Punctuation outweighs one label that's missing from a list, but not a list that lacks its first.
const skipped_label_cost = 2
const late_start_cost = 2
const punctuation_cost = 3
const going_back_cost = 6

// The latest ordinal in each list that's open, by level. Decimals are left out, so an inserted
// provision leaves its list as it was for the labels that come after it.
type OpenLists { ordinals: [Int?; 6] = [none; 6] }

fn OpenLists.after(self, reading: Reading) -> OpenLists {
  var ordinals = @ordinals
  for level in Int(reading.level)..ordinals.size { ordinals[level] = none }
  ordinals[Int(reading.level)] = reading.ordinal
  OpenLists { ordinals }
}

fn OpenLists.cost(self, reading: Reading, lead: Lead) -> Int {
  // A number has just one reading, so it has nothing to settle.
  if reading.level is :section | :subsection { return 0 }

  is_nested = @ordinals[Int(reading.level)..].all(ordinal => ordinal is none)
  defies_punctuation = match lead {
    :opens_list => not is_nested
    :ends_item => is_nested
    :silent => false
  }

  sequence_cost(@ordinals[Int(reading.level)], reading)
    + if defies_punctuation { punctuation_cost } else { 0 }
}

fn sequence_cost(latest: Int?, reading: Reading) -> Int {
  // (c) should come after (b), and (c.1) after (c).
  expected = if reading.insertion.is_empty() { reading.ordinal - 1 } else { reading.ordinal }
  skipped = expected - (latest else 0)
  if skipped < 0 { return going_back_cost }

  skipped * skipped_label_cost + if latest is none and skipped > 0 { late_start_cost } else { 0 }
}

// The states that are possible between two labels, each with the lowest cost of getting there.
type Layer = Map<OpenLists, Int>

// Returns the layer before each label, and the one after the last.
fn all_layers(entries: [Entry]) -> List<Layer> {
  var layers: List<Layer> = [Map.of_pairs([(OpenLists {}, 0)])]
  for at, entry in entries {
    var next = Map<OpenLists, Int>()
    for lists, so_far in layers[at] {
      for reading in entry.label.readings {
        cost = so_far + lists.cost(reading, entry.lead)
        edit lowest = next.get_or_insert(lists.after(reading), cost)
        lowest = min(lowest, cost)
      }
    }

    layers.push(next)
  }

  layers
}

// Returns the readings that lead from a state into `next` at the lowest cost.
fn best_readings(lists: OpenLists, so_far: Int, entry: Entry, next: Layer) -> List<Reading> {
  entry.label.readings.filter(reading => {
    next.get(lists.after(reading)) == so_far + lists.cost(reading, entry.lead)
  })
}

// Keeps only the states that one of the cheapest ways passes through.
fn best_layers(entries: [Entry]) -> List<Layer> {
  var layers = all_layers(entries)
  lowest = layers[entries.size].values().min() else panic("every label has a reading")
  layers[entries.size].retain((_, cost) => cost == lowest)

  for at, entry in reverse entries {
    layers[at] = Map.of_pairs(
      layers[at]
        .map((lists, cost) => (lists, cost))
        .filter(((lists, cost)) => not best_readings(lists, cost, entry, layers[at + 1]).is_empty())
    )
  }

  layers
}

// Gives each label a different address. An ambiguous one takes an address that `is_preferred`
// accepts if it can, and is otherwise a letter.
pub fn place(entries: [Entry], is_preferred: fn(Address) -> Bool) -> List<Placement> {
  claim result.size == entries.size
  claim is_outline(result)

  layers = best_layers(entries)
  var placements = List<Placement>(), copies = Map<Address, Int>()
  var lists = OpenLists {}, here = Address {}, others = Map<OpenLists, Address>()

  for at, entry in entries {
    invariant placements.size == at and is_outline(placements)
    invariant here == address_before(placements, at) and goes_inward(here.steps)

    choices = kept_readings(lists, layers[at], entry, layers[at + 1])
    chosen = choices.first_where(it => is_preferred(next_address(here, it, copies))) else choices[0]
    var next = Map<OpenLists, Address>()
    for reading in choices {
      if reading.level != chosen.level {
        next[lists.after(reading)] = next_address(here, reading, copies)
      }
    }

    others = follow_others(others, layers[at], entry, layers[at + 1], next)
    rival = copy others.values().first_where(it => it.level() != chosen.level)
    address = next_address(here, chosen, copies)
    copies.increment(here.go_to(chosen))
    placements.push(Placement { address, rival })
    lists = lists.after(chosen)
    here = address
    _ = others.swap_remove(lists)
  }

  placements
}

// The cheapest ways that weren't chosen, each with the address that it gave the latest label. They
// may have nested the earlier labels differently too.
type Others = Map<OpenLists, Address>

// Takes each of them past one more label, and adds it to `moved`.
fn follow_others(
  others: Others,
  layer: Layer,
  entry: Entry,
  next: Layer,
  take moved: Others,
) -> Others {
  for lists, address in others {
    for reading in kept_readings(lists, layer, entry, next) {
      _ = moved.get_or_insert(lists.after(reading), address.go_to(reading))
    }
  }

  moved
}

fn kept_readings(lists: OpenLists, layer: Layer, entry: Entry, next: Layer) -> List<Reading> {
  so_far = layer.get(lists) else panic("we only move to states that were kept")
  best_readings(lists, so_far, entry, next)
}

fn next_address(here: Address, reading: Reading, copies: Map<Address, Int>) -> Address {
  here.go_to(reading, (copies.get(here.go_to(reading)) else 0) + 1)
}

pub spec fn address_before(placements: [Placement], at: Int) -> Address {
  if 0 < at <= placements.size { placements[at - 1].address } else { Address {} }
}

pub spec fn is_outline(placements: [Placement]) -> Bool {
  every at, it in placements { can_follow(it.address, address_before(placements, at)) }
}
