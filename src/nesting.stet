// Infers the nesting from the sequence of labels.
//
// Each way to read all the labels has a cost, which measures how badly numbered it would make the
// bill. The cheapest wins, so a neighbor on either side can settle a label. If the cheapest ways
// disagree about a label, it's ambiguous.
part proofs/nesting

import ./addresses { Address, can_follow, goes_inward }
import ./labels { Label, Level, Reading }
import ./sequence

// What the text before a label suggests about it.
pub type Lead =
  | opens_list  // It ends with a colon, so this label should be nested in it.
  | ends_item  // It ends with a semicolon, so this label shouldn't be.
  | ends_range  // It's the "to" of "(i) to (v) [Repealed]", so this label stays at the same level.
  | ends_definition  // It ends with a definition's bracketed term, so this label is outside that.
  | opens_quotation  // It introduces quoted provisions, which may start at any label.
  | silent

pub data Entry { label: Label, lead: Lead = :silent }

// Where a label went. `rival` is its other address, if its neighbors didn't settle it.
pub data Placement { address: Address, rival: Address? }

// Punctuation outweighs one label that's missing from a list, but not a list that lacks its first.
const skipped_label_cost = 2
const late_start_cost = 2
const punctuation_cost = 3
const going_back_cost = 6

// This outweighs any real bill's gaps, so that a range's neighbors settle both of its ends
// together.
const split_range_cost = 1_000_000

// The latest label in each list that's open, from the outside in.
pub data OpenLists { latest: List<Reading> = [] }

pub fn OpenLists.after(self, reading: Reading) -> OpenLists {
  claim never panics
  claim ends_at(result, reading.level) and result.latest.last() == reading
  claim every at, it in @latest {
    if at <= it.depth() < reading.depth() { result.latest.has(it) }
  }

  // At most one list is open at each depth, so those outside this one are among the first few.
  var latest = @latest.first_items(reading.depth()).filter(it => it.depth() < reading.depth())
  latest.push(reading)
  OpenLists { latest }
}

fn OpenLists.cost(self, reading: Reading, lead: Lead) -> Int {
  claim result == faults(self, reading, lead)

  // Only a letter or a numeral can have a second reading to settle.
  if reading.level.is_above(:paragraph) { return 0 }

  is_nested = @latest.all(it => it.depth() < reading.depth())
  defies_punctuation = match lead {
    :opens_list => not is_nested
    :ends_item => is_nested
    :ends_definition | :silent => false
    :opens_quotation => return first_quoted_cost(reading)
    :ends_range => return if @latest.last()?.level == reading.level { 0 } else { split_range_cost }
  }

  sequence_cost(@before(reading), reading) + if defies_punctuation { punctuation_cost } else { 0 }
}

fn OpenLists.before(self, reading: Reading) -> Reading? {
  @latest.first_where(it => it.depth() == reading.depth())
}

// This only breaks a tie, toward the lower count. So (i) and (x) are numerals, and (l) and (c)
// letters.
fn first_quoted_cost(reading: Reading) -> Int {
  if reading.level is :paragraph | :clause { 1 } else if reading.ordinal < 50 { 0 } else { 2 }
}

// Where a quotation might end, numbers count too. Another Act's may be far from the bill's, so a
// jump weighs no more than going back does.
pub fn OpenLists.cost_with_numbers(self, reading: Reading, lead: Lead) -> Int {
  if reading.level is not (:section | :subsection) or lead == :ends_range {
    return @cost(reading, lead)
  }

  latest = @before(reading)
  if reading.ordinal - (latest?.ordinal else 0) > going_back_cost { return going_back_cost }

  min(sequence_cost(latest, reading), going_back_cost)
}

fn sequence_cost(latest: Reading?, reading: Reading) -> Int {
  // (c) should come after (b), and (c.1) after (c).
  expected = if reading.insertion.is_empty() { reading.ordinal - 1 } else { reading.ordinal }
  skipped = expected - (latest?.ordinal else 0)
  if skipped < 0 or (skipped == 0 and sequence.fit(latest, reading) != :in_sequence) {
    return going_back_cost
  }

  skipped * skipped_label_cost + if latest is none and skipped > 0 { late_start_cost } else { 0 }
}

// The states that are possible between two labels, each with the lowest cost of getting there.
type Layer = Map<OpenLists, Int>

// Returns the layer before each label, and the one after the last.
fn all_layers(entries: [Entry]) -> List<Layer> {
  claim are_all_layers(result, entries, entries.size)

  var layers: List<Layer> = [Map.of_pairs([(OpenLists {}, 0)])]
  for at, entry in entries { layers.push(next_layer(layers[at], entry)) }

  layers
}

fn next_layer(layer: Layer, entry: Entry) -> Layer {
  claim is_next_layer(layer, entry, result)

  var next = Map<OpenLists, Int>()
  for lists, so_far in layer {
    invariant every state, cost in layer {
      _rest.has(state) or are_tried(state, cost, entry.label.readings, entry.lead, next)
    }

    spec before = next
    for at, reading in entry.label.readings {
      invariant are_tried(lists, so_far, entry.label.readings[..at], entry.lead, next)
      invariant every state, cost in before { next.get(state) is some(now) and now <= cost }

      cost = so_far + lists.cost(reading, entry.lead)
      edit lowest = next.get_or_insert(lists.after(reading), cost)
      lowest = min(lowest, cost)
    }
  }

  next
}

// Returns the readings that lead from a state into `next` at the lowest cost.
fn best_readings(lists: OpenLists, so_far: Int, entry: Entry, next: Layer) -> List<Reading> {
  claim every reading: Reading {
    result.has(reading) == leads_on(lists, so_far, reading, entry, next)
  }

  entry.label.readings.filter(reading => {
    next.get(lists.after(reading)) == so_far + lists.cost(reading, entry.lead)
  })
}

// Keeps only the states that one of the cheapest ways passes through.
fn best_layers(entries: [Entry]) -> List<Layer> {
  claim are_best_layers(result, entries)

  var layers = all_layers(entries)
  spec all = layers
  lowest = layers[entries.size].values().min() else panic("every label has a reading")
  layers[entries.size].retain((_, cost) => cost == lowest)

  for at, entry in reverse entries {
    invariant layers.size == all.size and are_pruned_from(at, layers, all, entries, lowest)
    invariant every i in 0..at { identical(layers[i], all[i]) }

    layers[at] = pruned(layers[at], entry, layers[at + 1])
  }

  if not layers[0].has(OpenLists {}) { panic("the cheapest ways start with no list open") }
  proof pruning_keeps_the_best(layers, all, entries, lowest)
  layers
}

fn pruned(layer: Layer, entry: Entry, next: Layer) -> Layer {
  claim is_pruned(result, layer, entry, next)

  var kept = Map<OpenLists, Int>()
  for lists, cost in layer {
    invariant every state, so_far in kept { layer.get(state) == so_far and not _rest.has(state) }
    invariant every state, so_far in layer {
      _rest.has(state)
        or kept.has(state)
          == any it in entry.label.readings { leads_on(state, so_far, it, entry, next) }
    }

    if not best_readings(lists, cost, entry, next).is_empty() { kept[lists] = cost }
  }

  kept
}

// Gives each label a different address. An ambiguous one takes an address that `is_preferred`
// accepts if it can, and is otherwise a letter.
pub fn place(entries: [Entry], is_preferred: fn(Address) -> Bool) -> List<Placement> {
  claim result.size == entries.size
  claim is_outline(result)

  // No other way to read the labels has fewer faults.
  claim is_best(way_of(result), entries)

  // A label is never guessed in silence, and never left open if its neighbors settle it.
  claim every at, it in result {
    (it.rival is not none) == any way: List<Reading> {
      is_best(way, entries) and way[at].level != it.address.level()
    }
  }

  claim every it in result {
    if it.rival is some(rival) { rival.level() != it.address.level() }
  }

  layers = best_layers(entries)
  var placements = List<Placement>(), copies = Map<Address, Int>()
  var lists = OpenLists {}, here = Address {}, others = Map<OpenLists, Address>()

  for at, entry in entries {
    invariant placements.size == at and is_outline(placements)
    invariant here == address_before(placements, at) and goes_inward(here.steps)
    invariant is_kept(way_of(placements), layers, entries)
      and lists == lists_after(way_of(placements))
    invariant are_reached(at, lists, others, layers, entries)
    invariant every i, it in placements { has_true_rival(it, i, layers, entries) }

    if entry.lead == :ends_definition { here = here.outside_definition() }
    choices = kept_readings(lists, layers[at], entry, layers[at + 1])

    // Of two preferred addresses, the inner comes first in the text, as (h)(i) does before (i).
    chosen = choices.last_where(it => is_preferred(next_address(here, it, copies))) else choices[0]
    spec earlier = others
    branches = branch_off(lists, here, choices.filter(it => it != chosen), copies)
    others = follow_others(others, layers[at], entry, layers[at + 1], branches)
    proof reach_one_more(at, lists, earlier, chosen, others, layers, entries)

    rival = copy others.values().first_where(it => it.level() != chosen.level)
    address = next_address(here, chosen, copies)
    proof rival_is_true(
      Placement { address, rival },
      at,
      lists.after(chosen),
      others,
      layers,
      entries,
    )
    proof keep_one_more(way_of(placements), chosen, layers, entries)
    prove way_of(placements + [Placement { address, rival }]) == way_of(placements) + [chosen]
    copies.increment(here.go_to(chosen))
    placements.push(Placement { address, rival })
    lists = lists.after(chosen)
    here = address
    _ = others.swap_remove(lists)
  }

  proof kept_rivals_are_best(placements, layers, entries)
  placements
}

// The cheapest ways that weren't chosen, each with the address that it gave the latest label. They
// may have nested the earlier labels differently too.
type Others = Map<OpenLists, Address>

fn branch_off(
  lists: OpenLists,
  here: Address,
  readings: [Reading],
  copies: Map<Address, Int>,
) -> Others {
  claim have_their_levels(result)
  claim every state: OpenLists {
    result.has(state) == any it in readings { state == lists.after(it) }
  }

  var branches = Map<OpenLists, Address>()
  for reading in readings {
    branches[lists.after(reading)] = next_address(here, reading, copies)
  }

  branches
}

// Takes each of them past one more label, and adds it to `moved`.
fn follow_others(
  others: Others,
  layer: Layer,
  entry: Entry,
  next: Layer,
  take moved: Others,
) -> Others {
  proved require have_their_levels(moved)
  claim have_their_levels(result)
  claim every state: OpenLists {
    result.has(state)
      == ((old moved).has(state)
        or any from, _ in others { steps_to(from, state, layer, entry, next) })
  }

  for lists, address in others {
    invariant have_their_levels(moved)
    invariant every state: OpenLists {
      moved.has(state)
        == ((old moved).has(state) or any from, _ in others {
          not _rest.has(from) and steps_to(from, state, layer, entry, next)
        })
    }

    spec before = moved
    readings = kept_readings(lists, layer, entry, next)
    for at, reading in readings {
      invariant have_their_levels(moved)
      invariant every state: OpenLists {
        moved.has(state)
          == (before.has(state) or any i in 0..at { state == lists.after(readings[i]) })
      }

      _ = moved.get_or_insert(lists.after(reading), address.go_to(reading))
    }
  }

  moved
}

fn kept_readings(lists: OpenLists, layer: Layer, entry: Entry, next: Layer) -> List<Reading> {
  claim every reading: Reading {
    result.has(reading) == stays_kept(lists, reading, layer, entry, next)
  }

  so_far = layer.get(lists) else panic("we only move to states that were kept")
  best_readings(lists, so_far, entry, next)
}

fn next_address(here: Address, reading: Reading, copies: Map<Address, Int>) -> Address {
  claim result.steps.last()?.reading == reading
  claim if goes_inward(here.steps) { goes_inward(result.steps) and can_follow(result, here) }

  here.go_to(reading, (copies.get(here.go_to(reading)) else 0) + 1)
}

pub spec fn address_before(placements: [Placement], at: Int) -> Address {
  if 0 < at <= placements.size { placements[at - 1].address } else { Address {} }
}

pub spec fn is_outline(placements: [Placement]) -> Bool {
  every at, it in placements { can_follow(it.address, address_before(placements, at)) }
}

// A way to read the labels is a reading for each of them.
spec fn way_of(placements: [Placement]) -> [Reading] {
  placements.map(it => it.address.steps.last()?.reading
    else Reading { level: :section, ordinal: 0 })
}

spec fn is_way(way: [Reading], entries: [Entry]) -> Bool {
  way.size == entries.size and every at, reading in way { entries[at].label.readings.has(reading) }
}

spec fn is_best(way: [Reading], entries: [Entry]) -> Bool {
  is_way(way, entries) and every other: List<Reading> {
    if is_way(other, entries) { total_faults(way, entries) <= total_faults(other, entries) }
  }
}

spec fn lists_after(way: [Reading]) -> OpenLists {
  last = way.last() else return OpenLists {}
  lists_after(way[..way.size - 1]).after(last)
}

spec fn total_faults(way: [Reading], entries: [Entry]) -> Int {
  if not 0 < way.size <= entries.size { return 0 }

  at = way.size - 1
  total_faults(way[..at], entries) + faults(lists_after(way[..at]), way[at], entries[at].lead)
}

// The weights are those in NOTES.md.
spec fn faults(lists: OpenLists, reading: Reading, lead: Lead) -> Int {
  opaque
  if reading.level is :schedule | :section | :subsection | :definition { return 0 }
  if lead == :ends_range {
    return if ends_at(lists, reading.level) { 0 } else { 1_000_000 }
  }

  if lead == :opens_quotation {
    is_numeral = reading.level is :subparagraph | :subclause
    return if not is_numeral { 1 } else if reading.ordinal >= 50 { 2 } else { 0 }
  }

  latest = lists.latest.first_where(it => it.depth() == reading.depth())
  missing = reading.ordinal
    - (latest?.ordinal else 0)
    - if reading.insertion.size == 0 { 1 } else { 0 }
  nests = every it in lists.latest { it.depth() < reading.depth() }
  goes_back = missing < 0 or (missing == 0 and not sequence.may_follow(latest, reading))
  var total = if goes_back { 6 } else { 2 * missing }
  if latest is none and missing > 0 { total += 2 }
  if lead == if nests { Lead.ends_item } else { Lead.opens_list } { total += 3 }

  total
}
