// Why the search finds the best ways to read the labels, and only those.
part of nesting

// Going forward, no way gets to a state more cheaply than its layer says.

spec fn are_tried(
  lists: OpenLists,
  so_far: Int,
  readings: [Reading],
  lead: Lead,
  next: Layer,
) -> Bool {
  every it in readings {
    next.get(lists.after(it)) is some(cost) and cost <= so_far + faults(lists, it, lead)
  }
}

spec fn is_next_layer(layer: Layer, entry: Entry, next: Layer) -> Bool {
  every lists, cost in layer {
    are_tried(lists, cost, entry.label.readings, entry.lead, next)
  }
}

spec fn are_all_layers(layers: [Layer], entries: [Entry], count: Int) -> Bool {
  0 <= count <= entries.size
    and layers.size == count + 1
    and layers[0].get(OpenLists {}) == 0
    and every at in 0..count { is_next_layer(layers[at], entries[at], layers[at + 1]) }
}

proof fn no_way_is_cheaper(way: [Reading], at: Int, all: [Layer], entries: [Entry]) {
  require are_all_layers(all, entries, entries.size), is_way(way, entries), 0 <= at <= way.size
  decreases at
  claim all[at].get(lists_after(way[..at])) is some(cost)
    and cost <= total_faults(way[..at], entries)

  if at > 0 { no_way_is_cheaper(way, at - 1, all, entries) }
}

proof fn read_one_more(way: [Reading], at: Int, entries: [Entry]) {
  require 0 <= at < way.size <= entries.size
  claim lists_after(way[..at + 1]) == lists_after(way[..at]).after(way[at])
  claim total_faults(way[..at + 1], entries)
    == total_faults(way[..at], entries) + faults(lists_after(way[..at]), way[at], entries[at].lead)
}

// Going back, a state is kept exactly if it leads to one that was. So the ways that pass only
// through kept states are the best ways.

spec fn leads_on(
  lists: OpenLists,
  so_far: Int,
  reading: Reading,
  entry: Entry,
  next: Layer,
) -> Bool {
  entry.label.readings.has(reading)
    and next.get(lists.after(reading)) is some(cost)
    and cost == so_far + faults(lists, reading, entry.lead)
}

spec fn is_pruned(kept: Layer, layer: Layer, entry: Entry, next: Layer) -> Bool {
  every lists, cost in kept { layer.get(lists) == cost } and every lists, cost in layer {
    kept.has(lists) == any it in entry.label.readings { leads_on(lists, cost, it, entry, next) }
  }
}

spec fn are_pruned_from(
  start: Int,
  kept: [Layer],
  all: [Layer],
  entries: [Entry],
  lowest: Int,
) -> Bool {
  end = entries.size
  start >= 0
    and kept.size == end + 1
    and all.size == end + 1
    and every lists, cost in kept[end] { cost == lowest and all[end].get(lists) == cost }
    and every lists, cost in all[end] { cost > lowest or kept[end].has(lists) }
    and every at in start..end { is_pruned(kept[at], all[at], entries[at], kept[at + 1]) }
}

// `way` may be just the start of one.
spec fn is_kept(way: [Reading], kept: [Layer], entries: [Entry]) -> Bool {
  way.size <= entries.size < kept.size
    and every at, reading in way { entries[at].label.readings.has(reading) }
    and every at in 0..way.size + 1 { passes_through(way[..at], kept[at], entries) }
}

spec fn passes_through(way: [Reading], layer: Layer, entries: [Entry]) -> Bool {
  layer.get(lists_after(way)) is some(cost) and cost == total_faults(way, entries)
}

spec fn has_no_dead_end(kept: [Layer], entries: [Entry]) -> Bool {
  kept.size == entries.size + 1 and every at, entry in entries {
    every lists, cost in kept[at] {
      any it in entry.label.readings { leads_on(lists, cost, it, entry, kept[at + 1]) }
    }
  }
}

spec fn are_best_layers(kept: [Layer], entries: [Entry]) -> Bool {
  has_no_dead_end(kept, entries) and kept[0].get(OpenLists {}) == 0 and every way: List<Reading> {
    if way.size == entries.size { is_best(way, entries) == is_kept(way, kept, entries) }
  }
}

proof fn pruning_keeps_the_best(kept: [Layer], all: [Layer], entries: [Entry], lowest: Int) {
  require are_all_layers(all, entries, entries.size), are_pruned_from(0, kept, all, entries, lowest)
  require kept[0].has(OpenLists {}), entries.size <= 1 << 48
  claim are_best_layers(kept, entries)

  prove has_no_dead_end(kept, entries) and kept[0].get(OpenLists {}) == 0
  prove every way: List<Reading> {
    if is_way(way, entries) {
      total_faults(way, entries) >= lowest
        and (total_faults(way, entries) == lowest) == is_kept(way, kept, entries)
    }
  } by {
    no_way_is_cheaper(way, way.size, all, entries)
    if total_faults(way, entries) == lowest { cheapest_is_kept(way, 0, kept, all, entries, lowest) }
  }

  can_be_finished([], kept, entries)
}

proof fn cheapest_is_kept(
  way: [Reading],
  start: Int,
  kept: [Layer],
  all: [Layer],
  entries: [Entry],
  lowest: Int,
) {
  require are_all_layers(all, entries, entries.size), are_pruned_from(0, kept, all, entries, lowest)
  require is_way(way, entries), total_faults(way, entries) == lowest, 0 <= start <= way.size
  decreases way.size - start
  claim every at in start..way.size + 1 { passes_through(way[..at], kept[at], entries) }

  no_way_is_cheaper(way, start, all, entries)
  if start < way.size {
    cheapest_is_kept(way, start + 1, kept, all, entries, lowest)
    read_one_more(way, start, entries)
  }
}

spec fn stays_kept(
  lists: OpenLists,
  reading: Reading,
  layer: Layer,
  entry: Entry,
  next: Layer,
) -> Bool {
  layer.get(lists) is some(so_far) and leads_on(lists, so_far, reading, entry, next)
}

proof fn keep_one_more(way: [Reading], reading: Reading, kept: [Layer], entries: [Entry]) {
  require is_kept(way, kept, entries), way.size < entries.size
  require stays_kept(
    lists_after(way),
    reading,
    kept[way.size],
    entries[way.size],
    kept[way.size + 1],
  )
  claim is_kept(way + [reading], kept, entries)
  claim lists_after(way + [reading]) == lists_after(way).after(reading)
}

proof fn can_be_finished(start: [Reading], kept: [Layer], entries: [Entry]) {
  require has_no_dead_end(kept, entries), is_kept(start, kept, entries), entries.size <= 1 << 48
  decreases entries.size - start.size
  claim any way: List<Reading> {
    way.size == entries.size and start.is_prefix_of(way) and is_kept(way, kept, entries)
  }

  at = start.size
  if at < entries.size
      and entries[at].label.readings.first_where(
        it => stays_kept(lists_after(start), it, kept[at], entries[at], kept[at + 1])
      ) is some(reading) {
    can_be_finished(start + [reading], kept, entries)
  }
}

// Going forward again, `place` holds the state of each kept way. A state shows the level at which
// the latest label was read, so the ways differ on that label exactly if their states do.

spec fn ends_at(lists: OpenLists, level: Level) -> Bool { lists.latest.last()?.level == level }

spec fn have_their_levels(others: Others) -> Bool {
  every lists, address in others { address.level() is some(level) and ends_at(lists, level) }
}

spec fn steps_to(from: OpenLists, to: OpenLists, layer: Layer, entry: Entry, next: Layer) -> Bool {
  any it in entry.label.readings {
    stays_kept(from, it, layer, entry, next) and to == from.after(it)
  }
}

spec fn is_reached(state: OpenLists, at: Int, kept: [Layer], entries: [Entry]) -> Bool {
  any way: List<Reading> {
    way.size == at and is_kept(way, kept, entries) and lists_after(way) == state
  }
}

spec fn are_reached(
  at: Int,
  lists: OpenLists,
  others: Others,
  kept: [Layer],
  entries: [Entry],
) -> Bool {
  every state: OpenLists {
    (state == lists or others.has(state)) == is_reached(state, at, kept, entries)
  }
}

proof fn reach_one_more(
  at: Int,
  lists: OpenLists,
  earlier: Others,
  chosen: Reading,
  others: Others,
  kept: [Layer],
  entries: [Entry],
) {
  require 0 <= at < entries.size < kept.size,
    entries.size <= 1 << 48,
    are_reached(at, lists, earlier, kept, entries)
  require every state: OpenLists {
    (state == lists.after(chosen) or others.has(state)) == any from: OpenLists {
      (from == lists or earlier.has(from))
        and steps_to(from, state, kept[at], entries[at], kept[at + 1])
    }
  }

  claim are_reached(at + 1, lists.after(chosen), others, kept, entries)

  prove every way: List<Reading> {
    if way.size == at + 1 and is_kept(way, kept, entries) {
      is_reached(lists_after(way[..at]), at, kept, entries)
        and steps_to(lists_after(way[..at]), lists_after(way), kept[at], entries[at], kept[at + 1])
    }
  }

  prove every way: List<Reading> {
    every it in entries[at].label.readings {
      if way.size == at
          and is_kept(way, kept, entries)
          and stays_kept(lists_after(way), it, kept[at], entries[at], kept[at + 1]) {
        is_reached(lists_after(way).after(it), at + 1, kept, entries)
      }
    }
  } by {
    keep_one_more(way, it, kept, entries)
  }
}

spec fn has_true_rival(it: Placement, at: Int, kept: [Layer], entries: [Entry]) -> Bool {
  at >= 0
    and (it.rival is not some(rival) or rival.level() != it.address.level())
    and (it.rival is not none) == any way: List<Reading> {
      way.size == at + 1 and is_kept(way, kept, entries) and way[at].level != it.address.level()
    }
}

proof fn rival_is_true(
  it: Placement,
  at: Int,
  lists: OpenLists,
  others: Others,
  kept: [Layer],
  entries: [Entry],
) {
  require at >= 0, are_reached(at + 1, lists, others, kept, entries), have_their_levels(others)
  require it.address.level() is some(level) and ends_at(lists, level)
  require it.rival == others.values().first_where(other => other.level() != it.address.level())
  claim has_true_rival(it, at, kept, entries)

  prove every way: List<Reading> {
    if way.size == at + 1 { ends_at(lists_after(way), way[at].level) }
  }

  prove (it.rival is not none) == any _, address in others { address.level() != it.address.level() }
}

proof fn kept_rivals_are_best(placements: [Placement], kept: [Layer], entries: [Entry]) {
  require are_best_layers(kept, entries), placements.size == entries.size, entries.size <= 1 << 48
  require every at, it in placements { has_true_rival(it, at, kept, entries) }
  claim every at, it in placements {
    (it.rival is not none) == any way: List<Reading> {
      is_best(way, entries) and way[at].level != it.address.level()
    }
  } by {
    prove every way: List<Reading> {
      if is_best(way, entries) { is_kept(way[..at + 1], kept, entries) }
    }

    prove every start: List<Reading> {
      if start.size == at + 1 and is_kept(start, kept, entries) {
        any way: List<Reading> { is_best(way, entries) and way[at] == start[at] }
      }
    } by {
      can_be_finished(start, kept, entries)
    }
  }
}
