part of comparison

spec fn lies_in(component: Target, outer: Address) -> Bool {
  component is :internal(inner) and (inner == outer or is_inside(inner, outer))
}

// The child of `outer` that `inner` is, or is in.
spec fn child_toward(outer: Address, inner: Address) -> Address {
  claim if is_inside(inner, outer) {
    is_child(result, outer) and (inner == result or is_inside(inner, result))
  }

  Address { steps: inner.steps[..min(outer.steps.size + 1, inner.steps.size)] }
}

proof fn each_component_is_in_a_child(outer: Address, version: Version, named: Set<Target>) {
  claim every component: Target {
    if is_component(component, :internal(outer), version, named) {
      component is :internal(inner)
        and version.positions.has(child_toward(outer, inner))
        and is_child(child_toward(outer, inner), outer)
        and lies_in(component, child_toward(outer, inner))
    }
  }
}

proof fn components_hold_the_words(
  outer: Address,
  worded: Address,
  version: Version,
  named: Set<Target>,
) {
  require is_spelled_out(:internal(outer), version, named), is_inside(worded, outer)
  require version.positions.has(worded), not is_wordless(version, worded)
  decreases worded.steps.size - outer.steps.size
  claim any target in named { reaches(target, worded) }

  child = child_toward(outer, worded)
  if child != worded {
    versions.has_all_around(version, version.positions[worded], child)
  }

  if not named.has(:internal(child)) { components_hold_the_words(child, worded, version, named) }
}

proof fn matched_is_shared(mine: Cited, theirs: Cited, my_reach: Reach, their_reach: Reach) {
  require is_reach_of(my_reach, mine, theirs.targets),
    is_reach_of(their_reach, theirs, mine.targets)
  claim every target in mine.targets {
    is_matched(target, my_reach, their_reach) == is_shared(target, mine, theirs)
  }

  prove every whole in their_reach.wholes {
    names_all(my_reach, whole.components)
      == is_spelled_out(whole.target, theirs.version, mine.targets)
  }
}
