// Compares what the two versions of one provision refer to. Wording and order don't matter.
part proofs/comparison

import ./addresses { Address, is_child, is_inside }
import ./references { Target, reaches }
import ./versions { Version, is_wordless }

// All that a provision's references reach, and the version that it's in.
pub data Cited { targets: Set<Target>, version: read Version }

// Returns what only the first reaches, and what only the second does.
pub fn differences(first: Cited, second: Cited) -> (Set<Target>, Set<Target>) {
  claim every target: Target {
    result.0.has(target) == (first.targets.has(target) and not is_shared(target, first, second))
  }

  claim every target: Target {
    result.1.has(target) == (second.targets.has(target) and not is_shared(target, second, first))
  }

  claim result.0.is_empty() == is_all_shared(first, second)
  claim result.1.is_empty() == is_all_shared(second, first)

  first_reach = reach_of(first, second.targets)
  second_reach = reach_of(second, first.targets)
  proof matched_is_shared(first, second, first_reach, second_reach)
  proof matched_is_shared(second, first, second_reach, first_reach)
  (unmatched(first_reach, second_reach), unmatched(second_reach, first_reach))
}

pub spec fn is_all_shared(mine: Cited, theirs: Cited) -> Bool {
  opaque
  every target in mine.targets { is_shared(target, mine, theirs) }
}

// They name it too, or all of its components, or I name all the components of a whole that they
// name, and it's one of those.
pub spec fn is_shared(target: Target, mine: Cited, theirs: Cited) -> Bool {
  theirs.targets.has(target)
    or is_spelled_out(target, mine.version, theirs.targets)
    or any whole in theirs.targets {
      is_component(target, whole, theirs.version, mine.targets)
        and is_spelled_out(whole, theirs.version, mine.targets)
    }
}

spec fn is_spelled_out(whole: Target, version: Version, named: Set<Target>) -> Bool {
  is_whole(whole, version) and every component: Target {
    if is_component(component, whole, version, named) { named.has(component) }
  }
}

spec fn is_whole(target: Target, version: Version) -> Bool {
  target is :internal(address)
    and is_wordless(version, address)
    and any child: Address { version.positions.has(child) and is_child(child, address) }
}

// Going inward from a whole, its components are the first provisions that are named or aren't
// wholes.
spec fn is_component(
  component: Target,
  whole: Target,
  version: Version,
  named: Set<Target>,
) -> Bool {
  component is :internal(inner)
    and whole is :internal(outer)
    and is_inside(inner, outer)
    and is_wordless(version, outer)
    and version.positions.has(inner)
    and (named.has(component) or not is_whole(component, version))
    and every between: Address {
      if is_inside(inner, between) and is_inside(between, outer) {
        is_wordless(version, between) and not named.has(:internal(between))
      }
    }
}

// The harm would be a reference that sends one language's readers to words that the other's aren't
// sent to, and isn't reported.
pub proof fn shared_reaches_the_same_words(target: Target, mine: Cited, theirs: Cited) {
  require is_shared(target, mine, theirs)
  claim if target is not :internal(_) { theirs.targets.has(target) }
  claim every provision in mine.version.provisions {
    if provision.text.size > 0 and reaches(target, provision.address) {
      any other in theirs.targets { reaches(other, provision.address) }
    }
  } by {
    if is_spelled_out(target, mine.version, theirs.targets) and target is :internal(outer) {
      components_hold_the_words(outer, provision.address, mine.version, theirs.targets)
    }
  }
}

// A provision with no words of its own, such as a section that's nothing but its subsections.
data Whole { target: Target, components: List<Target> }

// All that one version's references reach, and which of those are wholes.
data Reach { targets: Set<Target>, wholes: List<Whole> }

// `named` is what the other version reaches, which decides how finely each whole is divided.
fn reach_of(cited: Cited, named: Set<Target>) -> Reach {
  claim is_reach_of(result, cited, named)

  var wholes = List<Whole>()
  for target in cited.targets {
    components = divide(target, cited.version, named)
    if not components.is_empty() { wholes.push(Whole { target, components }) }
  }

  Reach { targets: cited.targets, wholes }
}

spec fn is_reach_of(reach: Reach, cited: Cited, named: Set<Target>) -> Bool {
  identical(reach.targets, cited.targets)
    and every whole in reach.wholes {
      cited.targets.has(whole.target)
        and is_whole(whole.target, cited.version)
        and every component: Target {
          whole.components.has(component)
            == is_component(component, whole.target, cited.version, named)
        }
    }
    and every target in cited.targets {
      if is_whole(target, cited.version) {
        any whole in reach.wholes { whole.target == target }
      }
    }
}

// A child may have no words of its own either, as in "5 (1) (a)". Unless it's named, it's divided
// too.
fn divide(whole: Target, version: Version, named: Set<Target>) -> List<Target> {
  claim result.is_empty() == not is_whole(whole, version)
  claim every component: Target {
    result.has(component) == is_component(component, whole, version, named)
  }

  :internal(address) = whole else return []
  children = version.sole_children(address)
  var components = List<Target>()
  for at, child in children {
    invariant components.is_empty() == (at == 0)
    invariant every component: Target {
      components.has(component)
        == (is_component(component, whole, version, named)
          and any i in 0..at { lies_in(component, children[i]) })
    }

    component = Target.internal(child)
    inner: List<Target> = if named.has(component) { [] } else { divide(component, version, named) }
    if inner.is_empty() { components.push(component) } else { components.append(inner) }
  }

  proof each_component_is_in_a_child(address, version, named)
  components
}

// Naming a whole is the same as naming every one of its components.
fn spelled_out(reach: Reach, other: Reach) -> List<Whole> {
  reach.wholes.filter(whole => whole.components.all(component => other.targets.has(component)))
}

fn components_of(wholes: [Whole]) -> Set<Target> {
  claim every target: Target {
    result.has(target) == any whole in wholes { whole.components.has(target) }
  }

  var components = Set<Target>()
  for whole in wholes { components.extend(whole.components) }

  components
}

// Returns what `mine` reaches and `theirs` doesn't.
fn unmatched(mine: Reach, theirs: Reach) -> Set<Target> {
  claim every target: Target {
    result.has(target) == (mine.targets.has(target) and not is_matched(target, mine, theirs))
  }

  my_wholes = Set.of(spelled_out(mine, theirs).map(whole => whole.target))
  their_components = components_of(spelled_out(theirs, mine))
  mine.targets.difference(theirs.targets).difference(my_wholes).difference(their_components)
}

spec fn is_matched(target: Target, mine: Reach, theirs: Reach) -> Bool {
  theirs.targets.has(target)
    or any whole in mine.wholes {
      whole.target == target and names_all(theirs, whole.components)
    }
    or any whole in theirs.wholes {
      whole.components.has(target) and names_all(mine, whole.components)
    }
}

spec fn names_all(reach: Reach, components: [Target]) -> Bool {
  every component in components { reach.targets.has(component) }
}
