// Compares what the two versions of one provision refer to. Wording and order don't matter.
import ./addresses { Address }
import ./references { Target }
import ./versions { Version }

// A provision with no words of its own, such as a section that's nothing but its subsections.
pub data Whole { target: Target, parts: List<Target> }

// All that one version's references reach, and which of those are wholes.
pub data Reach { targets: Set<Target>, wholes: List<Whole> }

// `named` is what the other version reaches, which decides how finely each whole is divided.
pub fn reach_of(take targets: Set<Target>, version: Version, named: Set<Target>) -> Reach {
  var wholes = List<Whole>()
  for target in targets {
    :internal(address) = target else continue
    parts = divide(address, version, named)
    if not parts.is_empty() { wholes.push(Whole { target, parts }) }
  }

  Reach { targets, wholes }
}

// A part may have no words of its own either, as in "5 (1) (a)". Unless it's named, it's divided
// too.
fn divide(address: Address, version: Version, named: Set<Target>) -> List<Target> {
  var parts = List<Target>()
  for part in version.sole_parts(address) {
    inner: List<Target> = if named.has(:internal(part)) { [] } else { divide(part, version, named) }
    if inner.is_empty() { parts.push(:internal(part)) } else { parts.append(inner) }
  }

  parts
}

// Naming a whole is the same as naming every one of its parts.
fn spelled_out(reach: Reach, other: Reach) -> List<Whole> {
  reach.wholes.filter(whole => whole.parts.all(part => other.targets.has(part)))
}

fn parts_of(wholes: [Whole]) -> Set<Target> {
  claim every target: Target {
    result.has(target) == any whole in wholes { whole.parts.has(target) }
  }

  var parts = Set<Target>()
  for whole in wholes { parts.extend(whole.parts) }

  parts
}

// Returns what `mine` reaches and `theirs` doesn't.
pub fn unmatched(mine: Reach, theirs: Reach) -> Set<Target> {
  claim every target: Target {
    result.has(target) == (mine.targets.has(target) and not is_matched(target, mine, theirs))
  }

  my_wholes = Set.of(spelled_out(mine, theirs).map(whole => whole.target))
  their_parts = parts_of(spelled_out(theirs, mine))
  mine.targets.difference(theirs.targets).difference(my_wholes).difference(their_parts)
}

pub spec fn is_matched(target: Target, mine: Reach, theirs: Reach) -> Bool {
  theirs.targets.has(target)
    or any whole in mine.wholes { whole.target == target and names_all(theirs, whole.parts) }
    or any whole in theirs.wholes { whole.parts.has(target) and names_all(mine, whole.parts) }
}

spec fn names_all(reach: Reach, parts: [Target]) -> Bool {
  every part in parts { reach.targets.has(part) }
}
