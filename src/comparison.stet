// Compares what the two versions of one provision refer to. Wording and order don't matter.
import ./references { Target }

// A provision with no words of its own, such as a section that's nothing but its subsections.
pub data Whole { target: Target, parts: List<Target> }

// All that one version's references reach, and which of those are wholes.
pub data Reach { targets: Set<Target>, wholes: List<Whole> }

// Naming a whole is the same as naming every one of its parts.
fn spelled_out(reach: Reach, other: Reach) -> List<Whole> {
  reach.wholes.filter(whole => whole.parts.all(part => other.targets.has(part)))
}

// Returns what `mine` reaches and `theirs` doesn't.
pub fn unmatched(mine: Reach, theirs: Reach) -> Set<Target> {
  var matched = copy theirs.targets
  for whole in spelled_out(mine, theirs) { matched.add(whole.target) }
  for whole in spelled_out(theirs, mine) { matched.extend(whole.parts) }
  mine.targets.difference(matched)
}
