// Expands a range of provisions.
import ./addresses { Address, is_inside }

// `run` is all the provisions from a range's first to its last, in the order of the text. This
// returns the outermost of those that the range takes in whole. So "(1)(b) to (3)(a)" reaches
// (1)(b), (1)(c), (2) and (3)(a), and not (3) itself, which may go on to (3)(b).
pub fn expand(run: [Address]) -> List<Address> {
  require run.size > 0

  // Everything in the run is reached, apart from the provisions that are around its last.
  claim every address in run {
    is_inside(run[run.size - 1], address)
      or any outer in result { outer == address or is_inside(address, outer) }
  }

  // Nothing else is, so a range never takes in what comes after its last provision.
  claim every address in result {
    run.has(address) and not is_inside(run[run.size - 1], address)
  }

  last = run[run.size - 1]
  var reached = List<Address>()
  for address in run {
    is_partial = address != last and address.holds(last)
    is_covered = reached.last() is some(outer) and outer.holds(address)
    if not is_partial and not is_covered { reached.push(address) }
  }

  reached
}
