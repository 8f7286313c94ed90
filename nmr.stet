// Cleans up a proton magnetic resonance spectrum, and says how many hydrogens each peak group has.

import ./src/hydrogens { Hydrogens }

// Proposes a number of hydrogens for each area, or returns none if some area isn't near a whole
// number. `total` is the molecule's number of hydrogens, if that's known. Without it, the counts
// are the smallest that fit well, and the true ones may be a multiple of them.
export fn propose_hydrogens(areas: [F64], total: Int?) -> Hydrogens? {
  hydrogens.propose(areas, total)
}
