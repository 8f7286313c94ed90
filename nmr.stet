// Cleans up a proton magnetic resonance spectrum, and says how many hydrogens each peak group has.
