#!/bin/sh
# Runs the small caller with and without -j, which joins carbon-13 satellites to their groups.
. test/support.sh

compile demo/report.c demo/caffeine.c demo/dry_ethyl_acetate.c test/samples.c

# Satellites are joined only on request, and that changes neither the phase nor what's saved.
draw dry_ethyl_acetate
report -t 8 -o $out/apart.txt
counts '0 2 0 0 3 0 0 3 0'
says '^phase: 70 degrees at the first point, and -45 more across the spectrum$'
report -t 8 -j -o $out/joined.txt
cmp $out/apart.txt $out/joined.txt
prints <<'END'
phase: 70 degrees at the first point, and -45 more across the spectrum
    ppm    from      to       area  hydrogens
   4.12    4.35    3.89   6.53e+04  2 (2.00)
   2.05    2.25    1.85   9.79e+04  3 (3.00)
   1.26    1.48    1.04    9.8e+04  3 (3.00)
END

# An aside keeps its range out of a joined group, and solvent keeps out a satellite beyond it.
report -t 8 -j -x 2.17:2.25
counts '2 - 3 3'
report -t 8 -j -s 2.12:2.14
counts '2 0 3 3'

# The chain's 28 hydrogens only get a count with their satellites.
draw samples methyl_stearate
report -t 38
misses '. . . . . . . x . . . .'
report -t 38 -j
counts '3 2 2 28 3'

# With no satellite to join, the report is the same.
marks='-r 3.36:3.46:3 -x 4.06:4.18 -x 2.00:2.10:3 -x 1.20:1.32'
draw caffeine
report $marks
mv $out/printed.txt $out/unjoined.txt
report $marks -j
prints < $out/unjoined.txt
