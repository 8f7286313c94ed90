#!/bin/sh
# Checks the small caller's reports on wet ethyl acetate, and the spectrum that it saves.
. test/support.sh

compile demo/report.c demo/ethyl_acetate.c test/samples.c

solvent='-s 7.2:7.3 -s 1.5:1.62'

# This is README.md's first example.
draw ethyl_acetate
report $solvent -t 8 -o $out/corrected.txt
prints <<'END'
phase: 69 degrees at the first point, and -44 more across the spectrum
    ppm    from      to       area  hydrogens
   4.12    4.19    4.05   3.25e+04  2 (2.01)
   2.05    2.09    2.01   4.82e+04  3 (2.98)
   1.26    1.32    1.20   4.86e+04  3 (3.01)
END

# A solvent region that's wholly outside the spectrum is ignored, but such a mark is refused.
mv $out/printed.txt $out/example.txt
report $solvent -t 8 -s 72:73
prints < $out/example.txt
refuses 'the mark -g 72:73 leaves the spectrum$' report $solvent -t 8 -g 72:73
prints < /dev/null
[ $(wc -l < $out/complaint.txt) = 1 ]

# With part of the triplet hidden, nothing fits. With no total, the report names both reasons.
report $solvent -s 1.2:1.25
says 'or those add up to more than 60'

# A report that can't be written is a failure.
if [ -w /dev/full ]; then
  refuses "can't write the report" $out/report -f 400 < $out/raw.txt > /dev/full
fi

# The spectrum that it wrote needs no more phasing, and a wrong total gets no counts.
mv $out/corrected.txt $out/raw.txt
report $solvent -t 7
says '^phase: -?0 degrees at the first point, and -?0 more'
says "^The areas aren't near whole numbers"

# With no total, the one satellite that stands clear of the noise counts as zero.
draw samples noisy_acetate
report $solvent
shifts_and_counts '4.12=2 2.21=0 2.05=3 1.26=3'

# A solvent region may reach much further on one side of its line than on the other.
draw samples very_wet_acetate
report -s 7.2:7.3 -s 1.5:1.8
shifts_and_counts '4.12=2 2.05=3 1.26=3'
