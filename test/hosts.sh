#!/bin/sh
# Runs the C programs that test the library.
. test/support.sh

compile demo/report.c demo/ethyl_acetate.c test/samples.c

solvent='-s 7.2:7.3 -s 1.5:1.62'

# This is README.md's first example.
draw ethyl_acetate
report $solvent -t 8 -o $out/corrected.txt
prints <<'END'
phase: 69 degrees at the first point, and -44 more across the spectrum
    ppm    from      to       area  hydrogens
   4.12    4.19    4.05   3.25e+04  2 (2.01)
   2.05    2.09    2.01   4.82e+04  3 (2.98)
   1.26    1.32    1.20   4.86e+04  3 (3.01)
END

# A solvent region that's wholly outside the spectrum is ignored, but such a mark is refused.
mv $out/printed.txt $out/example.txt
report $solvent -t 8 -s 72:73
prints < $out/example.txt
refuses 'the mark -g 72:73 leaves the spectrum$' report $solvent -t 8 -g 72:73
prints < /dev/null
[ $(wc -l < $out/complaint.txt) = 1 ]

# With part of the triplet hidden, nothing fits. With no total, the report names both reasons.
report $solvent -s 1.2:1.25
says 'or those add up to more than 60'

# A report that can't be written is a failure.
if [ -w /dev/full ]; then
  refuses "can't write the report" $out/report -f 400 < $out/raw.txt > /dev/full
fi

# The spectrum that it wrote needs no more phasing, and a wrong total gets no counts.
mv $out/corrected.txt $out/raw.txt
report $solvent -t 7
says '^phase: -?0 degrees at the first point, and -?0 more'
says "^The areas aren't near whole numbers"

# With no total, the one satellite that stands clear of the noise counts as zero.
draw samples noisy_acetate
report $solvent
shifts_and_counts '4.12=2 2.21=0 2.05=3 1.26=3'

# A solvent region may reach much further on one side of its line than on the other.
draw samples very_wet_acetate
report -s 7.2:7.3 -s 1.5:1.8
shifts_and_counts '4.12=2 2.05=3 1.26=3'

# Takes the text of the file, and all of the options.
report_on_text() {
  sample=$1
  shift
  printf "$sample" | $out/report "$@" > $out/printed.txt
}

refuses 'usage' report_on_text '2 0 0\n1 0 0\n'
refuses 'usage' report_on_text '2 0 0\n1 0 0\n' -f 400 -s 7.2
refuses 'each line' report_on_text '2 0 0\n1 0\n' -f 400
refuses 'a point outside the solvent' report_on_text '2 0 0\n1 nan 0\n' -f 400
refuses 'the total' report_on_text '2 0 0\n1 0 0\n' -f 400 -t 0
refuses 'no peak' report_on_text '2 0 0\n1 0 0\n' -f 400
refuses 'each line' report_on_text '3 0\n2 0\n1 0\n' -f 400
refuses 'the shifts have to be evenly spaced' report_on_text '5 0 0\n4 0 0\n1 0 0\n' -f 400

# Takes an awk program that rewrites the ethyl acetate's file.
$out/ethyl_acetate > $out/original.txt
report_on_rewritten() {
  sample=$1
  awk "NR > 32766 { exit } $1" $out/original.txt > $out/raw.txt
  report -s 7.2:7.3 -s 1.5:1.62
}

# A file that still says the same gets the same shifts and counts, and no warning.
accepts() {
  report_on_rewritten "$2" 2> $out/complaint.txt || complain 'a status of 0'
  [ ! -s $out/complaint.txt ] || complain 'no warning'
  shifts_and_counts "$1"
}

in_order='4.12=2 2.05=3 1.26=3'
accepts "$in_order" '{ printf "%s\r\n", $0 }'
accepts "$in_order" '{ printf " %.3f\t%s  %s \n", $1, $2, $3 }'
accepts "$in_order" '{ print } NR % 10000 == 0 { print "" }'
accepts "$in_order" '{ printf "%s%s", newline, $0; newline = "\n" }'
accepts '1.26=3 2.05=3 4.12=2' '{ rows[NR] = $0 } END { for (i = 32766; i > 0; i--) print rows[i] }'

# Any other is refused.
for columns in '$1' '$1, $2' 'NR, $0' '$0, 0' '$0, $0' '$0, "x"'; do
  refuses 'each line' report_on_rewritten "{ print $columns }"
done
for first in 2 9000 16000 30000; do
  for length in 100 2500; do
    rows="NR >= $first && NR < $first + $length"
    refuses 'the shifts have' report_on_rewritten "!($rows)"
    refuses 'the shifts have' report_on_rewritten "{ print } $rows { print }"
    refuses 'the shifts have' report_on_rewritten "$rows { \$1 += 0.05 } { print }"
  done
  refuses 'the shifts have' report_on_rewritten "NR == $first { \$1 = \"nan\" } { print }"
done

compile test/calls.c test/survey.c test/large.c
$out/calls
$out/survey 50
$out/large
