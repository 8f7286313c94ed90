#!/bin/sh
# Runs the small caller on impure and crowded samples, with ranges that are marked by hand.
. test/support.sh

compile demo/report.c demo/caffeine.c test/samples.c

# Takes the groups' unrounded hydrogens, which have to be right to 0.05.
reads() {
  awk -F '[()]' -v expected="$1" '
    BEGIN { size = split(expected, hydrogens, " ") }
    NR > 2 && /^ / { if (NF != 3 || ($2 - hydrogens[++groups]) ^ 2 > 0.05 ^ 2) is_off = 1 }
    END { exit is_off || groups != size }
  ' $out/printed.txt || complain "$1"
}

# The impurity takes a share of the total, and the report says which groups then miss.
draw caffeine
report -t 10 -o $out/unmarked.txt
counts '- - - - - - -'
reads '0.86 0.34 2.59 2.59 2.59 0.52 0.52'
misses '. x x x x x x'

reference='-r 3.36:3.46:3'
report $reference
counts '- - - - - - -'
reads '1 0.4 3 3 3 0.6 0.6'
misses '. x . . . x x'

# With the impurity set aside, the product is counted however the scale is set.
asides='-x 4.06:4.18 -x 2.00:2.10:3 -x 1.20:1.32'
for scale in '-t 10' "$reference" "-t 10 $reference"; do
  report $asides $scale -o $out/marked.txt
  counts '1 - 3 3 3 - -'
  reads '1 0.4 3 3 3 0.6 0.6'
  has '. . . . . 1 .' '/mol%/ ? 19 <= $7 && $7 <= 21 : "."'
  cmp $out/unmarked.txt $out/marked.txt
done

report $asides
counts '1 - 3 3 3 - -'
has '0 0 0 0 0 0 0' '/mol%/'

report $asides $reference -t 11
counts '- - - - - - -'
misses '. . . . . . .'
says '^The counts add up to 10,'

report -x 15:-4.9999 -t 5
counts -x
says "^The area that would set the scale isn't above zero"

# This is README.md's example of marks.
report $reference $asides
prints <<'END'
phase: 71 degrees at the first point, and -46 more across the spectrum
    ppm    from      to       area  hydrogens
   7.51    7.55    7.47   3.21e+04  1 (0.99)
   4.12    4.18    4.06   1.35e+04  - (0.42)  -x 4.06:4.18
   4.00    4.04    3.96   9.64e+04  3 (2.98)
   3.59    3.63    3.55   9.65e+04  3 (2.99)
   3.41    3.46    3.36   9.69e+04  3 (3.00)  -r 3.36:3.46:3
   2.05    2.10    2.00   1.93e+04  - (0.60)  19.9 mol%  -x 2.00:2.10:3
   1.26    1.32    1.20   1.95e+04  - (0.60)  -x 1.20:1.32
END

# A mark splits a group, and leaves the others as they were.
draw samples close_singlets
report -t 9
counts '3 3 3'
tail -n 2 $out/printed.txt > $out/others.txt
report -t 9 -g 7.32:7.38
counts '2 1 3 3'
tail -n 2 $out/printed.txt | diff - $out/others.txt

report -t 9 -g 3.55:3.85 -g 7.26:7.32 -g 5.0:5.1 -g 7.32:7.38
counts '2 1 0 6'
has '7.32:7.38 7.26:7.32 5.0:5.1 3.55:3.85' '$8'

# On these axes, which run each way, every whole shift is exactly on a point. Marks that meet there
# share no point with each other or with the solvent.
mv $out/raw.txt $out/singlets.txt
for sign in 1 -1; do
  awk "{ printf \"%.12f %s %s\n\", 8 + $sign * (NR - 32769) / 4096, \$2, \$3 }" $out/singlets.txt \
    > $out/raw.txt
  report -s 11:12 -s 15:14 -g 12:13 -x 14:13
  [ "$(grep -c 'touches the solvent' $out/printed.txt)" = 2 ]
done

# A bad mark is named, and so is its fault.
draw samples close_singlets
refuses 'the mark -g 5:5 holds no point' report -g 1:2 -g 5:5
refuses 'the mark -g 5:5 holds no point' report -j -g 5:5
refuses 'the mark -g 14:16 leaves the spectrum' report -g 14:16
refuses 'the mark -x -6:-7 leaves the spectrum' report -x -6:-7
refuses 'the mark -g 1e300:1e299 leaves the spectrum' report -g 1e300:1e299
refuses 'the mark -g 1:2.01 holds a solvent point' report -s 2:3 -g 1:2.01
refuses 'the mark -r 1:2:0 has to give at least 1 hydrogen' report -r 1:2:0
refuses 'the mark -x 1:2:0 has to give at least 1 hydrogen' report -x 1:2:0
refuses 'the mark -x 1.99:3 overlaps' report -g 1:2 -x 1.99:3
refuses 'the mark -r 3:4:1 is a second reference' report -r 1:2:1 -r 3:4:1
for option in -g1 -g1:2:3 -gnan:2 -r1:2 -r1:2:1.5 -r1:2:99999999999999999999 -x1:2: -x1:2x3 -s1:2:3; do
  refuses usage report $option
done
