#!/bin/sh
# Runs the small caller on impure and crowded samples, and on ones with satellites. It runs in the
# package's folder.
set -e

# This has a folder of its own, since it runs beside hosts.sh.
out=dist/marks
stet build --lib c nmr.stet -o $out

compile() {
  cc -O2 -Wall -Wextra -Werror -I$out "$1" $out/libnmr.a -pthread -lm -o "$out/$(basename "$1" .c)"
}

compile demo/report.c
compile demo/caffeine.c
compile demo/dry_ethyl_acetate.c
compile test/samples.c
$out/caffeine > $out/caffeine.txt
$out/samples close_singlets > $out/singlets.txt
$out/dry_ethyl_acetate > $out/acetate.txt
$out/samples methyl_stearate > $out/stearate.txt

# Takes the sample's name and the options.
report() {
  sample=$1
  shift
  $out/report -f 400 "$@" < "$out/$sample.txt" > $out/printed.txt
}

# Takes an awk expression, and the words that it should give for the last report's groups.
has() {
  got=$(awk "NR > 2 && /^ / { printf \"%s%s\", space, ($1); space = \" \" }" $out/printed.txt)
  [ "$got" = "$2" ] || { cat $out/printed.txt; echo "expected: $2"; exit 1; }
}
counts() { has '$5' "$1"; }
misses() { has '/misses by over 0.2/ ? "x" : "."' "$1"; }

# Takes the groups' unrounded hydrogens, which have to be right to 0.05.
reads() {
  awk -F '[()]' -v expected="$1" '
    BEGIN { size = split(expected, hydrogens, " ") }
    NR > 2 && /^ / { if (NF != 3 || ($2 - hydrogens[++groups]) ^ 2 > 0.05 ^ 2) is_off = 1 }
    END { exit is_off || groups != size }
  ' $out/printed.txt || { cat $out/printed.txt; echo "expected: $1"; exit 1; }
}

# The impurity takes a share of the total, and the report says which groups then miss.
report caffeine -t 10 -o $out/unmarked.txt
counts '- - - - - - -'
reads '0.86 0.34 2.59 2.59 2.59 0.52 0.52'
misses '. x x x x x x'

reference='-r 3.36:3.46:3'
report caffeine $reference
counts '- - - - - - -'
reads '1 0.4 3 3 3 0.6 0.6'
misses '. x . . . x x'

# With the impurity set aside, the product is counted however the scale is set.
asides='-x 4.06:4.18 -x 2.00:2.10:3 -x 1.20:1.32'
for scale in '-t 10' "$reference" "-t 10 $reference"; do
  report caffeine $asides $scale -o $out/marked.txt
  counts '1 - 3 3 3 - -'
  reads '1 0.4 3 3 3 0.6 0.6'
  has '/mol%/ ? 19 <= $7 && $7 <= 21 : "."' '. . . . . 1 .'
  cmp $out/unmarked.txt $out/marked.txt
done

report caffeine $asides
counts '1 - 3 3 3 - -'
has '/mol%/' '0 0 0 0 0 0 0'

report caffeine $asides $reference -t 11
counts '- - - - - - -'
misses '. . . . . . .'
grep -q '^The counts add up to 10,' $out/printed.txt

report caffeine -x 15:-4.9999 -t 5
has '$5' '-x'
grep -q "^The area that would set the scale isn't above zero" $out/printed.txt

# This is README.md's example.
report caffeine $reference $asides
diff - $out/printed.txt <<'END'
phase: 71 degrees at the first point, and -46 more across the spectrum
    ppm    from      to       area  hydrogens
   7.51    7.55    7.47   3.21e+04  1 (0.99)
   4.12    4.18    4.06   1.35e+04  - (0.42)  -x 4.06:4.18
   4.00    4.04    3.96   9.64e+04  3 (2.98)
   3.59    3.63    3.55   9.65e+04  3 (2.99)
   3.41    3.46    3.36   9.69e+04  3 (3.00)  -r 3.36:3.46:3
   2.05    2.10    2.00   1.93e+04  - (0.60)  19.9 mol%  -x 2.00:2.10:3
   1.26    1.32    1.20   1.95e+04  - (0.60)  -x 1.20:1.32
END

# A mark splits a group, and leaves the others as they were.
report singlets -t 9
counts '3 3 3'
tail -n 2 $out/printed.txt > $out/others.txt
report singlets -t 9 -g 7.32:7.38
counts '2 1 3 3'
tail -n 2 $out/printed.txt | diff - $out/others.txt

report singlets -t 9 -g 3.55:3.85 -g 7.26:7.32 -g 5.0:5.1 -g 7.32:7.38
counts '2 1 0 6'
has '$8' '7.32:7.38 7.26:7.32 5.0:5.1 3.55:3.85'

# On these axes, which run each way, every whole shift is exactly on a point. Marks that meet there
# share no point with each other or with the solvent.
for sign in 1 -1; do
  awk "{ printf \"%.12f %s %s\n\", 8 + $sign * (NR - 32769) / 4096, \$2, \$3 }" $out/singlets.txt \
    > $out/exact.txt
  report exact -s 11:12 -s 15:14 -g 12:13 -x 14:13
  [ "$(grep -c 'touches the solvent' $out/printed.txt)" = 2 ]
done

# Satellites are joined only on request, and that changes neither the phase nor what's saved.
report acetate -t 8 -o $out/apart.txt
counts '0 2 0 0 3 0 0 3 0'
grep -qx 'phase: 70 degrees at the first point, and -45 more across the spectrum' $out/printed.txt
report acetate -t 8 -j -o $out/joined.txt
cmp $out/apart.txt $out/joined.txt
diff - $out/printed.txt <<'END'
phase: 70 degrees at the first point, and -45 more across the spectrum
    ppm    from      to       area  hydrogens
   4.12    4.35    3.89   6.53e+04  2 (2.00)
   2.05    2.25    1.85   9.79e+04  3 (3.00)
   1.26    1.48    1.04    9.8e+04  3 (3.00)
END

# An aside keeps its range out of a joined group, and solvent keeps out a satellite beyond it.
report acetate -t 8 -j -x 2.17:2.25
counts '2 - 3 3'
report acetate -t 8 -j -s 2.12:2.14
counts '2 0 3 3'

# The chain's 28 hydrogens only get a count with their satellites.
report stearate -t 38
misses '. . . . . . . x . . . .'
report stearate -t 38 -j
counts '3 2 2 28 3'

# With no satellite to join, the report is the same.
report caffeine $reference $asides
mv $out/printed.txt $out/others.txt
report caffeine $reference $asides -j
diff $out/others.txt $out/printed.txt

# Takes the start of the complaint, and the options.
refuses() {
  complaint=$1
  shift
  status=0
  report singlets "$@" 2> $out/complaint.txt || status=$?
  [ $status = 1 ]
  grep -q "^report: $complaint" $out/complaint.txt
}
refuses 'the mark -g 5:5 holds no point' -g 1:2 -g 5:5
refuses 'the mark -g 5:5 holds no point' -j -g 5:5
refuses 'the mark -g 14:16 leaves the spectrum' -g 14:16
refuses 'the mark -x -6:-7 leaves the spectrum' -x -6:-7
refuses 'the mark -g 1e300:1e299 leaves the spectrum' -g 1e300:1e299
refuses 'the mark -g 1:2.01 holds a solvent point' -s 2:3 -g 1:2.01
refuses 'the mark -r 1:2:0 has to give at least 1 hydrogen' -r 1:2:0
refuses 'the mark -x 1:2:0 has to give at least 1 hydrogen' -x 1:2:0
refuses 'the mark -x 1.99:3 overlaps' -g 1:2 -x 1.99:3
refuses 'the mark -r 3:4:1 is a second reference' -r 1:2:1 -r 3:4:1
for option in -g1 -g1:2:3 -gnan:2 -r1:2 -r1:2:1.5 -r1:2:99999999999999999999 -x1:2: -x1:2x3 -s1:2:3; do
  refuses usage $option
done
