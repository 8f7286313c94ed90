#!/bin/sh
# Runs the small caller on samples that are hard to correct, each with 20 draws of the noise. It
# runs in the package's folder.
set -e

# This has a folder of its own, since it runs beside hosts.sh.
out=dist/hard_samples
stet build --lib c nmr.stet -o $out
for source in demo/report.c test/samples.c; do
  cc -O2 -Wall -Wextra -Werror -I$out $source $out/libnmr.a -pthread -lm -o "$out/$(basename $source .c)"
done

# Takes the sample's name and its number.
draw() {
  sample="$1 $2 $seed"
  $out/samples $sample > $out/raw.txt
}

report() { $out/report -f 400 "$@" < $out/raw.txt > $out/printed.txt; }
complain() { cat $out/printed.txt; echo "$sample: expected $1"; exit 1; }

# Takes the groups that are due, each as its shift and its count, and perhaps an awk condition for
# the rows that matter.
has() {
  got=$(awk "NR > 2 && /^ / && ${2:-1} { printf \"%s%s=%s\", space, \$1, \$5; space = \" \" }" \
    $out/printed.txt)
  [ "$got" = "$1" ] || complain "$1"
}

# Takes the counts that are due, apart from any of 0.
counts() {
  got=$(awk 'NR > 2 && /^ / && $5 != "0" { printf "%s%s", space, $5; space = " " }' $out/printed.txt)
  [ "$got" = "$1" ] || complain "counts of $1"
}

# Takes the true first-order angle, the first and last shifts of the axis, and the signals' shifts.
upright() {
  awk -v slope="$1" -v first="$2" -v last="$3" -v shifts="$4" 'NR == 1 {
    for (i = split(shifts, ppm, " "); i > 0; i--) {
      error = $2 - 70 + ($9 - slope) * (ppm[i] - first) / (last - first)
      if (((error + 3780) % 360 - 180) ^ 2 > 5 ^ 2) exit 1
    }
  }' $out/printed.txt || complain "upright signals at $4"
}

for seed in $(seq 20); do
  for water in 2000 3000; do
    draw septet $water
    for joining in '' -j; do
      report -r 1.1:1.3:6 -x 4.2:5.2 $joining
      has '7.30=2 4.70=- 2.90=1 1.20=6'
    done
  done

  draw septet 15000
  report -r 1.1:1.3:6 -s 4.2:5.2
  counts '2 1 6'
  report -r 1.1:1.3:6 -x 4.2:5.2
  counts '- - - -'
  grep -Eq '^ +2.90 .* - \(1.(2[5-9]|3[0-4])\)  misses' $out/printed.txt || complain 'a septet of 1.3'

  for kind in 'menthol 0.3' 'noisy_menthol 0' 'wide_menthol 0.3'; do
    draw $kind
    report -s 1.52:1.60 -t 20
    counts '1 1 1 2 2 1 12'
  done

  draw quartet 10000
  for total in '-t 4' ''; do
    report -s 4.7:4.9 $total
    upright -45 12 0 '5.05 1.4'
    has '5.05=1 1.40=3' '$5 != "0"'
  done

  for slope in 120 140 -140 270; do
    draw pivalic_acid $slope
    report -t 10
    upright $slope 14 -2 '11.5 1.23'
    has '11.50=1 1.23=9'
  done

  for slope in 270 540; do
    draw quintet $slope
    report -t 3
    upright $slope 12 0 '8.6 4.4'
    has '8.60=1 4.40=2'
  done

  draw amide 3000
  report -o $out/unmarked.txt
  for group in '-g 8.7:9.3' ''; do
    report -r 1.1:1.3:6 $group -x 4.2:5.2 -o $out/marked.txt
    upright 60 12 0 '9 7.3 4.7 1.2'
    has '9.00=1 7.30=2 4.70=- 1.20=6'
    cmp $out/unmarked.txt $out/marked.txt
  done
done
