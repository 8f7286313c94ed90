#!/bin/sh
# Runs the small caller on samples that are hard to correct, each with 20 draws of the noise.
. test/support.sh

compile demo/report.c test/samples.c

nonzero_counts() { has "$1" '$5' '/^ / && $5 != "0"'; }

# Takes the true first-order angle, the first and last shifts of the axis, and the signals' shifts.
upright() {
  awk -v slope="$1" -v first="$2" -v last="$3" -v shifts="$4" 'NR == 1 {
    for (i = split(shifts, ppm, " "); i > 0; i--) {
      error = $2 - 70 + ($9 - slope) * (ppm[i] - first) / (last - first)
      if (((error + 3780) % 360 - 180) ^ 2 > 5 ^ 2) exit 1
    }
  }' $out/printed.txt || complain "upright signals at $4"
}

for seed in $(seq 20); do
  for water in 2000 3000; do
    draw samples septet $water $seed
    for joining in '' -j; do
      report -r 1.1:1.3:6 -x 4.2:5.2 $joining
      shifts_and_counts '7.30=2 4.70=- 2.90=1 1.20=6'
    done
  done

  draw samples septet 15000 $seed
  report -r 1.1:1.3:6 -s 4.2:5.2
  nonzero_counts '2 1 6'
  report -r 1.1:1.3:6 -x 4.2:5.2
  nonzero_counts '- - - -'
  says '^ +2.90 .* - \(1.(2[5-9]|3[0-4])\)  misses'

  for kind in 'menthol 0.3' 'noisy_menthol 0' 'wide_menthol 0.3'; do
    draw samples $kind $seed
    report -s 1.52:1.60 -t 20
    nonzero_counts '1 1 1 2 2 1 12'
  done

  draw samples quartet 10000 $seed
  for total in '-t 4' ''; do
    report -s 4.7:4.9 $total
    upright -45 12 0 '5.05 1.4'
    has '5.05=1 1.40=3' '$1 "=" $5' '$5 != "0"'
  done

  for slope in 120 140 -140 270; do
    draw samples pivalic_acid $slope $seed
    report -t 10
    upright $slope 14 -2 '11.5 1.23'
    shifts_and_counts '11.50=1 1.23=9'
  done

  for slope in 270 540; do
    draw samples quintet $slope $seed
    report -t 3
    upright $slope 12 0 '8.6 4.4'
    shifts_and_counts '8.60=1 4.40=2'
  done

  draw samples amide 3000 $seed
  report -o $out/unmarked.txt
  for group in '-g 8.7:9.3' ''; do
    report -r 1.1:1.3:6 $group -x 4.2:5.2 -o $out/marked.txt
    upright 60 12 0 '9 7.3 4.7 1.2'
    shifts_and_counts '9.00=1 7.30=2 4.70=- 1.20=6'
    cmp $out/unmarked.txt $out/marked.txt
  done
done
