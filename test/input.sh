#!/bin/sh
# Checks which files and options the small caller accepts.
. test/support.sh

compile demo/report.c demo/ethyl_acetate.c

# Takes the text of the file, and all of the options.
report_on_text() {
  sample=$1
  shift
  printf "$sample" | $out/report "$@" > $out/printed.txt
}

refuses 'usage' report_on_text '2 0 0\n1 0 0\n'
refuses 'usage' report_on_text '2 0 0\n1 0 0\n' -f 400 -s 7.2
refuses 'each line' report_on_text '2 0 0\n1 0\n' -f 400
refuses 'a point outside the solvent' report_on_text '2 0 0\n1 nan 0\n' -f 400
refuses 'the total' report_on_text '2 0 0\n1 0 0\n' -f 400 -t 0
refuses 'no peak' report_on_text '2 0 0\n1 0 0\n' -f 400
refuses 'each line' report_on_text '3 0\n2 0\n1 0\n' -f 400
refuses 'the shifts have to be evenly spaced' report_on_text '5 0 0\n4 0 0\n1 0 0\n' -f 400

# Takes an awk program that rewrites the ethyl acetate's file.
$out/ethyl_acetate > $out/original.txt
report_on_rewritten() {
  sample=$1
  awk "NR > 32766 { exit } $1" $out/original.txt > $out/raw.txt
  report -s 7.2:7.3 -s 1.5:1.62
}

# A file that still says the same gets the same shifts and counts, and no warning.
accepts() {
  report_on_rewritten "$2" 2> $out/complaint.txt || complain 'a status of 0'
  [ ! -s $out/complaint.txt ] || complain 'no warning'
  shifts_and_counts "$1"
}

in_order='4.12=2 2.05=3 1.26=3'
accepts "$in_order" '{ printf "%s\r\n", $0 }'
accepts "$in_order" '{ printf " %.3f\t%s  %s \n", $1, $2, $3 }'
accepts "$in_order" '{ print } NR % 10000 == 0 { print "" }'
accepts "$in_order" '{ printf "%s%s", newline, $0; newline = "\n" }'
accepts '1.26=3 2.05=3 4.12=2' '{ rows[NR] = $0 } END { for (i = 32766; i > 0; i--) print rows[i] }'

# Any other is refused.
for columns in '$1' '$1, $2' 'NR, $0' '$0, 0' '$0, $0' '$0, "x"'; do
  refuses 'each line' report_on_rewritten "{ print $columns }"
done
for first in 2 9000 16000 30000; do
  for length in 100 2500; do
    rows="NR >= $first && NR < $first + $length"
    refuses 'the shifts have' report_on_rewritten "!($rows)"
    refuses 'the shifts have' report_on_rewritten "{ print } $rows { print }"
    refuses 'the shifts have' report_on_rewritten "$rows { \$1 += 0.05 } { print }"
  done
  refuses 'the shifts have' report_on_rewritten "NR == $first { \$1 = \"nan\" } { print }"
done
