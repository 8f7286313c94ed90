#!/bin/sh
# Builds the library for C, and runs the C programs that test it. It runs in the package's folder.
set -e

stet build --lib c nmr.stet -o dist/c

# Takes the source, the program to write, and any more flags.
compile() {
  source=$1 program=$2
  shift 2
  cc -O2 -Wall -Wextra -Werror -Idist/c "$@" "$source" dist/c/libnmr.a -pthread -lm -o "$program"
}

compile demo/report.c dist/report
compile demo/ethyl_acetate.c dist/ethyl_acetate
dist/ethyl_acetate > dist/raw.txt

dist/report -f 400 -s 7.2:7.3 -s 1.5:1.62 -t 8 -o dist/corrected.txt < dist/raw.txt > dist/printed.txt
diff - dist/printed.txt <<'END'
phase: 69 degrees at the first point, and -44 more across the spectrum
    ppm    from      to       area  hydrogens
   4.12    4.19    4.05   3.25e+04  2 (2.01)
   2.05    2.09    2.01   4.82e+04  3 (2.98)
   1.26    1.32    1.20   4.86e+04  3 (3.01)
END

# A solvent region that's wholly outside the spectrum is ignored, but such a mark is refused.
dist/report -f 400 -s 7.2:7.3 -s 1.5:1.62 -t 8 -s 72:73 < dist/raw.txt | diff dist/printed.txt -
status=0
dist/report -f 400 -s 7.2:7.3 -s 1.5:1.62 -t 8 -g 72:73 < dist/raw.txt > dist/printed.txt \
  2> dist/complaint.txt || status=$?
[ $status = 1 ]
[ ! -s dist/printed.txt ]
[ "$(cat dist/complaint.txt)" = 'report: the mark -g 72:73 leaves the spectrum' ]

# The spectrum that it wrote needs no more phasing, and a wrong total gets no counts.
dist/report -f 400 -s 7.2:7.3 -s 1.5:1.62 -t 7 < dist/corrected.txt > dist/printed.txt
grep -Eq '^phase: -?0 degrees at the first point, and -?0 more' dist/printed.txt
grep -q "^The areas aren't near whole numbers" dist/printed.txt

# With no total, the one satellite that stands clear of the noise counts as zero.
compile test/samples.c dist/samples
dist/samples noisy_acetate | dist/report -f 400 -s 7.2:7.3 -s 1.5:1.62 > dist/printed.txt
awk 'NR > 2 { print $1, $5 }' dist/printed.txt > dist/counts.txt
diff - dist/counts.txt <<'END'
4.12 2
2.21 0
2.05 3
1.26 3
END

# A solvent region may reach much further on one side of its line than on the other.
dist/samples very_wet_acetate | dist/report -f 400 -s 7.2:7.3 -s 1.5:1.8 > dist/printed.txt
awk 'NR > 2 { print $1, $5 }' dist/printed.txt > dist/counts.txt
diff - dist/counts.txt <<'END'
4.12 2
2.05 3
1.26 3
END

# With part of the triplet hidden, nothing fits. With no total, the report names both reasons.
dist/report -f 400 -s 7.2:7.3 -s 1.5:1.62 -s 1.2:1.25 < dist/raw.txt > dist/printed.txt
grep -q "or those add up to more than 60" dist/printed.txt

# A report that can't be written is a failure.
if [ -w /dev/full ]; then
  if dist/report -f 400 < dist/raw.txt > /dev/full 2> dist/printed.txt; then exit 1; fi
  grep -q "^report: can't write the report" dist/printed.txt
fi

# Takes the input, the start of the complaint, and the options.
refuses() {
  input=$1 complaint=$2
  shift 2
  status=0
  printf "$input" | dist/report "$@" 2> dist/printed.txt || status=$?
  [ $status = 1 ]
  grep -q "^report: $complaint" dist/printed.txt
}
refuses '2 0 0\n1 0 0\n' 'usage'
refuses '2 0 0\n1 0 0\n' 'usage' -f 400 -s 7.2
refuses '2 0 0\n1 0\n' 'each line' -f 400
refuses '2 0 0\n1 nan 0\n' 'a point outside the solvent' -f 400
refuses '2 0 0\n1 0 0\n' 'the total' -f 400 -t 0
refuses '2 0 0\n1 0 0\n' 'no peak' -f 400
refuses '3 0\n2 0\n1 0\n' 'each line' -f 400
refuses '5 0 0\n4 0 0\n1 0 0\n' 'the shifts have to be evenly spaced' -f 400

# Each of these takes an awk program that rewrites the raw spectrum. A file that still says the same
# gets the same shifts and counts, and any other is refused.
report_on() {
  awk "NR > 32766 { exit } $1" dist/raw.txt | dist/report -f 400 -s 7.2:7.3 -s 1.5:1.62 \
    > dist/printed.txt 2>&1
}
reads() {
  report_on "$1"
  [ "$(awk 'NR > 2 { print $1, $5 }' dist/printed.txt | sort | tr '\n' ' ')" = '1.26 3 2.05 3 4.12 2 ' ]
}
rejects() {
  if report_on "$2"; then echo "the report accepted: $2"; exit 1; fi
  grep -q "^report: $1" dist/printed.txt
}
reads '{ printf "%s\r\n", $0 }'
reads '{ printf " %.3f\t%s  %s \n", $1, $2, $3 }'
reads '{ print } NR % 10000 == 0 { print "" }'
reads '{ printf "%s%s", newline, $0; newline = "\n" }'
reads '{ rows[NR] = $0 } END { for (i = 32766; i > 0; i--) print rows[i] }'
for columns in '$1' '$1, $2' 'NR, $0' '$0, 0' '$0, $0' '$0, "x"'; do
  rejects 'each line' "{ print $columns }"
done
for first in 2 9000 16000 30000; do
  for length in 100 2500; do
    rows="NR >= $first && NR < $first + $length"
    rejects 'the shifts have' "!($rows)"
    rejects 'the shifts have' "{ print } $rows { print }"
    rejects 'the shifts have' "$rows { \$1 += 0.05 } { print }"
  done
  rejects 'the shifts have' "NR == $first { \$1 = \"nan\" } { print }"
done

compile test/calls.c dist/calls
dist/calls

compile test/survey.c dist/survey
dist/survey 50

compile test/large.c dist/large
dist/large
