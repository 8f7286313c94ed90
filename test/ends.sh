#!/bin/sh
# Checks which points the small caller puts in a solvent region or a mark. It runs in the package's
# folder.
set -e

# This has a folder of its own, since it runs beside hosts.sh.
out=dist/ends
stet build --lib c nmr.stet -o $out

# Takes the program to write, and its sources and flags.
compile() {
  program=$1
  shift
  cc -O2 -Wall -Wextra -Werror -I$out "$@" $out/libnmr.a -pthread -lm -o "$out/$program"
}

compile report demo/report.c

# Prints one line at 1.2 ppm, and a blank of 0.2 ppm. Takes where the blank starts, in thousandths of
# a ppm, and 1 for a rising axis or 0 for a falling one.
blanked() {
  awk -v start="$1" -v rises="$2" 'BEGIN {
    for (row = 0; row <= 10000; row++) {
      p = rises ? row : 10000 - row
      x = (p - 1200) / 2
      y = 300 / (1 + x * x)
      print p / 1000, (start <= p && p <= start + 200 ? "nan nan" : y " " (-x * y))
    }
  }'
}

for start in $(seq 3000 50 7950); do
  region="${start}e-3:$((start + 200))e-3"
  blanked $start 0 | $out/report -f 400 -s $region > $out/printed.txt
  [ "$(awk 'NR > 2 && /^ / { print $1 }' $out/printed.txt)" = 1.20 ]
  blanked $start 1 | $out/report -f 400 -s $region > $out/printed.txt
done

for region in 4.6501:4.85 4.65:4.8499; do
  if blanked 4650 0 | $out/report -f 400 -s $region > $out/printed.txt 2>&1; then exit 1; fi
  grep -q '^report: a point outside the solvent' $out/printed.txt
done
