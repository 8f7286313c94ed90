#!/bin/sh
# Runs the small caller on impure and crowded samples. It runs in the package's folder.
set -e

# This has a folder of its own, since it runs beside hosts.sh.
out=dist/marks
stet build --lib c nmr.stet -o $out

compile() {
  cc -O2 -Wall -Wextra -Werror -I$out "$1" $out/libnmr.a -pthread -lm -o "$out/$(basename "$1" .c)"
}

compile demo/report.c
compile demo/caffeine.c
$out/caffeine > $out/caffeine.txt

# Takes the sample's name and the options.
report() {
  sample=$1
  shift
  $out/report -f 400 "$@" < "$out/$sample.txt" > $out/printed.txt
}

# Takes an awk expression, and the words that it should give for the last report's groups.
has() {
  got=$(awk "NR > 2 && /^ / { printf \"%s%s\", space, ($1); space = \" \" }" $out/printed.txt)
  [ "$got" = "$2" ] || { cat $out/printed.txt; echo "expected: $2"; exit 1; }
}
counts() { has '$5' "$1"; }
misses() { has '/misses by over 0.2/ ? "x" : "."' "$1"; }

# Takes the groups' unrounded hydrogens, which have to be right to 0.05.
reads() {
  awk -F '[()]' -v expected="$1" '
    BEGIN { size = split(expected, hydrogens, " ") }
    NR > 2 && /^ / { if (NF != 3 || ($2 - hydrogens[++groups]) ^ 2 > 0.05 ^ 2) is_off = 1 }
    END { exit is_off || groups != size }
  ' $out/printed.txt || { cat $out/printed.txt; echo "expected: $1"; exit 1; }
}

# The impurity takes a share of the total, and the report says which groups then miss.
report caffeine -t 10
counts '- - - - - - -'
reads '0.86 0.34 2.59 2.59 2.59 0.52 0.52'
misses '. x x x x x x'
