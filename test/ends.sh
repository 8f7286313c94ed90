#!/bin/sh
# Checks which points the small caller puts in a solvent region or a mark.
. test/support.sh

compile demo/report.c test/print_ranges.c

# Makes a sample of one line at 1.2 ppm, and a blank of 0.2 ppm. Takes where the blank starts, in
# thousandths of a ppm, and 1 for a rising axis or 0 for a falling one.
draw_blanked() {
  sample="blanked $*"
  awk -v start="$1" -v rises="$2" 'BEGIN {
    for (row = 0; row <= 10000; row++) {
      p = rises ? row : 10000 - row
      x = (p - 1200) / 2
      y = 300 / (1 + x * x)
      print p / 1000, (start <= p && p <= start + 200 ? "nan nan" : y " " (-x * y))
    }
  }' > $out/raw.txt
}

for start in $(seq 3000 50 7950); do
  region="${start}e-3:$((start + 200))e-3"
  draw_blanked $start 0
  report -s $region
  has 1.20 '$1'
  draw_blanked $start 1
  report -s $region
done

draw_blanked 4650 0
for region in 4.6501:4.85 4.65:4.8499; do
  refuses 'a point outside the solvent' report -s $region
done

# Draws an axis, and ranges that end on its rows, between them or just beyond the file. The points
# that are due are worked out from row numbers alone. Some axes have shifts that are rounded.
for seed in $(seq 200); do
  awk -v seed=$seed -v out=$out '
    function below(limit) { return int(rand() * limit) }
    function shift_of(row) { return sprintf("%.7f", first + step * row) }
    function up(row) { return int(row + 10.5) - 10 }
    function inside(row) { return row < 0 ? 0 : row > size ? size : row }
    function draw_range(letter,  a, b) {
      a = below(2 * size + 8) / 2 - 2
      b = below(2 * size + 8) / 2 - 2
      print letter, shift_of(a) ":" shift_of(b) > (out "/options.txt")
      early = a < b ? a : b
      late = a < b ? b : a
    }
    BEGIN {
      srand(seed)
      size = 50 + below(seed % 3 ? 3000 : 50)
      first = below(1500) / 100 - 3
      step = (seed % 2 ? 1 : -1) * (1 + below(20)) / (seed % 4 < 2 ? 10000 : 32768)
      for (row = 0; row < size; row++) print shift_of(row), 0, 0 > (out "/axis.txt")
      for (i = 0; i < 50; i++) {
        draw_range("-s")
        ends_solvent[late] = 1
        print "-s", inside(up(early)), inside(up(late + 0.5))
      }
      for (i = 0; i < 50; i++) {
        draw_range("-g")
        meets_solvent = (early in ends_solvent) && up(early) < up(late)
        print "-g", up(meets_solvent ? early + 0.5 : early), up(late)
      }
    }' > $out/due.txt
  $out/print_ranges -f 400 $(cat $out/options.txt) < $out/axis.txt | diff $out/due.txt -
done
