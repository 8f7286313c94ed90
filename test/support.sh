# What the scripts in test/ share. Each one runs in the package's folder, and begins by sourcing this.
set -e

# The scripts run side by side, so each has a folder of its own. Stet caches the build.
out=dist/test/$(basename "$0" .sh)
stet build --lib c nmr.stet -o $out

# Builds each of these C files into a program of its name in $out.
compile() {
  for source in "$@"; do
    cc -O2 -Wall -Wextra -Werror -I$out "$source" $out/libnmr.a -pthread -lm \
      -o "$out/$(basename "$source" .c)"
  done
}

# Takes a program in $out and its arguments. What that prints is the sample for the next reports.
draw() {
  sample="$*"
  $out/"$@" > $out/raw.txt
}

# Runs the small caller on the sample, with these options.
report() { $out/report -f 400 "$@" < $out/raw.txt > $out/printed.txt; }

complain() {
  cat $out/printed.txt >&2
  echo "$sample: expected $1" >&2
  exit 1
}

# The checks below are of the last report, and each takes what's expected first.

# Expects the whole report, which it reads from standard input.
prints() { diff - $out/printed.txt; }

# Expects a line that matches this extended regular expression.
says() { grep -Eq "$1" $out/printed.txt || complain "a line like $1"; }

# Expects these words from an awk expression, one for each group's row. A third argument is an awk
# condition that chooses among the lines under the heading instead.
has() {
  got=$(awk "NR > 2 && (${3:-/^ /}) { printf \"%s%s\", space, ($2); space = \" \" }" $out/printed.txt)
  [ "$got" = "$1" ] || complain "$1"
}

counts() { has "$1" '$5'; }

# Expects each group's shift and count, as in '4.12=2 2.05=3', and no other line.
shifts_and_counts() { has "$1" '$1 "=" $5' 1; }

# Expects an x for each group that misses its count, and a dot for each other.
misses() { has "$1" '/misses by over 0.2/ ? "x" : "."'; }

# Takes the start of a complaint, and a command that has to make it and exit with 1.
refuses() {
  complaint=$1 status=0
  shift
  "$@" 2> $out/complaint.txt || status=$?
  if [ $status != 1 ] || ! grep -q "^report: $complaint" $out/complaint.txt; then
    cat $out/complaint.txt >&2
    complain "\"$complaint\" and a status of 1 from: $*"
  fi
}
