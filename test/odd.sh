#!/bin/sh
# Checks the rules from C, on odd spectra. It runs in the package's folder.
set -e

# This has a folder of its own, since it runs beside hosts.sh.
out=dist/odd_spectra
stet build --lib c nmr.stet -o $out
cc -O2 -Wall -Wextra -Werror -I$out test/odd.c $out/libnmr.a -pthread -lm -o $out/odd
$out/odd 1500
