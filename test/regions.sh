#!/bin/sh
# Checks from C that a solvent region doesn't spoil the areas beside it. It runs in the package's
# folder.
set -e

# This has a folder of its own, since it runs beside hosts.sh.
out=dist/regions
stet build --lib c nmr.stet -o $out
cc -O2 -Wall -Wextra -Werror -I$out test/regions.c $out/libnmr.a -pthread -lm -o $out/regions
$out/regions 100
