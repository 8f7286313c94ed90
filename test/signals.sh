#!/bin/sh
# Checks from C that clear signals are kept. It runs in the package's folder.
set -e

# This has a folder of its own, since it runs beside hosts.sh.
out=dist/signals
stet build --lib c nmr.stet -o $out
cc -O2 -Wall -Wextra -Werror -I$out test/signals.c $out/libnmr.a -pthread -lm -o $out/signals
$out/signals 100
