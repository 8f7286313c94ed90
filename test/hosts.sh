#!/bin/sh
# Builds the library for C, and runs the C programs that test it. It runs in the package's folder.
set -e

stet build --lib c nmr.stet -o dist/c
compile() { cc -O2 -Wall -Wextra -Werror -Idist/c "$1" dist/c/libnmr.a -pthread -lm -o "$2"; }

compile test/survey.c dist/survey
dist/survey
