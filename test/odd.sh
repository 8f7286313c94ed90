#!/bin/sh
# Checks the rules from C, on odd spectra.
. test/support.sh

compile test/odd.c
$out/odd 1500
