#!/bin/sh
# Runs the library on a million points.
. test/support.sh

compile test/large.c
$out/large
