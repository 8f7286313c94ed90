#!/bin/sh
# Checks from C that a solvent region doesn't spoil the areas beside it.
. test/support.sh

compile test/regions.c
$out/regions 100
