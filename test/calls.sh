#!/bin/sh
# Makes each of the single steps and the whole analysis from C.
. test/support.sh

compile test/calls.c
$out/calls
