#!/bin/sh
# Checks from C that clear signals are kept.
. test/support.sh

compile test/signals.c
$out/signals 100
