#!/bin/sh
# Checks from C that the library is as accurate as README.md says.
. test/support.sh

compile test/survey.c
$out/survey 50
