#!/bin/sh
# Runs test/hills.sh with all 800 traits. Set PROGRAM to the built program's full path, and
# start in an empty folder with 2 GB free.
TRAITS=800 exec "$(dirname "$0")/../test/hills.sh"
