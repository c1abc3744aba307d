#!/bin/sh
# Builds and runs each program in test/optimized/, one at a time. They time the package or make
# millions of changes, and a script that's directly in test/ is built without optimizing.

set -e
mkdir -p tmp
for source in test/optimized/*.stet; do
  program=tmp/$(basename "$source" .stet)
  stet build "$source" -o "$program"
  "$program"
done
