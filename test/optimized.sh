#!/bin/sh
# Builds and runs each program in optimized/, one at a time. They time the package, need its
# vector loops or make millions of changes, and a script in test/ is built without optimizing.

set -e
mkdir -p tmp
for source in optimized/*.stet; do
  program=tmp/$(basename "$source" .stet)
  stet build "$source" -o "$program"
  "$program"
done
