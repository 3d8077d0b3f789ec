#!/bin/sh
set -e
# Runs each example in README.md, and expects just what's shown below it.

sed -n '/^```console$/,/^```$/p' "$(dirname "$0")/../README.md" | grep -v '^```' > shown
mkdir tmp
ln -s "$PROGRAM" tmp/main

sed -n 's/^\$ //p' shown | while read -r example; do
  printf '$ %s\n' "$example"
  sh -c "$example"
done > printed

diff shown printed
