#!/bin/sh
# Runs README.md's example with the built program, $PROGRAM, and expects what it's shown to print.
set -eu
readme=$(dirname "$0")/../README.md

# Prints the lines of README.md's blocks in the language that's given.
blocks() { awk -v start="\`\`\`$1" '/^```/ { inside = ($0 == start); next } inside' "$readme"; }

mkdir bin
ln -s "$PROGRAM" bin/restore-live
blocks sh > example.sh
blocks text > expected
test -s expected

PATH="$PWD/bin:$PATH" sh -eu example.sh > printed 2>&1
sed 's|in /.*/shared/\.set-aside-[^/]*|in .../shared/.set-aside-DATE-ID|' printed | diff expected -
