#!/bin/sh
# Proves and releases each of README.md's examples from a separate project, as a user would, and
# checks that each line of the released program prints what its comment says.
set -eu

. test/support/new_caller.sh

awk -v work="$work" '
  /^```$/ { file = "" }
  file { print >file }
  /^```stet$/ { file = work "/example-" ++count }
' "$package/README.md"

for example in "$work"/example-*; do
  cp "$example" src/main.stet
  sed -n 's|^ *Console\.print(.*)  // ||p' src/main.stet >"$work/expected"
  test -s "$work/expected"

  stet prove
  stet release
  out/main >"$work/printed"
  diff "$work/expected" "$work/printed"
done
