#!/bin/sh
# Runs README.md's example from a separate project, as a user would, and checks that each line
# prints what its comment says.
set -eu

package=$PWD
work=$(mktemp -d)
trap 'rm -rf "$work"' EXIT

stet new "$work/user" tool empty >/dev/null
cd "$work/user"
rm -f src/*.tests
sed -n '/^```stet$/,/^```$/p' "$package/README.md" | grep -v '^```' >src/main.stet
sed -n 's|^ *Console\.print(.*)  // ||p' src/main.stet >"$work/expected"
test -s "$work/expected"

stet add "$package" exams/ratings
stet run src/main.stet >"$work/printed"
diff "$work/expected" "$work/printed"
