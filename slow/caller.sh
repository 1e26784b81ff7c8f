#!/bin/sh
# Releases caller.stet from a separate project. A caller proves the package's claims again for
# itself, so a proof that passes here can still fail there. Run it from the package's folder.
set -eu

. test/support/new_caller.sh

# There the package goes by the name that it was added under.
sed -e 's|^import ratings |import exams/ratings |' \
  -e 's|^import eligible |import exams/ratings/eligible |' \
  "$package/slow/caller.stet" >src/main.stet

stet release
printf '80.00\nA\n' >"$work/expected"
out/main | diff "$work/expected" -
