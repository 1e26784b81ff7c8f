#!/bin/sh
# A limit that's read from text doesn't build until the caller has dealt with a failure to read it.
set -eu

mkdir -p tmp
trap 'rm -f tmp/unread_limit.stet' EXIT

builds_with_limit() {
  cat >tmp/unread_limit.stet <<END
import ratings { Rounding, Rules }

fn main() {
  rounding = Rounding { places: 2, mode: :half_up }
  rules = Rules { passing_mark: 70, ceiling: 100, rounding, preference_limit: $1 }
  Console.print("{rules.preference_limit}")
}
END
  stet run tmp/unread_limit.stet
}

builds_with_limit ':at_most(ratings.read_points("10") else panic("unreadable"))'
if builds_with_limit ':at_most(ratings.read_points("10"))'; then exit 1; fi
if builds_with_limit 'ratings.read_points("10")'; then exit 1; fi
