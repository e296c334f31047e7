#!/bin/sh
# Leaves lakes 1 to 32 alone for their whole hour, with the showers off, and follows their mistakes.
# Run it from the project's top. It takes about 7 minutes of one core.
set -e
work=$(mktemp -d)
trap 'rm -rf "$work"' EXIT

# The gate would find a .tests file in slow/, so this one is only written into a copy.
cp -R package.stet site "$work"
cd "$work"
cat > site/src/lakes.tests <<'END'
import ./tidiness { expect_an_hour_of_wandering }

test "the last mistakes of lakes 1 to 32 wander all the way to the bottom" {
  set_time_limit(2h)
  expect_an_hour_of_wandering(each(1..=32))
}
END
stet test site/src/lakes.tests --optimized
