#!/bin/sh
# Rains on a lake for its whole hour, with a hand that's reported 240 times a second. It measures
# the rock's memory as JavaScript, which is how the page holds it, and the wait for an old layer as
# Wasm, which is how the page makes one. Run it from the project's top. It takes about 40 minutes.
set -e
work=$(mktemp -d)
trap 'rm -rf "$work"' EXIT

# Only what's under site/ can be built for a browser.
mkdir -p "$work/site/src"
cp package.stet slow/hour.mjs "$work"
cp site/src/*.stet slow/hour.stet "$work/site/src"
cd "$work"
stet build site/src/hour.stet --lib wasm -o wasm
stet build site/src/hour.stet --lib js -o js
node hour.mjs wait "$work/wasm"
node --expose-gc hour.mjs memory "$work/js"
