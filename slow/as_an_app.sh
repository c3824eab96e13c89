#!/bin/sh
# Adds the package to a new app, and releases README.md's examples. An app proves the claims again
# without proofs/found/, so a proof that only just passes here can fail there. Run it from the top.
set -eu
package=$(pwd)
scratch=$(mktemp -d)
trap 'rm -rf "$scratch"' EXIT

stet new "$scratch/app" tool empty
cd "$scratch/app"
stet add "$package" fitness/reps
rm -rf src/main.tests test

release_example() {
  awk -v wanted="$1" '/^```/ { inside = /stet/ && ++seen == wanted; next } inside' \
    "$package/README.md" > src/main.stet
  stet release
}

release_example 1
test "$(out/main)" = "$(awk '/^```/ { inside = /text/; next } inside' "$package/README.md")"
release_example 2
test "$(out/main)" = "$(printf 'Set 1: 5\nSet 2: 5')"
release_example 3
test "$(out/main)" = "Set 1: 7"
