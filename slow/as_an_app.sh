#!/bin/sh
# Adds the package to a new app, and releases README.md's example. An app proves the claims again
# without proofs/found/, so a proof that only just passes here can fail there. Run it from the top.
set -eu
package=$(pwd)
scratch=$(mktemp -d)
trap 'rm -rf "$scratch"' EXIT

stet new "$scratch/app" tool empty
cd "$scratch/app"
stet add "$package" fitness/reps
rm -rf src/main.tests test
sed -n '/^```stet$/,/^```$/p' "$package/README.md" | grep -v '^```' > src/main.stet
stet release
test "$(out/main | wc -l)" -eq 5
