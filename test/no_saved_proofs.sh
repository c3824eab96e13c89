#!/bin/sh
# An app isn't given proofs/found/, so it has to find every proof again. `stet prove` only saves one
# there if it took a long search, and a small edit anywhere can put such a proof out of reach.
set -eu

if saved=$(ls proofs/found 2> /dev/null) && [ -n "$saved" ]; then
  echo "These proofs took a long search, which an app may not be able to repeat:"
  echo "$saved"
  echo "Make each shorter, as WORKINGS.md says, until \`stet prove\` saves none."
  exit 1
fi
