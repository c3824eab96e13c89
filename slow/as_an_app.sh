#!/bin/sh
# Adds the package to new apps, proves it there, and releases README.md's examples. An app gets
# neither proofs/found/ nor this machine's cache, so a proof that passes here can fail there. Run it
# from the top.
set -eu
package=$(pwd)
scratch=$(mktemp -d)
trap 'rm -rf "$scratch"' EXIT
export STET_CACHE="$scratch/cache"

enter_new_app() {
  stet new "$scratch/$1" tool empty
  cd "$scratch/$1"
  stet add "$package" fitness/reps
  rm -rf src/main.tests test
}

write_example() {
  awk -v wanted="$1" '/^```/ { inside = /stet/ && ++seen == wanted; next } inside' \
    "$package/README.md" > src/main.stet
}

# `stet prove deps` doesn't say what failed, so a copy of the app's package is proved first. That
# mustn't take a long search either.
prove_copy() {
  cp -R deps/fitness.reps "$scratch/copy"
  test ! -e "$scratch/copy/proofs"
  (cd "$scratch/copy" && stet prove --thorough --fresh && "$package/test/no_saved_proofs.sh")
}

prove_deps() {
  stet prove deps "$@" 2> "$scratch/verdict" || { cat "$scratch/verdict"; exit 1; }
  test "$(tail -n 1 "$scratch/verdict")" = "prove: passed."
}

release_example() {
  write_example "$1"
  stet release
}

enter_new_app examples
write_example 1
prove_copy
prove_deps
prove_deps --fresh

release_example 1
test "$(out/main)" = "$(awk '/^```/ { inside = /text/; next } inside' "$package/README.md")"
release_example 2
test "$(out/main)" = "$(printf 'Set 1: 5\nSet 2: 5')"
release_example 3
test "$(out/main)" = "Set 1: 7"

enter_new_app every_call
cat > src/main.stet << 'END'
import fitness/reps { Counter, Exercise, Sample }

fn main() {
  still = List.filled(100, Sample { x: 0, y: 0, z: 1000 })
  var counter = Counter(samples_per_second: 50)
  var events = counter.push(still)
  events += counter.cue(:exercise(Exercise { kind: :lift, first_move: :down }))
  events += counter.lose(10)
  events += counter.push(still)
  events += counter.lose(200)
  events += counter.finish()
  Console.print("{events.size} events")
}
END
prove_deps
