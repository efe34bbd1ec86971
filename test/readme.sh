#!/bin/sh
# Runs each of README.md's examples, and checks what it prints. They import the package in place,
# since `stet add` takes minutes with an empty cache. slow/importer.sh covers that route.
set -eu

mkdir -p tmp
scratch=$(mktemp -d tmp/readme_XXXXXX)
trap 'rm -rf "$scratch"' EXIT

for number in $(seq "$(grep -c '^```stet$' README.md)"); do
  awk -v wanted="$number" '/^```/ { inside = /stet/ && ++count == wanted; next } inside' README.md \
    | sed 's|^import local/typesets|import typesets|' > "$scratch/main.stet"

  # The example's comments say what it prints.
  sed -n 's|.*  // ||p' "$scratch/main.stet" > "$scratch/expected"
  stet run "$scratch/main.stet" > "$scratch/printed"
  diff "$scratch/expected" "$scratch/printed"
done
