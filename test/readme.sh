#!/bin/sh
# Runs README.md's example, and checks what it prints. It imports the package in place, since
# `stet add` takes minutes with an empty cache. slow/importer.sh covers that route.
set -eu

mkdir -p tmp
scratch=$(mktemp -d tmp/readme_XXXXXX)
trap 'rm -rf "$scratch"' EXIT

sed -n '/^```stet$/,/^```$/p' README.md \
  | sed -e '/^```/d' -e 's|^import local/typesets|import typesets|' > "$scratch/main.stet"

# The example's comments say what it prints.
sed -n 's|.*  // ||p' "$scratch/main.stet" > "$scratch/expected"
stet run "$scratch/main.stet" > "$scratch/printed"
diff "$scratch/expected" "$scratch/printed"
