#!/bin/sh
# Runs and proves README.md's first example in a project of its own, under `must terminate`. The
# package's proofs have to be found afresh there, and can fail even though they pass here.
set -eu

package=$(pwd)
scratch=$(mktemp -d)
trap 'rm -rf "$scratch"' EXIT

stet new "$scratch/importer" tool empty
cd "$scratch/importer"
stet add "$package" local/typesets
{
  printf 'must terminate\n\n'
  sed '/^```$/q' "$package/README.md" | sed -n '/^```stet$/,$p' | grep -v '^```'
} > src/main.stet

# The example's comments say what it prints.
sed -n 's|.*  // ||p' src/main.stet > ../expected
stet run > ../printed
diff ../expected ../printed
stet prove
