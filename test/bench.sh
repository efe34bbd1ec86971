#!/bin/sh
# Runs the programs in bench/, one at a time. Their time limits are for a build by `stet build`,
# which is two or three times as fast as a script's.
set -eu

scratch=$(mktemp -d)
trap 'rm -rf "$scratch"' EXIT

for program in bench/*.stet; do
  stet build "$program" -o "$scratch/program"
  "$scratch/program"
done
