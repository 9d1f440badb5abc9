#!/bin/sh
# Adds the library to another project, and builds programs on it there, as its users do.
set -eu

library=$(cd "$(dirname "$0")/.." && pwd)
scratch=$(mktemp -d)
trap 'rm -rf "$scratch"' EXIT

stet new "$scratch/billing" tool empty
cd "$scratch/billing"
stet add "$library" press/royalties

# Whatever the demo and the command do, a user's program can do with the same imports.
for program in "$library/demo/library.stet" "$library/src/royalties/main.stet"; do
  sed 's#^import royalties#import press/royalties#' "$program" > src/main.stet
  stet needs --fix
  stet check
done
