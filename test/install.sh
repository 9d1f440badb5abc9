#!/bin/sh
# Adds the library to another project, as its users do.
set -eu

library=$(cd "$(dirname "$0")/.." && pwd)
scratch=$(mktemp -d)
trap 'rm -rf "$scratch"' EXIT

stet new "$scratch/billing" tool empty
cd "$scratch/billing"
stet add "$library" press/royalties
