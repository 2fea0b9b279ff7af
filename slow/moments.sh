#!/bin/sh
# Takes the largest slab through more than 200 moments. Run `stet build` first.
set -e
top=$(cd "$(dirname "$0")/.." && pwd)
folder=$(mktemp -d)
trap 'rm -r "$folder"' EXIT
cd "$folder"
PROGRAM="$top/tmp/main" "$top/test/moments.py" 205
echo passed
