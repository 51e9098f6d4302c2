#!/bin/bash
# Runs README's example as a user would, in a project of its own that adds this package.
set -euo pipefail
folder=$(mktemp -d)
trap 'rm -r "$folder"' EXIT

# The package is copied first, since the other scripts are changing its tmp/ meanwhile.
mkdir -p "$folder/package" "$folder/user/src"
cp ./*.stet "$folder/package"
cp package.stet "$folder/user"
awk '/^```$/ { exit } inside; /^```stet$/ { inside = 1 }' README.md > "$folder/user/src/main.stet"

cd "$folder/user"
stet add ../package local/replay_store
stet run src/main.stet > printed

diff -u - printed << 'END'
19.25 -> 18.75
switch_boiler(true)
replays: true
END
