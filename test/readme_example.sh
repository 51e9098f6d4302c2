#!/bin/bash
# Runs README's example as a user would, in a project of its own that adds this package, and
# expects it to print what README says.
set -euo pipefail
folder=$(mktemp -d)
trap 'rm -r "$folder"' EXIT

# The package is copied first, since the other scripts are changing its tmp/ meanwhile.
mkdir -p "$folder/package" "$folder/user/src"
cp ./*.stet "$folder/package"
cp package.stet "$folder/user"

# Prints README's first block of this kind.
first_block() {
  awk -v fence='```'"$1" 'inside && /^```$/ { exit } inside; $0 == fence { inside = 1 }' README.md
}

first_block stet > "$folder/user/src/main.stet"
first_block text > "$folder/shown"

cd "$folder/user"
stet add ../package local/replay_store
stet run src/main.stet > printed
diff -u ../shown printed
