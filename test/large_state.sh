#!/bin/bash
# Checks that each layout that README advises for a large state is quick, natively and as a script.
# Each takes under a second, and would take over ten if every action copied the state.
set -euo pipefail
mkdir -p tmp
folder=$(mktemp -d tmp/large_state.XXXXXX)
trap 'rm -r "$folder"' EXIT

check_with() {
  for layout in unfrozen frozen_in_pieces frozen_and_left_alone; do
    timeout 5 "$@" "$layout" || { echo "$1 panicked on $layout, or took over 5 s."; exit 1; }
  done
}

stet build bench/frozen.stet -o "$folder/frozen"
check_with "$folder/frozen"

command -v node > /dev/null || { echo "There's no node to run a script." > "$SKIP_FILE"; exit 0; }
stet build bench/frozen.stet --js "$folder"
check_with node "$folder/frozen.js"
