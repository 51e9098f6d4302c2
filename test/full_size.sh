#!/bin/bash
# Runs the benchmark, which takes a few seconds. It would take many minutes if an ordinary dispatch
# copied the state or picked an input for each subscriber, or if each trim shifted the whole log.
set -euo pipefail
mkdir -p tmp
folder=$(mktemp -d tmp/full_size.XXXXXX)
trap 'rm -r "$folder"' EXIT

stet build bench/main.stet -o "$folder/bench"
timeout 60 "$folder/bench" || { echo "The benchmark panicked, or took over a minute."; exit 1; }
