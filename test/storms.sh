#!/bin/sh
# Runs months of alarms in an optimized build.
set -e
folder=$(mktemp -d)
trap 'rm -rf "$folder"' EXIT
stet build bench/storms.stet -o "$folder/storms"
"$folder/storms"
