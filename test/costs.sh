#!/bin/sh
# Times rolling appends in an optimized build.
set -e
folder=$(mktemp -d)
trap 'rm -rf "$folder"' EXIT
stet build bench/costs.stet -o "$folder/costs"
"$folder/costs"
