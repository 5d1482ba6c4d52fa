#!/bin/sh
# Runs the storms that take longest in an optimized build.
set -e
folder=$(mktemp -d)
trap 'rm -rf "$folder"' EXIT
stet build bench/storms.stet -o "$folder/storms"
"$folder/storms" long
