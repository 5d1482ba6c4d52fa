#!/bin/sh
# Runs the worst cases in an optimized build. A development build checks idmap's whole table each
# time that a file is created, which takes minutes at this size.
set -e
folder=$(mktemp -d)
trap 'rm -rf "$folder"' EXIT
stet build bench/extremes.stet -o "$folder/extremes"
"$folder/extremes"
