#!/bin/sh
# Follows the steps of README.md's first program, and checks that it prints what's shown there.
set -e
folder=$(mktemp -d)
trap 'rm -rf "$folder"' EXIT
readme=$PWD/README.md

# Prints the first block of code in a language.
first_block() {
  awk -v start="\`\`\`$1" 'on && /^```/ { exit } on; $0 == start { on = 1 }' "$readme"
}

# The steps make a project beside the package, so they start in a copy of it.
mkdir -p "$folder/runway/proofs"
cp ./*.stet "$folder/runway"
cp proofs/*.stet "$folder/runway/proofs"
cd "$folder/runway"

eval "$(first_block sh)"
first_block stet > src/main.stet
stet run > "$folder/printed"
first_block text | diff - "$folder/printed"
