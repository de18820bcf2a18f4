#!/bin/sh
# Releases a new program that holds only README.md's first example, as a user would.
set -eu

package=$PWD
scratch=$(mktemp -d)
trap 'rm -rf "$scratch"' EXIT

# Prints README.md's first block in this language.
first_block() {
  awk -v fence="\`\`\`$1" '$0 == fence { found = 1; next } found && /^```/ { exit } found' \
    "$package/README.md"
}

cd "$scratch"
stet new app tool >/dev/null
cd app
rm -r test src/*
first_block stet >src/main.stet
stet add "$package" local/respace
stet prove
stet release
out/main >printed
first_block text | diff - printed
