#!/bin/sh
# Follows README.md as a new user would: adds the package to an empty project, runs each example, and
# compares what it prints with the output that's shown under it.
set -eu

package=$(pwd)
project=$(mktemp -d)
trap 'rm -rf "$project"' EXIT

# Prints the lines inside README.md's nth fenced block.
block() {
  awk -v n="$1" '/^```/ { fences++; next } fences == 2 * n - 1' "$package/README.md"
}

cd "$project"
cp "$package/package.stet" .
mkdir src
block 1 > src/main.stet
stet add "$package" local/metering

for example in 1 3 5; do
  block "$example" > src/main.stet
  block "$((example + 1))" > expected.txt
  test -s expected.txt

  stet run src/main.stet > printed.txt
  diff expected.txt printed.txt
done
