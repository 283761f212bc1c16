#!/bin/sh
# Adds the package to a new project, as README.md says to, and checks that the example there prints
# what README.md shows.
set -eu

package=$PWD
work=$(mktemp -d)
trap 'rm -rf "$work"' EXIT

# Prints README.md's code block in the given language.
block() {
  awk -v start="\`\`\`$1" '/^```/ { inside = ($0 == start); next } inside' "$package/README.md"
}

cd "$work"
stet new app tool empty
cd app
stet add "$package" committee/outranking
block stet > src/main.stet
block text > ../expected.txt
stet run > ../printed.txt
diff ../expected.txt ../printed.txt
