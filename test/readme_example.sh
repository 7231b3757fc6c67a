#!/bin/sh
# README.md's example has to pass its proofs in a new project, and print just what README.md shows.
set -eu

package=$PWD
project=$(mktemp -d)
trap 'rm -rf "$project"' EXIT

# Prints the first block of README.md that's in this language.
block() {
  awk -v opening="\`\`\`$1" '
    inside && $0 == "```" { exit }
    inside { print }
    $0 == opening { inside = 1 }
  ' "$package/README.md"
}

cd "$project"
stet new . tool empty
stet add "$package" local/rainshadow
block stet > src/main.stet
block text > shown.txt
test -s shown.txt

stet prove
stet run > printed.txt
diff shown.txt printed.txt
