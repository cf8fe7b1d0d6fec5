#!/bin/sh
# Runs README.md's main example in a new project, and compares what it prints with what's shown.
set -eu

package=$PWD
project=$(mktemp -d)
trap 'rm -rf "$project"' EXIT

# Prints the first block of README.md that's in this language.
first_block() {
  awk -v fence="\`\`\`$1" 'inside && /^```/ { exit } inside { print } $0 == fence { inside = 1 }' \
    "$package/README.md"
}

cd "$project"
stet new . tool empty
stet add "$package" local/skewjoin
first_block stet > src/main.stet
stet run src/main.stet > printed.txt
first_block text | diff - printed.txt
