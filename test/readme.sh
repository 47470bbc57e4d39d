#!/bin/sh
# Follows README.md's first example in a new project, and checks that it prints what's shown.
set -eu

package=$PWD
folder=$(mktemp -d)
trap 'rm -rf "$folder"' EXIT
cd "$folder"

# Prints the first block of code in this language.
block() {
  awk -v fence='```'"$1" '$0 == fence { on = 1; next } on && /^```/ { exit } on' \
    "$package/README.md"
}

eval "$(block sh | sed 's|PATH/TO/THIS/FOLDER|"$package"|')"
block stet > src/main.stet
stet run > ../printed
block text | diff - ../printed
