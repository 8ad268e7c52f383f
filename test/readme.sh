#!/bin/sh
# Follows README.md in a new project, as its first user would.
set -eu

package=$PWD
work=$(mktemp -d)
trap 'rm -rf "$work"' EXIT

# Prints README.md's nth block of code in this language.
block() {
  awk -v opening='```'"$1" -v wanted="$2" '
    $0 == "```" { inside = 0 }
    inside { print }
    $0 == opening && ++seen == wanted { inside = 1 }
  ' "$package/README.md"
}

expect_printed() {
  printed=$(stet run src/main.stet)
  [ "$printed" = "$1" ] || { echo "expected \"$1\", but got \"$printed\""; exit 1; }
}

cd "$work"
eval "$(block sh 1 | sed 's/ DIR / "$package" /')" > /dev/null

block stet 1 > src/main.stet
expect_printed "online: You're on the air"

awk -v line="$(block text 1)" '{ print } /^limits / { print line }' package.stet > limited
mv limited package.stet
block stet 2 > src/main.stet

# The configured code is wrong, so a SIM that keeps all three tries was sent none.
expect_printed "the SIM rejected the unlock code, and has 2 tries left"
[ "$(wc -c < rejected-codes)" -eq 13 ]
expect_printed "the SIM rejected the unlock code, and has 3 tries left"
