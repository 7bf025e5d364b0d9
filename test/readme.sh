#!/bin/sh
# Runs README.md's example in a new project, as it says to, and checks that it prints what's shown.
set -eu

package=$PWD
program=$(mktemp -d)
trap 'rm -rf "$program"' EXIT
cd "$program"

# Prints README.md's block of code in this language.
block() { sed -n "/^\`\`\`$1\$/,/^\`\`\`\$/p" "$package/README.md" | sed '1d;$d'; }

mkdir src
cp "$package/package.stet" .
block stet > src/main.stet
block text > expected

{ stet add "$package" local/runmap && stet run > printed; } > log 2>&1 || { cat log >&2; exit 1; }
diff expected printed >&2
