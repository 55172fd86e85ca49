#!/bin/sh
# Runs README.md's example in a new project, as a user would, and compares its output with the text.
# Run it from the package's folder. It takes over a minute, since `stet add` proves the package.
set -eu

package=$PWD
project=$(mktemp -d)
trap 'rm -rf "$project"' EXIT

block() { sed -n "/^\`\`\`$1\$/,/^\`\`\`\$/p" "$package/README.md" | sed '1d;$d'; }

cd "$project"
stet new . tool empty >/dev/null
stet add "$package" local/nat >/dev/null
block stet >src/main.stet
block text >expected
test -s expected
stet run src/main.stet >actual
diff expected actual
