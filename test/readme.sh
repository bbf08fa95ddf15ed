#!/bin/sh
# Runs README.md's first program as it says to, in a new project, and compares what that prints.
set -eu

package=$(pwd)
folder=$(mktemp -d)
trap 'rm -rf "$folder"' EXIT

# Prints README.md's block of code in this language.
block() { sed -n "/^\`\`\`$1\$/,/^\`\`\`\$/p" "$package/README.md" | sed '1d;$d'; }

cd "$folder"
echo "stet 2" > package.stet
stet add "$package" me/presize
block stet > main.stet
block text > expected.txt
stet run main.stet > actual.txt
test -s expected.txt
diff expected.txt actual.txt
