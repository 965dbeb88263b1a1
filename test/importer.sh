#!/bin/sh
# Puts README.md's example in a new program, as a user would. It has to print what README.md says,
# and to pass `stet prove`, which a clause in this package could otherwise make it fail.
set -eu

package=$PWD
work=$(mktemp -d)
trap 'rm -rf "$work"' EXIT

# Prints README.md's code block in the given language.
block() { sed -n "/^\`\`\`$1\$/,/^\`\`\`\$/p" "$package/README.md" | sed '1d;$d'; }

cd "$work"
stet new user tool empty
cd user
stet add "$package" local/clusterscan
rm -f src/main.tests
block stet > src/main.stet
block text > ../expected.txt

stet prove
stet run src/main.stet > ../printed.txt
diff ../expected.txt ../printed.txt
