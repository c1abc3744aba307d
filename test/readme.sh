#!/bin/sh
# Follows README.md's steps from an empty folder, and checks that they print what it shows.

set -e
package=$PWD
work=$(mktemp -d)
trap 'rm -rf "$work"' EXIT

# Prints the README's code block in the given language.
block() { sed -n "/^\`\`\`$1\$/,/^\`\`\`\$/p" "$package/README.md" | sed '1d;$d'; }

mkdir "$work/grades"
cd "$work/grades"
block sh | sed 's|PATH/TO/THIS/FOLDER|"$1"|' | sh -es "$package"
block stet > src/main.stet
stet run > "$work/printed"
test -s "$work/printed"
block text | diff - "$work/printed"
