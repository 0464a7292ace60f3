#!/bin/sh
set -e

# Follows the README's steps for a new project, and compares what its example prints.
package=$PWD
block() { sed -n "/^\`\`\`$1\$/,/^\`\`\`\$/p" "$package/README.md" | sed '1d;$d'; }

folder=$(mktemp -d)
trap 'rm -rf "$folder"' EXIT
cd "$folder"
eval "$(block sh | sed 's|PATH/TO/vidsynth|"$package"|')"
block stet > src/main.stet
stet run > printed.txt
block text | diff - printed.txt
