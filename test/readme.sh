#!/bin/sh
# Follows README.md's first fit in a new project, and expects the output that it shows. No other
# test uses the package as a dependency, where an import that starts with / wouldn't build.
set -eu

package=$PWD
block() { sed -n "/^\`\`\`$1\$/,/^\`\`\`\$/{/^\`\`\`/!p;}" "$package/README.md"; }

scratch=$(mktemp -d)
trap 'rm -rf "$scratch"' EXIT
cd "$scratch"

eval "$(block sh | sed 's/DIR/"$package"/')"
block stet > src/main.stet
stet run > "$scratch/printed"
block text | diff - "$scratch/printed"
