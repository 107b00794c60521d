#!/bin/sh
# Follows README.md's example in a new project, and checks that it prints what README.md shows.
set -eu

package=$(pwd)
scratch=$(mktemp -d)
trap 'rm -rf "$scratch"' EXIT
cd "$scratch"

# Prints one of README.md's code blocks, given its language and its number among those.
block() {
  awk -v fence="\`\`\`$1" -v wanted="$2" '
    /^```/ { is_inside = ($0 == fence && ++seen == wanted); next }
    is_inside
  ' "$package/README.md"
}

eval "$(block sh 1 | sed 's|PATH/TO/roughvote|"$package"|')"
block stet 1 > src/main.stet
eval "$(block sh 2 | sed '$s|$| > "$scratch/printed"|')"
block text 1 | diff - "$scratch/printed"
