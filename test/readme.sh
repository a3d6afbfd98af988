#!/bin/sh
# Runs README.md's example as README.md says to, and checks that it prints what's shown there.
set -eu

package=$(pwd)
work=$(mktemp -d)
trap 'rm -rf "$work"' EXIT
block() { sed -n "/^\`\`\`$1\$/,/^\`\`\`\$/{/^\`\`\`/!p;}" "$package/README.md"; }

cd "$work"
stet new sensor tool empty > /dev/null
cd sensor
stet add "$package" pen/farheap
block stet > src/main.stet
stet run > "$work/printed"
block text | diff - "$work/printed"
