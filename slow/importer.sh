#!/bin/sh
# Does what README.md tells a user to do, and releases the result. A release proves the package's
# claims again, by stricter rules than `stet prove` uses here, and that takes a few minutes.
set -eu

package=$(cd "$(dirname "$0")/.." && pwd)
work=$(mktemp -d)
trap 'rm -rf "$work"' EXIT
stet new "$work/user" tool empty > /dev/null
cd "$work/user"
stet add "$package" pen/farheap

sed -n '/^```stet$/,/^```$/{/^```/!p;}' "$package/README.md" > src/main.stet
stet release
out/main | grep '^got [0-9]* for 0 transfers$'
