#!/bin/sh
# Releases the README's example in a project of its own, as a user of this package would.
set -eu

package=$PWD
work=$(mktemp -d)
trap 'rm -rf "$work"' EXIT

# Prints the README's first block of code in this language.
readme_block() {
  awk -v start="\`\`\`$1" '$0 == start { on = 1; next } on && /^```/ { exit } on' "$package/README.md"
}

stet new "$work/user" tool empty
cd "$work/user"
stet add "$package" appliance/faultring

readme_block stet > src/main.stet
stet release
out/main > "$work/printed"
readme_block text | diff - "$work/printed"
