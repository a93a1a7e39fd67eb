#!/bin/sh
# Uses this package from a project of its own, as a user would. A user's release proves the
# package's claims again, and a proof that only just passes here may not be found there.
set -eu

package=$PWD
work=$(mktemp -d)
trap 'rm -rf "$work"' EXIT

# Prints the README's first block of code in this language.
readme_block() {
  awk -v start="\`\`\`$1" '$0 == start { on = 1; next } on && /^```/ { exit } on' "$package/README.md"
}

stet new "$work/user" tool empty
cd "$work/user"
stet add "$package" appliance/faultring

for program in tests/relying.stet demo/main.stet; do
  sed 's|^import faultring|import appliance/faultring|' "$package/$program" > src/main.stet
  stet prove --thorough
done

readme_block stet > src/main.stet
stet release
out/main > "$work/printed"
readme_block text | diff - "$work/printed"
