#!/bin/sh
# Uses this package from a project of its own, as a user would. A user's release proves the
# package's claims again, and a proof that only just passes here may not be found there.
set -eu

package=$PWD
work=$(mktemp -d)
trap 'rm -rf "$work"' EXIT

# Prints the README's first block of code in this language, or its second.
readme_block() {
  awk -v start="\`\`\`$1" -v wanted="${2:-1}" '
    $0 == start && ++seen == wanted { on = 1; next }
    on && /^```/ { exit }
    on
  ' "$package/README.md"
}

# Prints one of this package's files as a user would write it.
as_user() { sed 's|^import faultring|import appliance/faultring|' "$package/$1"; }

stet new "$work/user" tool empty
cd "$work/user"
stet add "$package" appliance/faultring

for program in tests/relying.stet demo/main.stet; do
  as_user "$program" > src/main.stet
  stet prove --thorough
done

readme_block stet > src/main.stet
stet release
out/main > "$work/printed"
readme_block text | diff - "$work/printed"

# The README's appliance is the one that's tested.
as_user firmware/appliance.stet > src/appliance.stet
readme_block stet 2 | diff - src/appliance.stet
stet check src/appliance.stet
