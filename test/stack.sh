#!/bin/sh
# Measures the stack of each call that an appliance makes, and checks it against the README's figure.
set -eu

work=$(mktemp -d)
trap 'rm -rf "$work"' EXIT

stet build firmware/calls.stet --lib c --freestanding --target x86_64-linux-gnu -o "$work"
sed -n 's|^// \([a-z_]*\) .* own frames take about \([0-9]*\) bytes of stack.*|\1 \2|p' \
  "$work/calls.h" > "$work/measured"

# A row such as "| `Ring.save` | 6,144 |" is the figure for the export ring_save.
awk -F'|' '/^\| `.*` \| [0-9,]+ \|$/ {
  gsub(/[ ,]/, "", $3); gsub(/[`,]/, "", $2); gsub(/\./, "_", $2)
  count = split(tolower($2), calls, " ")
  for (i = 1; i <= count; i++) print calls[i], $3
}' README.md > "$work/figures"

status=0
for call in $(sed -n 's/^export fn \([a-z_]*\).*/\1/p' firmware/calls.stet); do
  measured=$(sed -n "s/^$call //p" "$work/measured")
  figure=$(sed -n "s/^$call //p" "$work/figures")
  if [ -z "$measured" ] || [ -z "$figure" ] || [ "$measured" -gt "$figure" ]; then
    echo "$call takes ${measured:-unknown} bytes of stack, and the README gives ${figure:-no figure}"
    status=1
  fi
done

exit $status
