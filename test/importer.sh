#!/bin/sh
# Runs README.md's examples in a project of its own, as a user would.
#
# That project's `stet prove` shouldn't have to prove any of the package's claims. A
# `proved require` anywhere in the package would make it, so write `claim if` instead.
set -eu

package=$PWD
work=$(mktemp -d)
trap 'rm -rf "$work"' EXIT

stet new "$work/user" tool empty
cd "$work/user"
stet add "$package" local/polygons
rm -f src/main.tests
for example in 1 2 3; do
  awk -v wanted="$example" '/^```/ { inside = /stet/ && ++seen == wanted; next } inside' \
    "$package/README.md" > src/main.stet

  # The example's comments give what it prints.
  sed -n 's|.*)  // ||p' src/main.stet > "$work/expected"
  stet run src/main.stet > "$work/printed"
  diff "$work/expected" "$work/printed"

  stet prove > "$work/report"
  cat "$work/report"
  if grep '^Proved' "$work/report"; then exit 1; fi
done
