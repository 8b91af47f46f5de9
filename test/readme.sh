#!/bin/sh
# README.md's example has to print what README.md shows, in a user's project.
set -eu

work=$(mktemp -d)
trap 'rm -rf "$work"' EXIT

# The package is copied first, since the other scripts write to its tmp/ meanwhile.
mkdir -p "$work/faultsim/core" "$work/user/src"
cp faultsim.stet package.stet "$work/faultsim"
cp core/*.stet "$work/faultsim/core"
cp package.stet "$work/user"

# Prints what's between the fences of README.md's block in the language $1.
block() {
  sed -n "/^\`\`\`$1\$/,/^\`\`\`\$/p" README.md | sed '1d;$d'
}

block stet > "$work/user/src/main.stet"
block text > "$work/shown"
cd "$work/user"
stet add ../faultsim local/faultsim
stet run src/main.stet > "$work/printed"
diff "$work/shown" "$work/printed"
