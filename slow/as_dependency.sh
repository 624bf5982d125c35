#!/bin/sh
# Proves all of the package's claims as an importer would, which is without proofs/found.
# Run it from the package's top after changing a claim.
set -e
package=$(pwd)
project=$(mktemp -d)
trap 'rm -rf "$project"' EXIT
cd "$project"

stet new . tool empty >/dev/null
stet add "$package" local/floatpack
stet prove --fresh deps
