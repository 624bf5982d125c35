#!/bin/sh
# Proves all of the package's claims as an importer would, which is without proofs/found.
# Run it from the package's top after changing a claim.
. test/helpers/scratch_importer.sh

stet add "$package" local/floatpack
stet prove --fresh deps
