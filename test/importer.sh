#!/bin/sh
# Adds the package to a new project, and releases programs there that call it. That can fail while
# `stet prove` passes, since an importer's release proves the guards in generic functions again, and
# without their claims. Each program has to print the same before and after it's released.
set -e
package=$(pwd)
project=$(mktemp -d)
trap 'rm -rf "$project"' EXIT
cd "$project"

stet new . tool empty >/dev/null

# `stet add` copies the package at once, and then takes a minute over guards that `stet prove` also
# proves. So it's stopped there, which leaves what a fresh clone of an importer has. The scripts in
# slow/ let it finish.
stet add "$package" local/floatpack >add.log 2>&1 &
adding=$!
while kill -0 $adding 2>/dev/null && ! grep -qs 'added to deps/' add.log; do sleep 0.1; done
kill $adding 2>/dev/null || true
wait $adding 2>/dev/null || true
grep -q '^package local/floatpack ' package.stet || { cat add.log; exit 1; }

# Takes a program's source, its name in out/, and the lines that it should print.
expect() {
  source=$1
  name=$2
  shift 2
  printf '%s\n' "$@" >expected
  stet run "$source" >before
  "out/$name" >after
  diff expected before
  diff expected after
}

sed -n '/^```stet$/,/^```$/{/^```/!p;}' "$package/README.md" >src/main.stet

stet release

expect src/main.stet main \
  '8 floats in 36 bytes: integers times 1e-2, 14 bits each, 0 exceptions, filler -0 for 1 float' \
  19.99 10
