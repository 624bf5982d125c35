# Makes an empty project in a scratch folder, and moves there. The scripts that try the package as
# an importer source this, from the package's top. The folder is removed when they exit.
set -e
package=$(pwd)
project=$(mktemp -d)
trap 'rm -rf "$project"' EXIT
cd "$project"
stet new . tool empty >/dev/null

# Takes a released program's source, its name in out/, and the lines that it should print, both when
# it's run from that source and as it was released.
expect() {
  source=$1
  name=$2
  shift 2
  printf '%s\n' "$@" >expected
  stet run "$source" >before
  "out/$name" >after
  diff expected before
  diff expected after
}
