#!/bin/sh
# Each of README.md's examples has to print what's shown below it, in a project that has added the
# package as a user's would.
set -e

package=$(pwd)
project=$(mktemp -d)
trap 'rm -r "$project"' EXIT
cd "$project"

# Prints one of README.md's blocks, given its language and its number among those.
block() {
  awk -v language="$1" -v wanted="$2" '
    /^```/ { is_inside = $0 == "```" language && ++seen == wanted; next }
    is_inside
  ' "$package/README.md"
}

stet new . tool empty > log 2>&1 || { cat log; exit 1; }
rm -f src/main.tests
stet add "$package" rostering/crew_rest > log 2>&1 || { cat log; exit 1; }

examples=$(grep -c '^```stet$' "$package/README.md")
for number in $(seq "$examples"); do
  block stet "$number" > src/main.stet
  stet build --dev -o example > log 2>&1 || { cat log; exit 1; }
  ./example > printed
  block text "$number" | diff - printed
done
