#!/bin/sh
# README.md's example has to work in a project that has added the package, as a user's would.
set -e

package=$(pwd)
project=$(mktemp -d)
trap 'rm -r "$project"' EXIT
cd "$project"

stet new . tool empty > log 2>&1 || { cat log; exit 1; }
rm -f src/main.tests
stet add "$package" rostering/crew_rest > log 2>&1 || { cat log; exit 1; }
sed -n '/^```stet$/,/^```$/p' "$package/README.md" | grep -v '^```' > src/main.stet

stet build --dev -o example > log 2>&1 || { cat log; exit 1; }
./example > printed
diff - printed <<'EXPECTED'
Struck the call at minute 120000.
Rest restarted. No duty before minute 1800.
Call again at minute 1800.
A duty of 600 minutes can start at minute 1800.
A duty of 660 minutes can start at minute 3000.
EXPECTED
