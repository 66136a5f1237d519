#!/bin/sh
# Adds the package to a new program, as a user would, and proves and runs that. The README's example
# has to print what it says.
set -e
package=$PWD
folder=$(mktemp -d)
trap 'rm -r "$folder"' EXIT
cd "$folder"
stet new . tool empty
stet add "$package" local/checkerboard
sed -n '/^```stet$/,/^```$/p' "$package/README.md" | grep -v '^```' > src/main.stet
sed -n 's|.*Console.print(.*// ||p' src/main.stet > expected
stet prove
stet run src/main.stet > printed
test -s expected
diff expected printed
