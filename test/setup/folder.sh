# Gives a script an empty $folder, which is removed as it ends, and stops it at its first failure.
set -e
folder=$(mktemp -d)
trap 'rm -r "$folder"' EXIT
