# Moves a script into a new program that has added the package from $package, as a user would.
. test/setup/folder.sh
package=$PWD
cd "$folder"
stet new . tool empty
stet add "$package" local/checkerboard
