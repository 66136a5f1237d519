#!/bin/sh
# Adds the package to a new program, as a user would, and proves and runs that. Each of the README's
# examples has to print what it says.
. test/setup/caller.sh
awk '/^```/ { inside = /stet/; count += inside; next } inside { print > ("example" count) }' \
  "$package/README.md"
for example in example*; do
  cp "$example" src/main.stet
  sed -n 's|.*Console.print(.*// ||p' src/main.stet > expected
  stet prove
  stet run src/main.stet > printed
  test -s expected
  diff expected printed
done
