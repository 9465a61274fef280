#!/bin/sh
# Adds the package to an empty program, as a user would. An import that starts at the project's root
# works in this folder, but not there.
set -e
package=$(pwd)
program=$(mktemp -d)
trap 'rm -rf "$program"' EXIT
cd "$program"

stet new . tool empty
stet add "$package" labels/lettering
rm -f src/main.tests
cat > src/main.stet <<'END'
import labels/lettering

fn main() { Console.print("{lettering.render("LT L", 25.0).pixels.size}") }
END

stet build
test "$(tmp/main)" = 1334

# The README's example of a whole label, which is its second, prints what the README says.
awk '/^```/ { fences++; next } fences == 3' "$package/README.md" > src/main.stet
awk '{ print } /^limits/ { print "  may edit granola.pgm" }' package.stet > granted
mv granted package.stet
stet build
tmp/main > printed
sed -n 's/^    size /size /p' "$package/README.md" | diff - printed
test "$(head -c 15 granola.pgm)" = "$(printf 'P5\n464 196\n255')"

# Its third, which has underlines, saves a picture.
awk '/^```/ { fences++; next } fences == 5' "$package/README.md" > src/main.stet
stet build
tmp/main
test "$(head -c 15 granola.pgm)" = "$(printf 'P5\n464 116\n255')"
