#!/bin/sh
# Adds the package to an empty program, as a user would. An import that starts at the project's root
# works in this folder, but not there.
set -e
package=$(pwd)
program=$(mktemp -d)
trap 'rm -rf "$program"' EXIT
cd "$program"

stet new . tool empty
stet add "$package" labels/lettering
rm -f src/main.tests
cat > src/main.stet <<'END'
import labels/lettering

fn main() { Console.print("{lettering.render("LT L", 25.0).pixels.size}") }
END

stet build
test "$(tmp/main)" = 1334
