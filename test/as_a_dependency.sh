#!/bin/sh
# Adds the package to an empty program. An import that starts at the project's root works in this
# folder, but not there, and so may a proof. slow/releases.sh has the releases that take longer.
set -e
. checks/empty_program.sh

cat > src/main.stet <<'END'
import labels/lettering

fn main() { Console.print("{lettering.render("LT L", 25.0).pixels.size}") }
END

stet build
test "$(tmp/main)" = 1334

cat > src/main.stet <<'END'
import labels/lettering

fn main() { Console.print("{lettering.fit_label(10, 10, []).size}") }
END

release
test "$(out/main)" = 0

# The README's example of a whole label prints what the README says.
use_example 1 granola.pgm
stet build
tmp/main > printed
sed -n 's/^    size /size /p' "$package/README.md" | diff - printed
test "$(head -c 15 granola.pgm)" = "$(printf 'P5\n464 196\n255')"

# Its example of underlines saves a picture.
use_example 2 granola.pgm
stet build
tmp/main
test "$(head -c 15 granola.pgm)" = "$(printf 'P5\n464 116\n255')"
