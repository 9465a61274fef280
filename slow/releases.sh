#!/bin/sh
# Releases programs that use the package. Each proves again the package's claims that it rests on,
# which takes a few minutes. Run this from the project's top after changing a proof or the font.
set -e
. checks/empty_program.sh

use_example 1 "ingredients.pgm, heading.pgm"
release
out/main
test "$(head -c 15 heading.pgm)" = "$(printf 'P5\n800 160\n255')"

use_example 2 granola.pgm
release
out/main > printed
sed -n 's/^    size /size /p' "$package/README.md" | diff - printed

use_example 3 granola.pgm
release
out/main
test "$(head -c 15 granola.pgm)" = "$(printf 'P5\n464 116\n255')"

echo "every program was released"
