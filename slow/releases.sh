#!/bin/sh
# Releases programs that use the package. Each proves again the package's claims that it rests on,
# which takes a few minutes. Run this from the project's top after changing a proof or the font.
set -e
. checks/empty_program.sh

use_example 1 granola.pgm
release
out/main > printed
sed -n 's/^    size /size /p' "$package/README.md" | diff - printed

use_example 2 granola.pgm
release
out/main
test "$(head -c 15 granola.pgm)" = "$(printf 'P5\n464 116\n255')"

use_example 3 "ingredients.pgm, heading.pgm"
release
out/main
test "$(head -c 15 heading.pgm)" = "$(printf 'P5\n800 160\n255')"

# A release only proves what its own calls need, so each is tried alone, and then all together.
use_of() {
  label='lettering.Label { width: 9, height: 9, left: 0.0, baseline: 7.0 }'
  box='lettering.Rect { left: 0, top: 0, width: 90, height: 40 }'
  block="lettering.Block { text: \"Jam jar\", box: $box, largest: 30.0, smallest: 9.0 }"
  case $1 in
    has_glyph) echo "lettering.has_glyph('J')" ;;
    measure) echo 'lettering.measure("Jam", 9.0)' ;;
    render) echo 'lettering.render("Jam", 9.0)' ;;
    Image.to_pgm) echo 'lettering.render("Jam", 9.0).to_pgm()' ;;
    render_on) echo "lettering.render_on($label, \"Jam\", 9.0)" ;;
    fit_label | render_label) echo "lettering.$1(90, 40, [$block])" ;;
    *) echo "this script needs a use of $1" >&2; exit 1 ;;
  esac
}

release_uses_of() {
  printf 'import labels/lettering\n\nfn main() {\n' > src/main.stet
  for call in "$@"; do
    use=$(use_of "$call")
    echo "  _ = $use" >> src/main.stet
  done

  echo "}" >> src/main.stet
  release
  out/main
}

cp ungranted package.stet
parts=$(sed -n "s|^part \(.*\)|$package/\1.stet|p" "$package/lettering.stet")
calls=$(sed -n 's/^pub fn \([A-Za-z_.]*\).*/\1/p' "$package/lettering.stet" $parts)
for each in $calls; do release_uses_of "$each"; done
release_uses_of $calls

# A program may rely on what the README says is proved, which has its release prove more.
awk 'NR == 1 { print "must only panic explicitly\n" }
  { print }
  /^fn main/ { print "  claim terminates\n" }' src/main.stet > strict
mv strict src/main.stet
release

echo "every program was released"
