# A script sources this to go on in an empty program that has added the package, as a user would.
package=$(pwd)
program=$(mktemp -d)
trap 'rm -rf "$program"' EXIT
cd "$program"

stet new . tool empty
stet add "$package" labels/lettering
rm -f src/main.tests
cp package.stet ungranted

# Makes one of the README's examples the program, counting from 1, and lets it edit some files.
use_example() {
  awk -v n="$1" '/^```/ { fences++; next } fences == 2 * n - 1' "$package/README.md" > src/main.stet
  awk -v files="$2" '{ print } /^limits/ { print "  may edit " files }' ungranted > package.stet
}

# Releases the program, with no proofs left over from the last one.
release() {
  rm -rf out proofs
  stet release
}
