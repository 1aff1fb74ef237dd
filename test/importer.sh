#!/bin/sh
# Tries the package from a project that adds it as README.md says. Code in this folder can print
# types that an importer can't, so no test in here can stand in for that.
set -eu
package=$PWD
work=$(mktemp -d)
trap 'rm -rf "$work"' EXIT

as_importer() { sed 's|^import quorum|import you/quorum|' "$package/$1"; }

stet run demo/main.stet > "$work/expected"
cd "$work"
stet new user tool empty
cd user
stet add "$package" you/quorum

# Runs the program on standard input, and compares what it prints with what's expected.
check_program() {
  cat > src/main.stet
  stet run src/main.stet > "$work/printed"
  diff "$work/expected" "$work/printed"
}

as_importer demo/main.stet | check_program

# The same, for an example that gives its output in the comments that end its lines.
check_example() {
  cat > "$work/example"
  sed -n 's|.*)  // ||p' "$work/example" > "$work/expected"
  check_program < "$work/example"
}

as_importer replace/main.stet | check_example

count=$(grep -c '^```stet$' "$package/README.md")
for number in $(seq "$count"); do
  awk -v wanted="$number" '/^```/ { on = /stet/ && ++seen == wanted; next } on' \
    "$package/README.md" | check_example
done

as_importer tests/printing.tests > src/printing.tests
stet test src/printing.tests
