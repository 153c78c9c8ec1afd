#!/bin/sh
# Puts each of README.md's programs in a project of its own, which adds this package as README.md
# says. Each has to pass the thorough proofs and release, and print what README.md shows.
# The proofs are fresh, since an importer's machine has none of ours in its cache.
set -e
package=$(cd "$(dirname "$0")/.." && pwd)
. "$package/test/new_importer.sh"
folder=$(mktemp -d)
trap 'rm -r "$folder"' EXIT
cd "$folder"

# A program is a block that imports the package, and its output is the next block of text.
awk '
  /^import local\/assetsweep/ { count++; file = count ".stet" }
  /^```text/ { file = count ".txt"; next }
  /^```/ { file = "" }
  file { print > file }
' "$package/README.md"
test "$(echo *.stet)" = "1.stet 2.stet 3.stet"

for number in 1 2 3; do
  new_importer "$package" "$folder/app$number"
  cp "../$number.stet" src/main.stet
  stet prove --thorough --fresh
  stet release -o out/app
  out/app | diff "../$number.txt" -
done
