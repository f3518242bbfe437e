#!/bin/sh
# Runs each example in README.md from a project that has added the package, and checks that it
# prints the text block that follows it.
set -eu

package=$PWD
project=$(mktemp -d)
trap 'rm -rf "$project"' EXIT
cd "$project"

awk '
  /^```$/    { file = "" }
  file       { print > file }
  /^```stet/ { file = ++count ".example" }
  /^```text/ { file = count ".expected" }
' "$package/README.md"

mkdir src
cp "$package/package.stet" .
cp 1.example src/main.stet
stet add "$package" team/unseen
for example in *.example; do
  cp "$example" src/main.stet
  stet run > printed
  diff "${example%.example}.expected" printed
done
