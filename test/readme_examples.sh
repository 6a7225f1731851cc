#!/bin/sh
# Runs each of the README's examples in a new project that adds this package, as the README says to,
# and checks that it prints just what's shown in the block after it.
set -eu

package=$PWD
project=$(mktemp -d)
trap 'rm -rf "$project"' EXIT
cd "$project"

stet new . tool empty
stet add "$package" data/missing

mkdir examples
awk '
  /^```stet$/ { count += 1; file = "examples/" count ".program"; next }
  /^```text$/ { file = "examples/" count ".shown"; next }
  /^```$/     { file = "" }
  file        { print > file }
' "$package/README.md"

for program in examples/*.program; do
  cp "$program" src/main.stet
  stet run > printed
  diff -u "${program%.program}.shown" printed
done
