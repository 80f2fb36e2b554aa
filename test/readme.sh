#!/bin/sh
# Runs each example in README.md as a user would, and compares what it prints with the text below it.
set -e
package=$(pwd)
work=$(mktemp -d)
trap 'rm -rf "$work"' EXIT
cd "$work"

awk '
  /^```stet$/ { count += 1; file = count ".example"; next }
  /^```text$/ { file = count ".expected"; next }
  /^```$/ { file = "" }
  file != "" { print > file }
' "$package/README.md"

stet new user tool empty
cd user
stet add "$package" local/acquire
for example in ../*.example; do
  cp "$example" src/main.stet
  stet run src/main.stet > ../printed
  diff "${example%.example}.expected" ../printed
done
