#!/bin/sh
# Adds the package to a new program as a user would, runs each of README.md's examples there, and
# compares what it prints with the block that follows it.
set -eu
package=$PWD
work=$(mktemp -d)
trap 'rm -rf "$work"' EXIT

stet new "$work/user" tool empty > /dev/null
cd "$work/user"
stet add "$package" lists/ditto > /dev/null

awk -v work="$work" '
  /^```stet$/ { count += 1; file = work "/" count ".code"; next }
  /^```text$/ && previous == "```" { file = work "/" count ".shown"; next }
  /^```/ { file = "" }
  file != "" { print > file }
  { previous = $0 }
' "$package/README.md"

for code in "$work"/*.code; do
  cp "$code" src/main.stet
  stet run src/main.stet > "$work/printed"
  diff "${code%.code}.shown" "$work/printed"
done
