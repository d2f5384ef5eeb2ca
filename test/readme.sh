#!/bin/sh
# Runs each of README.md's example programs, which must print what their comments say.
set -e

package=$PWD
work=$(mktemp -d)
trap 'rm -rf "$work"' EXIT
mkdir -p "$work/user/src"
cd "$work/user"
cp "$package/package.stet" .
echo 'fn main() {}' > src/main.stet
stet add "$package" stats/resample

awk -v work="$work" '
  /^import stats\/resample/ { file = work "/example" ++count ".stet" }
  /^```/ { file = "" }
  file { print > file }
' "$package/README.md"

for example in "$work"/example*.stet; do
  cp "$example" src/main.stet
  sed -n 's|.*Console\.print(.*)  // ||p' "$example" > "$work/expected"
  stet build src/main.stet --dev -o "$work/program"
  "$work/program" > "$work/printed"
  diff "$work/expected" "$work/printed"
done
