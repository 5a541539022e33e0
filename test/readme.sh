#!/bin/sh
# Runs each example in README.md. Every line that it prints has to hold what its comment shows.
set -eu

folder=tmp/readme
rm -rf "$folder"
mkdir -p "$folder"
trap 'rm -rf "$folder"' EXIT

# Inside its own folder, the package has no scope.
sed 's|^import stats/resample$|import resample|' README.md | awk -v folder="$folder" '
  /^```$/ { file = "" }
  file { print > file }
  /^```stet$/ { file = folder "/line_" NR ".stet" }
'

for example in "$folder"/*.stet; do
  echo "$example"
  sed -n 's|.*Console\.print(.*)  // ||p' "$example" > "$folder/shown"
  stet run "$example" > "$folder/printed"
  paste "$folder/printed" "$folder/shown" | awk -F '\t' '
    !index(" " $1 " ", " " $2 " ") { print "printed \"" $1 "\", but shows \"" $2 "\""; exit 1 }
  '
done
