#!/bin/sh
# Runs the commands in README.md's console blocks, and checks that they print just what's shown.
set -eu

project=$(dirname "$0")/..

mkdir tmp
ln -s "$PROGRAM" tmp/main
cp -R "$project/example" .

# A command starts with "$ ", and goes on after a backslash. Every other line is its output.
awk '
  /^```/ { is_console = ($0 == "```console"); next }
  !is_console { next }
  sub(/^\$ /, "") || goes_on { print > "commands"; goes_on = /\\$/; next }
  { print > "shown" }
' "$project/README.md"

sh -e commands > printed
diff shown printed
