#!/bin/sh
# Adds the library to a new project, and runs README.md's example there. It runs in an empty folder.
set -eu

library=$(dirname "$0")/..

stet new . tool empty > /dev/null
stet add "$library/src" thesis/quotes
cp "$library/example/bindery.json" src/
awk '/^```/ { is_code = ($0 == "```stet"); next } is_code' "$library/README.md" > src/main.stet

printed=$(stet run src/main.stet)
[ "$printed" = '49.32 each' ] || { echo "expected '49.32 each', but got '$printed'"; exit 1; }
