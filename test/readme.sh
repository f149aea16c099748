#!/bin/sh
# Runs the commands in README.md's console blocks, and expects just the output that it shows.
set -eu

project=$(dirname "$0")/..
mkdir example tmp
cp "$project"/example/* example
cp "$PROGRAM" tmp/main

awk '/^```/ { is_console = ($0 == "```console"); next } is_console' "$project/README.md" > shown
grep -q '^\$ tmp/main ' shown
sed -n 's/^\$ //p' shown | while read -r command; do
  echo "\$ $command"
  sh -c "$command" 2>&1 || true
done > found
diff shown found
