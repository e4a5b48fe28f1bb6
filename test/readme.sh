#!/bin/sh
# Runs each report that README.md shows, and compares its output with the lines under the command.
set -eu

project=$(dirname "$0")/..
mkdir tmp
ln -s "$PROGRAM" tmp/rights
ln -s "$project/example" example

awk '/^[^ ]/ { name = "" }
  /^    \$ tmp\/rights / { name = "shown" ++count; print substr($0, 7) > (name ".sh"); next }
  name { print substr($0, 5) > (name ".out") }' "$project/README.md"

test -f shown4.sh
for command in shown*.sh; do
  if [ "$(sh "$command" 2>&1)" != "$(cat "${command%.sh}.out")" ]; then
    echo "README.md has the wrong output for: $(cat "$command")"
    exit 1
  fi
done
