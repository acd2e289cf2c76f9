#!/bin/sh
# Runs the commands in README.md's console blocks, and compares what they print with what's shown.
set -eu

sed -n '/^```console$/,/^```$/p' "$(dirname "$0")/../README.md" | grep -v '^```' > shown
sed -n 's/^\$ //p' shown > commands
grep -q 'pet-calendar plan' commands
grep -q 'pet-calendar revise' commands

ln -s "$PROGRAM" pet-calendar
while IFS= read -r command; do
  printf '$ %s\n' "$command"
  sh -c "$command" < /dev/null 2>&1
done < commands > printed

diff shown printed
