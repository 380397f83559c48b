#!/bin/sh
# Runs the surveys of these scripts as whole searches, and checks that each range is within 30 ms of
# its timeout. That takes minutes, and needs an idle machine. PROGRAM is the built tool's full path.
set -eu

tests=$(cd "$(dirname "$0")/../test" && pwd)
folder=$(mktemp -d)
trap 'rm -r "$folder"' EXIT
cd "$folder"
for name in serial_ports swaps stopped checks; do
  FULL_SEARCH=1 "$tests/$name.py"
done
