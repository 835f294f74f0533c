#!/bin/sh
# Builds the server, and runs these scripts one at a time, or with none, all that are in slow/:
#
#     slow/run lost_networks.py
#
# As in the gate, each starts in an empty folder, and can import the helpers in test/.
set -e
cd "$(dirname "$0")/.."
stet build
top=$PWD
export PROGRAM="$top/tmp/main" PORT="${PORT:-7000}" PYTHONPATH="$top/test"

folders=$(mktemp -d)
trap 'rm -r "$folders"' EXIT
cd slow
[ $# -gt 0 ] || set -- *.py *.sh
for script; do
  echo "$script"
  cd "$(mktemp -d "$folders/XXXXXX")"
  "$top/slow/$script"
done
