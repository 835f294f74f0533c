#!/bin/sh
# Runs test/leans.py with larger crowds and test/who.py with more lists, which a quick build is too
# slow for beside other scripts:
#
#     stet build && PROGRAM=$PWD/tmp/main PORT=7000 slow/crowds.sh
set -e
tests=$(realpath "$(dirname "$0")/../test")
folder=$(mktemp -d)
trap 'rm -r "$folder"' EXIT
cd "$folder"
for crowd in 4000 8000; do CROWD=$crowd "$tests/leans.py"; done
TIMES=10 "$tests/who.py"
