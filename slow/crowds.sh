#!/bin/sh
# Runs test/leans.py with larger crowds, which a quick build is too slow for beside other scripts:
#
#     stet build && PROGRAM=$PWD/tmp/main PORT=7000 slow/crowds.sh
set -e
script=$(realpath "$(dirname "$0")/../test/leans.py")
folder=$(mktemp -d)
trap 'rm -r "$folder"' EXIT
cd "$folder"
for crowd in 4000 8000; do CROWD=$crowd "$script"; done
