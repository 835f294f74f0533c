#!/bin/sh
# Runs test/leans.py with larger crowds and test/who.py with more lists, which a quick build is too
# slow for beside other scripts.
set -e
tests=$(dirname "$0")/../test
for crowd in 4000 8000; do CROWD=$crowd "$tests/leans.py"; done
TIMES=10 "$tests/who.py"
