#!/bin/sh
# Runs test/run.py with a transect that's filled to its 100,000 surveys. That can take over a minute
# in the gate, so run it by hand, from the project's top.
set -e
stet build
project=$PWD
folder=$(mktemp -d)
trap 'rm -r "$folder"' EXIT
cd "$folder"
PROGRAM="$project/tmp/main" PORT="${PORT:-19311}" SURVEYS=100000 "$project/test/run.py"
echo passed
