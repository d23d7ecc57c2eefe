#!/bin/sh
# Runs the script below with a transect that's filled to its 100,000 surveys. That can take over a
# minute in the gate, so run it by hand, from the project's top.
set -e
stet build
project=$PWD
folder=$(mktemp -d)
trap 'rm -r "$folder"' EXIT
cd "$folder"
PROGRAM="$project/tmp/main" PORT="${PORT:-19311}" SURVEYS=100000 \
  "$project/test/surveys_breaks_notice_restarts.py"
echo passed
