#!/bin/sh
# Runs all of test/large_app.py, which is too slow for the gate. Run `stet build` first.
set -e

project=$(cd "$(dirname "$0")/.." && pwd)
folder=$(mktemp -d)
trap 'rm -r "$folder"' EXIT
cd "$folder"

export PROGRAM="${PROGRAM:-$project/tmp/main}" PORT="${PORT:-8471}"
URL="http://127.0.0.1:$PORT" python3 "$project/test/large_app.py" --whole-life
