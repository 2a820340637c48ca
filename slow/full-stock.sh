#!/bin/sh
# Runs test/load.py with the stock at its limit of 200,000 leaves. Set PROGRAM to the server's
# absolute path, and PORT to a free port.
set -e
load="$(cd "$(dirname "$0")/../test" && pwd)/load.py"
folder=$(mktemp -d)
trap 'rm -r "$folder"' EXIT
cd "$folder"
LOGS=950 "$load"
