#!/bin/sh
# Runs test/long_reads.py with more mixes of reads and writes, of which most wait for the disk
# thousands of times. Set PROGRAM to the server's absolute path, and PORT to a free port.
set -e
long_reads="$(cd "$(dirname "$0")/../test" && pwd)/long_reads.py"
folder=$(mktemp -d)
trap 'rm -r "$folder"' EXIT
cd "$folder"
DRAWS=3 "$long_reads"
