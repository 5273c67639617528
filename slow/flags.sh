#!/bin/sh
# Adds the rows of flags that make the most kinds. Give it the built program's full path as $PROGRAM.
set -eu

script=$(realpath "$(dirname "$0")/../test/flags.py")
folder=$(mktemp -d)
trap 'rm -r "$folder"' EXIT
cd "$folder"
"$script" 2 5
