#!/bin/sh
# Fills a pour to every limit, which takes 8 to 18 minutes. Run it in an empty folder, with
# the program's path in PROGRAM and a free port in PORT.
set -e
exec "$(dirname "$0")/../test/full_pour.py" --to-the-limits
