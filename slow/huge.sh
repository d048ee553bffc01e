#!/bin/sh
# Runs test/kills.py and test/kinds.py on 100 million records, so that offsets pass 4 GiB. It needs
# 6.6 GB of space in the current folder, which has to be empty, and the built program's path in
# PROGRAM.
set -e
python3 "$(dirname "$0")/../test/kills.py" 10000
rm bills
python3 "$(dirname "$0")/../test/kinds.py" 10000
