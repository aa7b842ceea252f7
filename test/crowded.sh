#!/bin/sh
# A month with 100 faults, so that many share a balance, and sound figures between them look bad.
set -eu
python3 "$(dirname "$0")/season.py" 200 4 100
