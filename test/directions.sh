#!/bin/sh
# Opens the built server's screens in Chromium, with names that are written from right to left.
cd "$(dirname "$0")" || exit
exec python3 -B directions.py "$PROGRAM"
