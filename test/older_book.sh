#!/bin/sh
# Starts the built server on a book that an earlier release saved.
cd "$(dirname "$0")" || exit
exec python3 -B older_book.py "$PROGRAM"
