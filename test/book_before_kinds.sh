#!/bin/sh
# Starts the built server on books that were saved before there were kinds of pallet.
cd "$(dirname "$0")" || exit
exec python3 -B book_before_kinds.py "$PROGRAM"
