#!/bin/sh
# Fills the built server with a large warehouse's book, and checks every carton's recommendation.
cd "$(dirname "$0")" || exit
exec python3 -B large_book.py "$PROGRAM"
