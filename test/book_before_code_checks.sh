#!/bin/sh
# Starts the built server on a book that was saved before codes were checked for hidden characters.
cd "$(dirname "$0")" || exit
exec python3 -B book_before_code_checks.py "$PROGRAM"
