#!/bin/sh
# Starts the built server on a book whose invitations were sent before their senders were saved.
cd "$(dirname "$0")" || exit
exec python3 -B book_before_senders.py "$PROGRAM"
