#!/bin/sh
# Starts the built server on data that was saved before holds had deadlines.
exec python3 -B "$(dirname "$0")/helpers/upgrade.py"
