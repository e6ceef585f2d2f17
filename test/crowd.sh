#!/bin/sh
# Runs the built server with far more repairs than a workshop would have.
exec python3 -B "$(dirname "$0")/helpers/crowd.py"
