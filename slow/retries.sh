#!/bin/sh
# Runs slow/retries.stet, which uploads 365 runs of 100 shards. It takes about three minutes.
# Run it from the project's top.
set -e
stet build
DATA=$(mktemp -d)
trap 'rm -rf "$DATA"' EXIT
export DATA PORT="${PORT:-18080}"
PROGRAM="$PWD/tmp/main" URL="http://127.0.0.1:$PORT" stet run slow/retries.stet
echo passed
