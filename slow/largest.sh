#!/bin/sh
# Runs test/largest.stet with the largest comparison that the limits allow: two runs of 1,000 shards
# that each list the same 50,000 benchmarks. It withdraws and restores one of them, and retries and
# withdraws the first of 365 runs of 5,000 benchmarks. It takes about ten minutes.
# Run it from the project's top.
set -e
stet build
DATA=$(mktemp -d)
trap 'rm -rf "$DATA"' EXIT
export DATA PORT="${PORT:-18080}"
FULL_SHARDS=1000 NIGHTS=365 PROGRAM="$PWD/tmp/main" URL="http://127.0.0.1:$PORT" stet run test/largest.stet
echo passed
