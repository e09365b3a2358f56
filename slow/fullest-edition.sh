#!/bin/sh
# Runs test/run.stet with 10,000 scans in each of the 30 copies. It takes about ten minutes.
set -e
cd "$(dirname "$0")/.."
SCANS_PER_COPY=10000 stet test --scripts --only run.stet --script-env SCANS_PER_COPY --script-limit 1800
