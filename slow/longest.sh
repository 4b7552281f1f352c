#!/bin/sh
# Spreads the largest order over two years, with shares for every fund on every day, which makes
# 730,000 allocations. Run it from the project's top, after `stet build`.
set -eu
top=$PWD
cd "$(mktemp -d)"
unset DATABASE_URL  # It needs an empty database of its own.
export PROGRAM="$top/tmp/main" PORT=18080 URL=http://127.0.0.1:18080 DAYS=730 ASKING_DAYS=0
exec "$top/kit/bin/with-database" "$top/test/largest.py"
