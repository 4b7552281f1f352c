#!/bin/sh
# Reads the unfilled report in a firm with a million old requests. Run it from the project's top,
# after `stet build`.
set -eu
top=$PWD
cd "$(mktemp -d)"
unset DATABASE_URL  # It needs an empty database of its own.
export PROGRAM="$top/tmp/main" PORT=18081 URL=http://127.0.0.1:18081 ORDERS=100000
exec "$top/kit/bin/with-database" "$top/test/long_history.py"
