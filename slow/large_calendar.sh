#!/bin/sh
# Runs test/two_servers.py with 30,000 waiting payees, which can take over a minute. Run it from the
# project's top, after `stet build`. On a busy machine the recount may outlast its 15 s, and get 503.
set -eu
top=$PWD
work=$(mktemp -d)
trap 'rm -rf "$work"' EXIT
cd "$work"
WAITING=${WAITING:-30000} PORT=${PORT:-18080} PROGRAM="$top/tmp/main" DATA="$work/data" \
  sh "$top/kit/bin/with-database" python3 "$top/test/two_servers.py"
