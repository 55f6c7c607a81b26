#!/bin/sh
# Runs README.md's examples in order on the built server. None of their requests may be refused.
set -eu
export ADMIN_TOKEN=the-admin-token-for-this-script STORE_TIME_ZONE=America/Chicago
"$PROGRAM" 2> server.log &
server=$!
trap 'kill $server; wait $server || true' EXIT
curl -s --retry 60 --retry-connrefused --retry-delay 1 "$URL/healthz" > /dev/null

# The first block starts a server of its own, so it's left out.
awk '/^```/ { is_shell = /^```sh/; blocks += is_shell; next } is_shell && blocks > 1' \
  "$(dirname "$0")/../README.md" | sed "s/:8080/:$PORT/" > examples.sh
sh -eu examples.sh > replies

if grep '"error"' replies; then exit 1; fi
grep -q '"name":"Granola B".*"charge_cents":400,"quantity":1,"needs_date_check":true' replies
grep -q '"status":"finished".*"total_cents":400}$' replies
