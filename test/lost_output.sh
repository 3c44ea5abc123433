#!/bin/sh
# A statement that couldn't be written in full mustn't look like a success.
set -eu

[ -w /dev/full ] || { echo "this machine has no /dev/full" > "$SKIP_FILE"; exit 0; }

echo '{"starts": "2026-04-01", "annual_price": 4800, "berth": "A7", "boat_length": 9.5}' > contract.json
echo '[]' > tariffs.json

status=0
"$PROGRAM" contract.json tariffs.json --leaving 2026-04-01 > /dev/full 2> errors || status=$?
[ "$status" -eq 3 ] && grep -q '^berth-refund: output was lost' errors ||
  { echo "expected to exit with 3, but got $status: $(cat errors)"; exit 1; }
