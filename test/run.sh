#!/bin/sh
# Opens a sale with the built program, $PROGRAM. It runs in an empty folder.
set -eu

cat > sale.json <<'END'
{
  "rules": {"increments": [{"from": 0, "step": 5}], "extension_seconds": 1},
  "lots": [{"id": "vase", "opening": 50, "closes_at": "2030-01-01T00:00:00Z"}]
}
END

"$PROGRAM" open sale.json log
"$PROGRAM" replay log | grep -q '"next_bid":50'

# Nobody else may read the maximums.
ls -l log | grep -q '^-rw-------'

# A worker that can't read its input stops, and doesn't wait for the close.
status=0
timeout 60 "$PROGRAM" run log --approval "$URL" < . > notices 2> errors || status=$?
[ "$status" = 3 ]
grep -q 'standard input' errors

"$PROGRAM" --help | grep -q usage
