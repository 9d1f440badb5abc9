#!/bin/sh
# Runs the demo through the built program, $PROGRAM.
set -eu

demo=$(dirname "$0")/../demo
summary=$(mktemp)
trap 'rm -f "$summary"' EXIT

"$PROGRAM" "$demo/terms.json" "$demo/sessions.csv" > "$summary"
diff "$demo/summary.txt" "$summary"

# A spreadsheet's export begins with a byte-order mark, and its lines end in CR LF.
{ printf '\357\273\277'; awk '{ printf "%s\r\n", $0 }' "$demo/sessions.csv"; } |
  "$PROGRAM" "$demo/terms.json" - > "$summary"
diff "$demo/summary.txt" "$summary"
