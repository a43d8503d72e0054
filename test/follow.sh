#!/bin/sh
# Pipes apply into a loop that looks up an order while apply may still be printing. The output is
# several times what a pipe holds.
set -eu

"$PROGRAM" city init --radius 1 --neighbors 0
seq 5000 | sed 's/.*/add & &0 0/' > changes
"$PROGRAM" city apply --group 100 < changes | {
  read -r first
  timeout 60 "$PROGRAM" city order 1 > order || exit 1
  echo "$first"
  cat
} > printed

test "$(head -n 1 order)" = "order 1: 1 report, 1 core"
"$PROGRAM" city log | cmp - printed
