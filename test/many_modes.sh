#!/bin/sh
# Planning has to stay quick with a hundred modes and a long, varied history.
set -eu

mkdir job
awk 'BEGIN {
  printf "{\"command\":[\"true\"],\"check\":[\"true\"],\"better\":["
  for (n = 1; n <= 100; n++) {
    printf "%s{\"name\":\"m%d\",\"quality\":%d,\"estimate\":\"%dm\"}", (n > 1 ? "," : ""), n, n + 1, n
  }
  print "],\"fallback\":{\"name\":\"m0\",\"quality\":1,\"estimate\":\"1m\"}}"
}' > job/job.json
awk 'BEGIN {
  srand(1)
  for (line = 0; line < 200000; line++) {
    n = line % 101
    outcome = rand() < 0.3 ? "failed" : "succeeded"
    printf "{\"mode\":\"m%d\",\"outcome\":\"%s\",\"took\":\"%ds\"}\n", n, outcome, rand() * 120 * (n + 1)
  }
}' > job/history.jsonl

for left in 10m 3h 8h; do
  timeout 20 "$PROGRAM" plan job --by $left > out
  grep -q "to be abandoned at" out
done
