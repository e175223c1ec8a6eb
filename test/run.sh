#!/bin/sh
# Runs the built program, $PROGRAM, on the demo, with real files and signals.
set -eu

# wait_for TEST...: waits up to thirty seconds for the test to pass.
wait_for() {
  for _ in $(seq 300); do
    if "$@"; then return; fi
    sleep 0.1
  done
  echo "still not true: $*"
  cat log
  exit 1
}

cp -R "$(dirname "$0")/../demo/." .
python3 portal.py "$PORT" > bills &
portal=$!
PORTAL_URL=$URL PORTAL_TOKEN=demo "$PROGRAM" --dialogue dialogue --translators translators.json \
  --published published --data data --reviews reviews \
  --settle 1s --batch-every 200ms --poll-every 200ms 2> log &
worker=$!
trap 'kill $portal $worker 2> /dev/null || true' EXIT

# This line is sent back once, for its placeholders.
wait_for grep -qsF '[de] Det är {name}, med {count} hästar.' published/de/gate.json
grep -q '1 sent back' log

wait_for grep -qsF 'Halte ! Qui va là ?' published/fr/gate.json
sed 's/Qui va là/Qui vive/' reviews/fr/gate.json > reviews/fr/later.json
wait_for grep -qsF 'Halte ! Qui vive ?' published/fr/gate.json

cp dialogue/gate.json original
sed 's/Vem där/Stå still/' original > dialogue/gate.json
wait_for grep -qsF '[de] Halt! Stå still?' published/de/gate.json
cp original dialogue/gate.json
wait_for grep -qsF '[de] Halt! Vem där?' published/de/gate.json

# An edit in place that keeps the size and the modified time, once the worker trusts the file.
touch -r original dialogue/gate.json
sleep 5
sed 's/Vem där/Vad där/' original > edited
touch -r original edited
cp -p edited dialogue/gate.json
wait_for grep -qsF '[de] Halt! Vad där?' published/de/gate.json

kill -TERM $worker
wait $worker
printf 'billed %s words for de\n' 9 3 3 > expected
grep 'for de' bills | diff expected -
