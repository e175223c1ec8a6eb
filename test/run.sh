#!/bin/sh
# Runs the built program, $PROGRAM, with real files and signals. It starts in an empty folder.
set -eu

# wait_for TEST...: waits up to thirty seconds for the test to pass.
wait_for() {
  for _ in $(seq 300); do
    if "$@"; then return; fi
    sleep 0.1
  done
  echo "still not true: $*"
  cat log
  exit 1
}

export PORTAL_URL="$URL" PORTAL_TOKEN=sesame
mkdir dialogue
echo '{"lines": [{"id": "halt", "speaker": "Vakt", "text": "Halt!"}]}' > dialogue/gate.json
echo '{"translators": [{"name": "anna", "languages": ["de"], "capacity": 10}]}' > translators.json
"$PROGRAM" --dialogue dialogue --translators translators.json --published published --data data 2> log &
worker=$!
trap 'kill $worker 2> /dev/null || true' EXIT
wait_for grep -qs 'Halt!' published/de/gate.json

kill -TERM $worker
wait $worker
