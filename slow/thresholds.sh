#!/bin/sh
# Runs the surveys of these scripts as whole searches, and checks that each range is within 30 ms of
# its timeout. That takes minutes, and needs an idle machine. PROGRAM is the built tool's full path.
set -eu

top=$(cd "$(dirname "$0")/.." && pwd)
folder=$(mktemp -d)
trap 'rm -r "$folder"' EXIT
cd "$folder"
for name in test/serial_ports test/swaps test/stopped test/watchdog test/listeners slow/late_burst \
    test/hangs test/alarms test/relaunch_checks test/chatty test/expected slow/flood slow/readme \
    test/standby test/retries test/late_damage test/resumed test/log test/late_waits; do
  FULL_SEARCH=1 "$top/$name.py"
done
