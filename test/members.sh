#!/bin/sh
# The tool finds a system's processes even if their launcher has gone, and leaves none behind.
set -eu

"$PROGRAM" --list --settle 200ms --learn 400ms sh -c 'setsid sleep 600 & echo $! > pids; tail -f /dev/null & echo $! >> pids' > out
grep -q sleep out
grep -q tail out
for pid in $(cat pids); do
  if [ -e "/proc/$pid" ]; then echo "process $pid was left running"; exit 1; fi
done

# An ignored program isn't a member, and so is never paused.
"$PROGRAM" --list --settle 200ms --learn 400ms --ignore sleep sh -c '/bin/sleep 600 & tail -f /dev/null & wait' > out
[ "$(tail -n +3 out | cut -d ' ' -f 1 | xargs)" = 'sh tail' ]
