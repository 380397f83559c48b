#!/bin/sh
# Mistakes on the command line, and systems that can't be surveyed.
set -eu

# Takes an exit code, a piece of the message, and the tool's arguments.
expect() {
  wanted=$1
  message=$2
  shift 2
  code=0
  "$PROGRAM" "$@" > out 2>&1 || code=$?
  if [ "$code" != "$wanted" ] || ! grep -qF -- "$message" out; then
    echo "$*: expected $wanted and '$message', but got $code: $(cat out)"
    exit 1
  fi
}

quick='--settle 200ms --learn 400ms --recovery 400ms'

expect 0 usage --help
expect 2 'too few arguments'
expect 2 '--shortest is above --longest' --shortest 2s --longest 1s true
expect 2 'whole milliseconds' --precision 1500us true
expect 2 'at least 400ms' --recovery 100ms true
expect 2 '--repeats' --repeats 0 true
expect 2 'no slash' $quick --list --ignore /bin/sleep /bin/sleep 60
expect 2 'no slash' $quick --list --ignore sleep/1 sh -c 'sleep 60 & sleep 60'
expect 1 "can't start the command: no such file" ./missing
expect 1 'no process of the system stayed running' $quick --log log sh -c 'echo no sonar >&2'
grep -q 'no sonar' log
expect 1 'no member is called helm. The system has sleep' $quick --pause helm sleep 60
expect 1 'with no pause at all, sleep exits' $quick --longest 6s sleep 5

for check in depth =true depth= 'a b=true'; do
  expect 2 'NAME=COMMAND' --check "$check" touch launched
done
expect 2 'same NAME' --check a=true --check a=false touch launched
expect 2 'above zero' --check-timeout 0s touch launched
expect 2 '--check-timeout' --check-timeout -1s touch launched
[ ! -e launched ]

expect 0 sleep $quick --list --check 'mode=test a=b = a=b' --check 'A-b_1=! read line' sleep 60
for list in --list ''; do
  expect 1 'check depth exited with 3' $quick $list --check 'depth=exit 3' sleep 60
  expect 1 'check slow ran out of time' $quick $list --check 'slow=echo $$ > pid; exec sleep 9' \
    --check-timeout 300ms sleep 60
  [ ! -e "/proc/$(cat pid)" ]
done

# A check's output goes only to the log.
expect 0 sleep $quick --list --check 'a=echo loud; echo louder >&2' sleep 60
if grep loud out; then exit 1; fi
expect 0 sleep $quick --list --log said --check 'a=echo one >&2' --check 'b=echo two' sleep 60
[ "$(xargs < said)" = 'one two' ]

for alarm in '' "$(printf 'a\nb')" "$(printf 'a\rb')"; do
  expect 2 'on one line' --alarm "$alarm" touch launched
done
for alarm in --alarm=FAILSAFE ''; do
  expect 1 'open the log' $alarm --log missing/log touch launched
  [ ! -e launched ]
  expect 1 "log couldn't be written" $quick --list $alarm --log /dev/full \
    sh -c 'while sleep 0.1; do echo hi; done'
  grep -q '^sh ' out  # The system isn't harmed by that.
done

for list in --list ''; do
  expect 1 'before any pause, alarm "tick"' $quick $list --alarm tick --ignore sleep \
    sh -c 'while sleep 0.1; do echo tick; done'
done
expect 1 'alarm "last words" sounded, no process' --settle 0s --learn 2s --alarm 'last words' \
  sh -c 'sleep 0.5; echo last words'
expect 0 sleep $quick --list --alarm FAILSAFE \
  sh -c 'while sleep 0.1; do printf FAIL; printf SAFE >&2; done & sleep 60'

expect 2 "can't be empty" --expect '' touch launched
[ ! -e launched ]
expect 0 sleep $quick --list sleep 60
tr -d '0-9 ' < out > plain  # The peak CPU may differ.
expect 0 sleep $quick --list --expect 'nav spins' sleep 60
tr -d '0-9 ' < out | cmp - plain

# A quiet run says nothing, even if a check leaves a process to be killed.
for check in 'bg=sleep 30 & true' 'bg=setsid sleep 30 & sleep 0.1'; do
  "$PROGRAM" $quick --list -q --check "$check" sleep 60 > /dev/null 2> errors
  if grep . errors; then exit 1; fi
done

options='--shortest 40ms --longest 700ms --settle 400ms --learn 1s --recovery 600ms'

# Even a quiet run says why it stopped, and it still prints the quiet table.
code=0
"$PROGRAM" $options -q -p helm sleep 60 > out 2> errors || code=$?
[ "$code" = 1 ]
[ "$(cut -d ' ' -f 1 out | tr '\n' ,)" = 'Quiet,MEMBER,sleep,' ]
echo 'stallprobe: no member is called helm. The system has sleep' | cmp - errors

# A report that can't be written has an exit code of its own, and the system is still shut down.
code=0
"$PROGRAM" $options --list sh -c 'echo $$ > pid; exec sleep 60' > /dev/full 2> errors || code=$?
[ "$code" = 3 ]
grep -q 'the report was lost' errors
[ ! -e "/proc/$(cat pid)" ]
