# Reviews

Bugs 1, 2, 3, 5, 6 and 8 below have been fixed, and so has 7 unless SIGCHLD is ignored. Bugs 4, 9
and 10 are open.

## 2027-01-09, of 9ce3775

I read the code, and ran the built program on real processes. I tried reactions late in the
recovery, members that the system stops and resumes, helpers that go wrong, names that change,
failovers, and the gaps below. Nothing was wrong with the README's `--expect` example, odd text in
`--expect` and `--alarm` (tabs, quotes, escapes, invalid UTF-8), huge option values, a full or
missing log, a check that hangs, SIGINT, or the tool surveying itself. I tried no real serial port,
no unprivileged user and no system of hundreds of processes.

Unless a case says otherwise, the options are
`-p imu.py --shortest 40ms --longest 700ms --settle 400ms --learn 1s --recovery 600ms`, and the
system is `sh -c 'python3 imu.py | python3 nav.py'`. imu writes a byte every 5 ms, and nav times out
after 200 ms without one. Every survey below ran to its end.

### Bugs, worst first

**1. A connection that's opened in the second half of the recovery is blamed on the next pause, or
never reported.** This nav opens a socket 400 ms after imu is back, and keeps it:

    import os, select, socket, time
    os.read(0, 99)
    while select.select([0], [], [], 0.2)[0]: os.read(0, 99)
    os.read(0, 99)
    time.sleep(0.4)
    kept = socket.socket(socket.AF_INET, socket.SOCK_DGRAM)
    kept.connect(("127.0.0.1", 9999))
    while True: os.read(0, 99)

- Right: "nav.py keeps an extra connection", LASTING, at 200 ms, and then a relaunch. That's the
  answer if nav waits 100 ms. The socket is there within `--recovery`, and NOTES.md calls a reaction
  lasting if it can be seen in the second half.
- Seen: the 320 ms trial says "no reaction", and the next one runs on the damaged system and gets
  the blame. The row says that 420 ms is tolerated and 440 ms is harmful. It's the same with the
  default times, `--longest 1s` and a wait of 1.3 s.
- With an unrelated member that's paused next, that member gets a LASTING row, from "no pause" to
  40 ms.
- With `--check ok=true`, the table says "none seen", up to 700 ms, with no note and no relaunch.
- A new program goes the same way, if nav routinely runs helpers and starts it for good 500 ms after
  imu is back. Its row says 420 to 440 ms.

**2. A pause that someone else ended is shown as tolerated at its full length.** Here nav exits at
its timeout. imu's parent is a limiter, which keeps stopping it for 90 ms and resuming it for 10 ms.

- Right: imu is never stopped for more than about 100 ms, so no longer pause was tolerated. NOTES.md
  says that a trial counts neither for nor against a reaction if someone else ended the pause.
- Seen: "no reaction" in every trial, and "none seen", with 700 ms as TOLERATED, in two surveys of
  three. The third had only "imu.py is resumed by another process", at 460 to 480 ms. Without the
  limiter, nav exits at 180 to 200 ms.
- `--expect` does it too. Let the parent resume imu 100 ms after any stop, and add
  `--expect 'imu.py is resumed by another process'`. The row says "only expected", with 700 ms as
  TOLERATED, though the line under it counts five pauses that were cut short. The longest that ran
  its length was 81 ms.

**3. The tool sets a member running that the system keeps stopped.** A supervisor starts
standby.py, and sends it SIGSTOP 150 ms later, for good. If it runs, standby writes a line to a file
every 50 ms, from 500 ms on. Survey that with `-p standby.py`.

- Right: standby is still stopped after its trial, or else the system is relaunched or the member is
  refused. A trial mustn't leave the system changed without a word. On a bench, this could be a
  second controller for the same thrusters.
- Seen: standby runs from the first trial to the end of the survey, and writes 91 lines. All seven
  trials are in launch 1, and the table says "none seen". It writes nothing if only the supervisor
  is paused.

**4. A program with a new name each time gets a row for each trial, and the search sweeps every
length.** At its timeout, nav writes `sleep 1000` to a temporary file, such as
`recover-74ry4zsi.sh`, and runs it with `sh`.

- Right: one timeout has one range, at 200 ms. Another lasting reaction took 11 trials, in 21 s.
- Seen: 65 trials in 154 s, and 60 LASTING rows. Their ranges run from 180 ms up to 700 ms, and 59
  have a list of trials that disagree. Trials were about 20 ms apart all the way to `--longest`, so
  I'd expect several hundred with the defaults. No `--expect` or `--ignore` can name the program.

### Gaps for the owner to decide

Each could hurt a user, but could be meant. I've left out those that the owner has settled.

README.md doesn't give these as limits:
- **A helper that spins.** nav runs a short job every 250 ms. After its timeout, the job loops
  forever at 98% of a core. The table says "none seen", and later trials run beside it.
- **A process that starts just after `--settle`.** A launcher starts nav at 600 ms, and nav exits at
  its timeout. nav is taken for a helper, so the table says "none seen". The only hint is that it's
  missing from the quiet table.
- **A passing connection to a backup.** nav keeps its UDP connection, and opens one to another port
  from its timeout until 150 ms after imu is back. The table says "none seen".
- **A failover for good.** nav closes its UDP connection, and keeps one to another port. By NOTES.md
  that "passes", so there's no relaunch, and no later trial can show it. The row says 300 to 320 ms,
  contradicted by 3 trials.

README.md gives these, but each survey says "none seen" up to 700 ms, with no warning:
- nav computes for its first 900 ms, and spins forever after its timeout.
- nav uses 80% of a core when quiet, and 100% forever after its timeout.
- nav stops a child for 100 ms in the quiet time, and for good after its timeout.
- nav prints FAILSAFE from Python without a flush, under `--alarm FAILSAFE`.

And if the whole system exits at 200 ms, and those exits are expected, the row shows 700 ms as
TOLERATED. The ticket asks for that, and the lines under the table do say "lasting".

## 2027-01-09, a second review, of 88c2cd1

The code is the same, so the four bugs above are still open. I looked where that review didn't: at
reactions that never end, children that nobody waits for, recovery scripts, members' names, the log,
and size. Nothing was wrong with 800 members, 3,000 sockets that reconnect at once, a member that
churns through processes, threads and terminals, a system under strace, an ignored launcher,
`nohup`, `setsid`, `kill 0`, a log behind a link, or the arguments and environment that the system
gets. I too tried no real serial port and no unprivileged user.

The options and the system are those of the review above, unless a case says otherwise. Each nav
begins like this:

    import os, select, socket, subprocess, sys, time
    def wait_for_timeout():
        os.read(0, 99)
        while select.select([0], [], [], 0.2)[0]: os.read(0, 99)

### Bugs, worst first

**5. Endless retries "pass", so there's no relaunch, and every later pause is blamed for them.**
This nav keeps its connection. From its timeout on, it opens another to the same address ten times a
second, for good:

    def connect():
        s = socket.socket(socket.AF_INET, socket.SOCK_DGRAM)
        s.connect(("127.0.0.1", 9999))
        return s
    steady = connect()
    wait_for_timeout()
    while True:
        with connect(): time.sleep(0.1)
        os.read(0, 9999)

- Right: LASTING, at 200 ms, with a relaunch after each. The retries go on all through the second
  half of the recovery, and SPEC.md asks for damage that outlasts the pause. NOTES.md lets off a
  reconnection if the member keeps as many connections as it had, but this one is never over.
- Seen: "nav.py reopens a connection", "passes", and 22 trials in launch 1. With the default times
  and `--longest 1s`, the range is from "no pause" to 10 ms, contradicted by 5 trials. Two surveys
  with the short times gave 80 to 81 ms, and "no pause" to 40 ms.
- An unrelated `sleep 999` that's paused next gets the same row, from "no pause" to 40 ms, with "no"
  under CONTRADICTED.

**6. A new program isn't reported if the script that starts it also starts a replacement.** Here nav
is the command. It starts imu and reads its output. At its timeout it starts `sh recover.sh`, in
which ballast.py runs for good:

    python3 imu.py > /dev/null &
    python3 ballast.py &
    wait

- Right: a row for the replacement, and one for ballast.py or its script. NOTES.md says that any
  other new program is named if it lives for 200 ms. There are two rows if nav starts both itself.
- Seen: only "nav.py starts a replacement for imu.py", in the table and on standard error.
- With `--expect` for that replacement, as in the README's example, the row says "only expected",
  with 701 ms as TOLERATED. ballast.py ran in four trials, and nothing mentions it.

**7. A quick program is missed if its starter doesn't wait for it.** This nav runs no helpers when
it's quiet:

    while True:
        wait_for_timeout()
        os.posix_spawnp("touch", ["touch", "ballast-dropped"], os.environ)

- Right: "nav.py runs a short-lived process", at 200 ms. That's the answer if nav calls `waitpid`.
  NOTES.md says that a short process counts under such a member, and README.md says only that its
  name can't be seen.
- Seen: "none seen", up to 701 ms, though the program ran in four trials. It's the same if nav
  ignores SIGCHLD.

**8. What's in the log is lost when a script writes to /dev/stderr.** Put a line in the file `log`,
and run `--list --log log sh -c 'echo one; echo warn > /dev/stderr; echo two; sleep 9'`.

- Right: the old line, and then three more. README.md says that the output is added to the file.
- Seen: the file has only "warn" and "two", and nothing says so.
- A check does it too, even with an alarm. After 11 trials with `--alarm FAILSAFE` and
  `--check 'a=echo fine > /dev/stderr'`, the log was the one line "fine". What it had before was
  gone, and so was the output of seven launches. The tool exited with 0.

**9. A restart is missed where addresses aren't randomized.** At its timeout, nav calls
`os.execv(sys.executable, [sys.executable, "nav.py"])`. Put `setarch -R` before the command.

- Right: "nav.py restarts as nav.py", LASTING, at 200 ms, as it is without `setarch`. README.md
  excepts only a member with hidden sockets, or under a debugger, and this is neither.
- Seen: "none seen", up to 700 ms, though nav restarted in four trials. I'd expect the same on any
  bench that has randomization turned off.

**10. A script that's a folder can get an empty name.** Run nav as `python3 nav/`, with its code in
`nav/__main__.py`, and let it exit at its timeout.

- Right: a name, such as "nav". NOTES.md says that a member is named for its script.
- Seen: its MEMBER cell is blank, and its row says " exits", with nobody before it.

### Gaps for the owner to decide

README.md doesn't give these as limits:
- **Spins that share a core.** Four members on one core all spin for good after their timeout, so
  each gets only a quarter of it. The table says "none seen". A small computer could do this.
- **A leak beside routine logging.** nav briefly opens a Unix socket to a logger four times a
  second, and leaks a Unix connection to another path at each timeout. The table says "none seen".
- **A dead connection that stays open.** At its timeout, nav calls `shutdown` on its TCP connection,
  and neither end closes it. The table says "none seen".
- **Damage that outlasts a relaunch.** nav spins after its timeout, and leaves a file that makes it
  spin from the start of the next launch. That's learned as routine, with no note. The row says 300
  to 320 ms, contradicted by 3 trials.
- **A member whose title changes,** as in "nav: 261 frames". The first relaunch "didn't come back
  the same", so the survey stops with 1 and no range is narrowed.

README.md or NOTES.md gives these, but the table misleads:
- **A routine job that's too quick for any sample.** Once a second, nav asks dvl a question, on a
  second connection or through a small C program. It has no timeout, so pausing dvl only makes
  the job wait. Yet the table says "nav.py reopens a connection" at 140 to 160 ms, contradicted by 2
  trials, or "nav.py starts ask" at 1120 to 1121 ms, uncontradicted. That's with `--learn 10s`, so
  the README's advice didn't help.
- **A count of timeouts.** nav exits at its third timeout of 200 ms. The row says 685 to 700 ms,
  uncontradicted.
- **Copies with the same command.** Two imus differ only in their partners' timeouts, of 200 and
  500 ms, and start in the other order in each launch. imu.py/1's range is 300 to 320 ms, which is
  neither's, contradicted by 1 trial.
- **A terminal that's closed and opened again at once,** which is the plain way to reopen a serial
  port. The table says "none seen", though nav did it in four trials.
- **A burst of 160 ms each second** gives nav a peak of 73%. Its spin from 200 ms on then reads as
  380 to 400 ms, contradicted by 3 trials.
