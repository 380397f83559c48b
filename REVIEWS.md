# Reviews

## 2027-01-09, of 9ce3775

I read the code, and ran the built program on real processes. I tried reactions late in the
recovery, members that the system stops and resumes, helpers that go wrong, names that change,
failovers, and the gaps below. Nothing was wrong with the README's `--expect` example, odd text in
`--expect` and `--alarm` (tabs, quotes, escapes, invalid UTF-8), huge option values, a full or
missing log, a check that hangs, SIGINT, or the tool surveying itself. I tried no real serial port,
no unprivileged user and no system of hundreds of processes.

Unless a case says otherwise, the options are
`-p imu.py --shortest 40ms --longest 700ms --settle 400ms --learn 1s --recovery 600ms`, and the
system is `sh -c 'python3 imu.py | python3 nav.py'`. imu writes a byte every 5 ms, and nav times out
after 200 ms without one. Every survey below ran to its end.

### Bugs, worst first

**1. A connection that's opened in the second half of the recovery is blamed on the next pause, or
never reported.** This nav opens a socket 400 ms after imu is back, and keeps it:

    import os, select, socket, time
    os.read(0, 99)
    while select.select([0], [], [], 0.2)[0]: os.read(0, 99)
    os.read(0, 99)
    time.sleep(0.4)
    kept = socket.socket(socket.AF_INET, socket.SOCK_DGRAM)
    kept.connect(("127.0.0.1", 9999))
    while True: os.read(0, 99)

- Right: "nav.py keeps an extra connection", LASTING, at 200 ms, and then a relaunch. That's the
  answer if nav waits 100 ms. The socket is there within `--recovery`, and NOTES.md calls a reaction
  lasting if it can be seen in the second half.
- Seen: the 320 ms trial says "no reaction", and the next one runs on the damaged system and gets
  the blame. The row says that 420 ms is tolerated and 440 ms is harmful. It's the same with the
  default times, `--longest 1s` and a wait of 1.3 s.
- With an unrelated member that's paused next, that member gets a LASTING row, from "no pause" to
  40 ms.
- With `--check ok=true`, the table says "none seen", up to 700 ms, with no note and no relaunch.
- A new program goes the same way, if nav routinely runs helpers and starts it for good 500 ms after
  imu is back. Its row says 420 to 440 ms.

**2. A pause that someone else ended is shown as tolerated at its full length.** Here nav exits at
its timeout. imu's parent is a limiter, which keeps stopping it for 90 ms and resuming it for 10 ms.

- Right: imu is never stopped for more than about 100 ms, so no longer pause was tolerated. NOTES.md
  says that a trial counts neither for nor against a reaction if someone else ended the pause.
- Seen: "no reaction" in every trial, and "none seen", with 700 ms as TOLERATED, in two surveys of
  three. The third had only "imu.py is resumed by another process", at 460 to 480 ms. Without the
  limiter, nav exits at 180 to 200 ms.
- `--expect` does it too. Let the parent resume imu 100 ms after any stop, and add
  `--expect 'imu.py is resumed by another process'`. The row says "only expected", with 700 ms as
  TOLERATED, though the line under it counts five pauses that were cut short. The longest that ran
  its length was 81 ms.

**3. The tool sets a member running that the system keeps stopped.** A supervisor starts
standby.py, and sends it SIGSTOP 150 ms later, for good. If it runs, standby writes a line to a file
every 50 ms, from 500 ms on. Survey that with `-p standby.py`.

- Right: standby is still stopped after its trial, or else the system is relaunched or the member is
  refused. A trial mustn't leave the system changed without a word. On a bench, this could be a
  second controller for the same thrusters.
- Seen: standby runs from the first trial to the end of the survey, and writes 91 lines. All seven
  trials are in launch 1, and the table says "none seen". It writes nothing if only the supervisor
  is paused.

**4. A program with a new name each time gets a row for each trial, and the search sweeps every
length.** At its timeout, nav writes `sleep 1000` to a temporary file, such as
`recover-74ry4zsi.sh`, and runs it with `sh`.

- Right: one timeout has one range, at 200 ms. Another lasting reaction took 11 trials, in 21 s.
- Seen: 65 trials in 154 s, and 60 LASTING rows. Their ranges run from 180 ms up to 700 ms, and 59
  have a list of trials that disagree. Trials were about 20 ms apart all the way to `--longest`, so
  I'd expect several hundred with the defaults. No `--expect` or `--ignore` can name the program.

### Gaps for the owner to decide

Each could hurt a user, but could be meant. I've left out those that the owner has settled.

README.md doesn't give these as limits:
- **A helper that spins.** nav runs a short job every 250 ms. After its timeout, the job loops
  forever at 98% of a core. The table says "none seen", and later trials run beside it.
- **A process that starts just after `--settle`.** A launcher starts nav at 600 ms, and nav exits at
  its timeout. nav is taken for a helper, so the table says "none seen". The only hint is that it's
  missing from the quiet table.
- **A passing connection to a backup.** nav keeps its UDP connection, and opens one to another port
  from its timeout until 150 ms after imu is back. The table says "none seen".
- **A failover for good.** nav closes its UDP connection, and keeps one to another port. By NOTES.md
  that "passes", so there's no relaunch, and no later trial can show it. The row says 300 to 320 ms,
  contradicted by 3 trials.

README.md gives these, but each survey says "none seen" up to 700 ms, with no warning:
- nav computes for its first 900 ms, and spins forever after its timeout.
- nav uses 80% of a core when quiet, and 100% forever after its timeout.
- nav stops a child for 100 ms in the quiet time, and for good after its timeout.
- nav prints FAILSAFE from Python without a flush, under `--alarm FAILSAFE`.

And if the whole system exits at 200 ms, and those exits are expected, the row shows 700 ms as
TOLERATED. The ticket asks for that, and the lines under the table do say "lasting".
