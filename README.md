# stallprobe

How long a pause does your system survive? A system of several processes, such as a robot's control
software, is full of timeouts that nobody has written down. stallprobe finds them. It launches your
system, freezes one process at a time for longer and longer, and watches through /proc what the
others do about it. Then it prints the length of pause at which each reaction begins.

It needs Linux 5.14 or later, and no privileges. It really stops and kills processes, so use it on a
bench and not on a vehicle in the water.

## How it works
You give the tool the command that starts your system. One run of the tool is a **survey**.

1. The tool launches the system and gives it a second to start. Then it watches for a **quiet
   time**, in which nobody is paused.
2. Each process that's there for the whole quiet time is a **member**. One that comes or goes is a
   **helper**. Whatever a member does in a quiet time is its **routine**, and is never blamed on a
   later pause. That includes its peak CPU use, its helpers, and the sockets that it opens or
   closes. Those are **passing** sockets, and the ones that it keeps open are **steady**.
3. In a **trial**, the tool pauses one member with SIGSTOP, and resumes it with SIGCONT. It goes on
   watching for a while afterward, which is the **recovery**.
4. A **reaction** is something in a trial that isn't routine. A member may exit, restart, spin, be
   stopped or resumed by another process, reopen, lose or add a connection, or start a replacement
   or another program. A connection is a socket or a terminal, such as a serial port.
5. A reaction is **lasting** if it can still be seen in the second half of the recovery. The system
   is then relaunched, with a new quiet time, so that the next trial doesn't run on a damaged one.

Each member's pauses double from trial to trial, and then the tool narrows down where each reaction
begins. Before any of that, it makes one trial with no pause, and refuses to go on if that shows a
reaction.

## Running it
The folder demo/ has a pretend vehicle, in which a sonar feeds a helm, and the helm drives the
thrusters. These commands build the tool and survey the demo, which needs Python 3:

    stet release -o out/stallprobe
    out/stallprobe --longest 2s python3 demo/launch.py

The survey takes about four minutes, and prints each trial on standard error. It ends with two
tables, whose numbers and paths will be a little different on your machine:

    Quiet behavior
    MEMBER        PEAK CPU  SOCKETS  ROUTINE  COMMAND
    launch.py           9%        1  -        python3 demo/launch.py
    sonar.py            9%        2  -        /usr/bin/python3 /rov/demo/sonar.py 3
    helm.py             4%        1  -        /usr/bin/python3 /rov/demo/helm.py 46237
    thrusters.py        9%        0  -        /usr/bin/python3 /rov/demo/thrusters.py

    Tolerances
    PAUSED        REACTION                                     TOLERATED  HARMFUL  AFTERWARD  CONTRADICTED
    launch.py     none seen                                      2000 ms        -  -          -
    sonar.py      helm.py spins                                   210 ms   220 ms  passes     no
    sonar.py      sonar.py accepts a new connection               481 ms   501 ms  passes     no
    sonar.py      helm.py reopens a connection                    481 ms   501 ms  passes     no
    sonar.py      sonar.py exits                                  981 ms  1001 ms  LASTING    no
    sonar.py      launch.py starts a replacement for sonar.py     981 ms  1001 ms  LASTING    no
    helm.py       thrusters.py exits                              280 ms   300 ms  LASTING    no
    thrusters.py  none seen                                      2000 ms        -  -          -

The first table lists the members, with each one's highest CPU use when quiet, the number of
connections that it keeps open, and its other routines. Look at it first, to see that no part of
your system is missing. With `--list`, the tool prints only that table, within a few seconds.

The second table is the answer. Its helm.py row says that the helm can stall for 280 ms, but that
after 300 ms the thrusters exit, and don't come back.

| Column | What it says |
|-|-|
| PAUSED | This member was paused. |
| REACTION | This is what happened, and to whom. "None seen" means that no trial showed anything. |
| TOLERATED | A pause of this length didn't cause the reaction. |
| HARMFUL | This is the shortest pause that did, so the hidden timeout is between the two. |
| AFTERWARD | The reaction either passes or is LASTING. |
| CONTRADICTED | This counts the trials that were at least as long as HARMFUL, but didn't show it. |

Trials often disagree near a threshold, since a timeout starts at the last heartbeat and not at the
stop. They're then listed under the table, like this:

    Trials of sonar.py disagree on whether helm.py spins:
      yes after 220 ms (trial 28), 221 ms (trial 26), 240 ms (trial 24)
      no after 240 ms (trial 20)

### Options
| Option | Default | |
|-|-|-|
| `--list` | | Show the members and their quiet behavior, and pause nobody |
| `-p`, `--pause MEMBER` | all | Pause only this member, or all the copies of this program. It can be repeated |
| `--shortest`, `--longest` | 10ms, 5s | Pauses double from one to the other |
| `--precision` | 20ms | Narrow each range to this width |
| `--repeats` | 2 | Try each end of a range this many times |
| `--settle` | 1s | How long the system takes to start |
| `--learn` | 2s | The length of a quiet time. Make it longer than the system's slowest cycle |
| `--recovery` | 2s | The length of a recovery. The tool may watch for up to 200 ms more, to see whether a new connection or program stays |
| `--ignore PROGRAM` | | Neither pause nor watch this program, such as a script's long `sleep`. Give its name, and not its path |
| `--check NAME=COMMAND` | | A line for `sh` that has to pass after each trial. It can be repeated |
| `--check-timeout` | 2s | How long a check may take |
| `--alarm TEXT` | | Text in the system's output that means harm. It can be repeated. If it begins with a dash, write `--alarm=TEXT` |
| `--expect REACTION` | | A reaction that's by design, and needs no range. It can be repeated |
| `--log FILE` | | Add the output of the system and the checks to this file. Otherwise it's discarded |
| `-q`, `--quiet` | | Don't print each trial |

### The fine points
A member is named for its program, or for an interpreter's script. Copies of one program are
numbered, as in `motor/1` and `motor/2`. Since a pause is a real stop, a member's parent can notice
it at once.

Whatever is routine in one launch stays routine for the rest of the survey, and the quiet table
shows the routines of every launch. That goes for a member's restarts and stops too, and for
programs that come and go below no member. A quiet time that's thrown away, because the relaunch
hadn't come up yet, teaches nothing.

What's said of sockets, here and in the tool's output, goes for serial ports and pseudo-terminals
too. The tool never opens one.

The tool exits with 0 if the survey finished, whatever it found. It exits with 1 if it couldn't
finish, with 2 for a wrong command line, and with 3 if the report couldn't be written. Ctrl-C shuts
the system down and prints what has been found so far.

If the tool is killed, a process of its own called stet-exec kills the system. If stet-exec is
killed, the tool stops and kills the processes that it has seen. Each check has its own stet-exec,
which works in the same way.

## Expected reactions
In the demo, the helm is meant to reconnect, and the launcher is meant to replace a silent sonar.
Say so with `--expect`, and the tool spends its time and its table on the surprises. This example
takes about half as many trials as it would without that, and under a minute:

    out/stallprobe -p sonar.py --longest 2s \
      --expect 'helm.py reopens a connection' --expect 'sonar.py accepts a new connection' \
      --expect 'sonar.py exits' --expect 'launch.py starts a replacement for sonar.py' \
      python3 demo/launch.py

    PAUSED    REACTION       TOLERATED  HARMFUL  AFTERWARD  CONTRADICTED
    sonar.py  helm.py spins     200 ms   220 ms  passes     no

    Expected: helm.py reopens a connection, in 3 trials of sonar.py.
    Expected: sonar.py accepts a new connection, in 1 trial of sonar.py.
    Expected: sonar.py exits, in 2 trials of sonar.py (2 lasting).
    Expected: launch.py starts a replacement for sonar.py, in 2 trials of sonar.py (2 lasting).

REACTION is the whole text in that column, with its case, and it matches whoever was paused. Such a
reaction gets a line like these in place of its rows, and no pause is spent on its range. Pauses
still double up to `--longest`. A member whose trials showed nothing else gets a row that says "only
expected", with the longest pause that's shorter than all that were cut short or had a lasting
reaction, or else "no pause". That isn't narrowed. A text that no trial showed gets
`Expected, but never seen: TEXT.`

Standard error still shows every reaction, the system is still relaunched after a lasting one, and
one in the trial with no pause still refuses the survey. An expected reaction can still hide a
surprise, since a member that has exited can't show what it would have done next.

## Checks and alarms
The worst harm doesn't show in /proc, so you can tell the tool what it looks like. In a second demo,
an imu feeds a nav, which drops its ballast after 200 ms without a reading, and hangs after 400 ms.
Each example takes under a minute.

A **check** is a command that exits with 0 if all is well:

    out/stallprobe -p imu.py --shortest 100ms --longest 600ms \
      --check 'depth=python3 demo/ask_depth.py' sh -c 'python3 demo/imu.py | python3 demo/nav.py'

    PAUSED  REACTION           TOLERATED  HARMFUL  AFTERWARD  CONTRADICTED
    imu.py  check depth fails     389 ms   401 ms  LASTING    no

NAME is letters, digits, `-` and `_`. COMMAND gets no input, and its output goes only to `--log`.
When it exits or runs out of time, all that it started is killed. A *round* runs every check once,
in order, and then rests for 200 ms. What that makes the system do is neither blamed nor learned.

An **alarm** is text that appears, with its case, in the system's standard output or error:

    out/stallprobe -p imu.py --shortest 100ms --longest 600ms \
      --alarm FAILSAFE sh -c 'python3 demo/imu.py | python3 demo/nav.py'

    PAUSED  REACTION                TOLERATED  HARMFUL  AFTERWARD  CONTRADICTED
    imu.py  output says "FAILSAFE"     188 ms   201 ms  LASTING    no

| When | A check that fails | An alarm that sounds |
|-|-|-|
| A trial, and the round after it | is a LASTING reaction | is a LASTING reaction |
| The first quiet time and its round, even with `--list` | stops the tool with 1 | stops the tool with 1 |
| A relaunch's quiet time and its round | throws that quiet time away | stops the tool with 1, unless it's thrown away |
| `--settle` and shutdown | isn't run | is ignored |

Checks and alarms have limits of their own:
- A check misses harm that's over before its round.
- What a check causes after the rest can be blamed on the next pause, as when a member closes the
  check's connection a second later.
- Only checks and alarms watch a round, so a reaction that comes after `--recovery` can go unseen
  there. If a member exits or loses a connection in a trial's round, a note under the table says so,
  and the system is relaunched.
- Text counts when it's written, and a program may buffer its output, since that's a pipe. An alarm
  then comes in a later trial, or never. Have the program flush, or run it with `stdbuf -oL`, or for
  Python with `python3 -u` or `PYTHONUNBUFFERED=1`.
- An alarm can be written in pieces, but it's missed if another process writes to the same stream
  between them. Write it at once, or to standard error if the chatter is on standard output.
- With an alarm, the log has each stream in order, but lines from two streams that were written at
  almost the same moment can change places. That goes for a check's lines too.

## What it can't see
"None seen" doesn't mean that a pause did no harm, and a row can be misleading. The likeliest
reasons come first, both among these groups and within each.

### Harm that doesn't show in /proc
A check or an alarm is the way to show the tool any of these.
- It can't see a wrong output, or a member that waits forever.
- It doesn't follow pipes, since only sockets and terminals count as connections.
- It can't tell that a connection is dead while both ends keep it open, as after a `shutdown`.
- It can't see a member's own state, such as a count of timeouts. The system isn't relaunched after
  a reaction that passes, so that state carries into the next trial. A member that exits at its
  third timeout of 200 ms gets a range at whichever pause came third, with no contradiction. Have a
  check fail as soon as the count has gone up.

### Members and their names
- The tool only sees descendants of the command, and not what systemd or Docker starts for it. Have
  the command start those programs itself.
- A process that starts just after `--settle` is taken for a helper, so it's never paused and its
  exit isn't reported. The only sign is that it's missing from the quiet table. Raise `--settle`.
- Copies with the very same command are told apart by their order. If that changes between launches,
  one row mixes the trials of both, and its range may be neither's. Give each its own argument.
- A member whose title keeps changing, as in "nav: 261 frames", has another name after a relaunch.
  The survey then stops with 1, and no range is narrowed. Keep its title fixed on the bench.
- A script that's a folder has an empty name if it's run as `python3 nav/`. Leave out the slash.

### Telling routine from reaction
- A job isn't routine until a quiet time has shown it. Before then it can be blamed on a pause, and
  those trials stand. Make `--learn` longer than the system's slowest cycle.
- The tool can't tell that a launch is still starting, once all its members are there. A burst of
  CPU or a connection that comes after `--settle` is taken for routine, and can hide that member's
  short spins, retries or leaks for the rest of the survey. A burst hides an endless spin too, if it
  fills over 70% of half a recovery, or of a quiet time if that's shorter. Raise `--settle` if the
  quiet table shows a peak or a routine that surprises you.
- A reaction that comes after the recovery is blamed on the next trial. So is a spin, or the loss of
  a connection that the member routinely swaps for a new one, if it begins too late in the recovery
  to be told from routine. Give `--recovery` some room.
- A routine job can be too quick for any sample, as when a member asks another a question. Pausing
  the other makes the job wait until it's seen, so it gets a row such as "reopens a connection" or
  "starts ask", though there's no timeout. A longer `--learn` doesn't help. Use `--expect` for that
  row, or `--ignore` for the job's program.
- Damage can outlast a relaunch, as when a member leaves a file that makes it spin from then on. The
  next quiet time learns that as routine, with no note, and later trials contradict the range. Have
  your command clear such files before it starts the system.

### Spins
A member spins when it uses 30% of a core more than it did when quiet. For a spin that this misses,
add a check that looks at the load, or at how promptly the member answers.
- A spin isn't seen until it has used 60 ms of CPU, so its threshold reads about that much late.
- A high peak hides spins. None is seen in a single-threaded member that always uses over 70% of a
  core. In one that has bursts, such as 160 ms in each second, a short spin is missed or its
  threshold reads far too late. Distrust the spins of a member with a high PEAK CPU.
- A helper's CPU use isn't watched, so a routine job that loops forever isn't reported, and later
  trials run beside it.
- Members that share a core may each get too little of it, as when four spin on one core. Survey
  them on a machine with more cores.

### Connections and serial ports
The tool takes a sample every 20 ms, or less often if the system has hundreds of processes or
descriptors. If a member logs what it does with its connections, an alarm on that line catches
what's missed here.
- A terminal that's closed and opened again between two samples isn't seen, though that's the plain
  way to reopen a serial port. One that's opened again while it's still held isn't seen either.
- A retry isn't seen if it's over between two samples, or if the member has no steady connection.
- A failover for good, to another address, counts as a reconnection that passes. So there's no
  relaunch, later trials can't show it again, and they contradict a range that's too high. An alarm
  makes it lasting.
- A brief connection to a backup isn't reported, if the member keeps its usual one meanwhile.
- If a quiet time has shown a member closing a connection by itself, reopening it isn't reported.
  Its loss is only reported if a quiet time has also shown it replaced, and none has shown the
  member without it for 100 ms.
- Routine sockets hide others that look the same. The clients of Unix sockets all do, so a member
  that briefly connects to a logger can leak Unix connections to any path unseen. In the same way,
  passing listeners on ports that the kernel picks hide an extra one, and passing pseudo-terminals
  hide an extra pseudo-terminal.
- A routine connection to a passing listener can be blamed on a pause, if that listener has a new
  port each time. The tool also can't tell which listener on a picked port was lost, while a passing
  one that outlasted a quiet time is still open. Give those listeners fixed ports.
- A terminal isn't followed unless its device file is directly in /dev or /dev/pts, though a link to
  it may be anywhere.

### New programs and restarts
A new process is put down to its starter, which is the nearest member above it. Here too, an alarm
on what the starter prints catches what's missed.
- A process that's over between two samples has no name, so `--ignore` can't excuse it. You can
  `--expect` its "runs a short-lived process". If its parent ignores SIGCHLD, it isn't seen at all.
- If a starter routinely runs a member's program, its replacement for that member is missed when it
  has other arguments than the original, is gone within 200 ms, or has a whole command that's
  routine too. Any replacement that's gone within 200 ms is missed if both its starter and the
  original run helpers.
- A program with a new name each time, such as a temporary script, gets a row for each trial. The
  search then sweeps every length up to `--longest`, which can take hundreds of trials, and neither
  `--expect` nor `--ignore` can name it. Give it a fixed name, or widen `--precision`.
- A restart by exec is missed where addresses aren't randomized, as under `setarch -R`, and may be
  missed under a debugger. Survey the system without those. It's also missed in a member whose
  sockets the quiet table shows as "hidden".

### Members that the system stops and resumes
A check can look at whether each member is stopped or running, as it should be.
- A member that's left stopped isn't reported if any quiet time has shown it stopped, or if it's
  under a debugger.
- A standby that the system keeps stopped, and then itself resumes for good, isn't reported.
- A member that's stopped already can't be paused. It's left alone, and its search is unfinished
  unless it runs again within 5 s. Use `-p` to pause only the others.
- If the system stops a member during its pause, or at the same moment, the end of the pause undoes
  that stop too.
- The tool can miss that someone else resumed a paused member. That happens if the member exits
  before the next sample, or if it's under a debugger or strace and is stopped again by then. Where
  the kernel wouldn't let the tool trace a member, a busy machine can very rarely make it look
  resumed when it wasn't.

### The log, and being killed
- `--log` refuses /dev/stdout and /dev/stderr, and the tool exits with 1. To watch the output as it
  comes, log to a file and follow that with `tail -f`.
- The log passes through the tool, so it can lack its last lines if the tool is killed. Stop a
  survey with Ctrl-C instead.
- Parts of the system can be left behind if both the tool and stet-exec are killed, or if stet-exec
  is killed during `--settle` or a round's rest. Look for leftovers after either.

## What's proved
The compiler proves these for every run. They begin with what the tool made of its samples of /proc,
so it isn't proved that a pause shown as tolerated did no harm. The next section has what's
[only tested](#whats-only-tested). In both, the numbers are those of the rules in NOTES.md.

1. **Timing.** A stop is confirmed only if every thread that was read is stopped or dead. A trial's
   length runs from a clock reading after that to one before the member is told to go on, and that
   measured length is the one that's recorded and shown.
2. **Ranges.** Every completed trial is kept, and every reaction in one has a row in the table,
   unless it's expected. The row shows a trial without the reaction and a longer one with it. No
   shorter pause showed that reaction, and every longer pause that tolerated it is listed as a
   contradiction. For a LASTING row, a trial in which the reaction passed counts as one without it.
   "None seen" means that no trial showed anything. No pause is asked for outside `--shortest` and
   `--longest`, or more than `--repeats` times. A member's search isn't finished until:
   - its pauses have doubled from `--shortest` to `--longest`, with no gap
   - both ends of each range have been asked for `--repeats` times, unless the end is "no pause"
   - each range is within `--precision`, or else its middle is out of bounds or has been asked for
     `--repeats` times, as happens when pauses run late or another reaction hides this one
3. **Relaunches.** After a trial with a lasting reaction, or one that broke off, the system is shut
   down and launched again before anyone is paused.
4. **Who's paused.** Only members that were chosen are paused, and none while another is frozen. The
   process that's signaled, by its pid and start time, is the one with that name in the running
   launch, and a name always goes to the same program. It's checked before every pause that the
   latest sample lists it, and a sample lists only descendants of a child of the tool.
5. **Cleanup.** A trial that stops a member also tells it to go on, and a survey asks for its last
   launch to be shut down, even if it fails or is interrupted.
6. **Routine isn't blamed.** A member's peaks, restarts, stops and passing sockets are those that
   its own process showed. No routine that a launch teaches is forgotten, and every later trial is
   judged by it. A quiet time that's thrown away teaches nothing. To be blamed:
   - a spin needs more CPU than the member's peak, or a recovery busier than its busiest stretch
   - a restart or a stop needs a member that never had one when quiet
   - a new process needs a program, or a member's whole command, that wasn't learned as a helper of
     its starter
   - "runs a short-lived process" needs a member that runs no helpers
   - a connection's reaction needs a socket that isn't routine, the loss of more than are, or the
     lapse of a swapped one
7. **A routine stays with its member.** A member learns only from the member of the same name. Its
   exit, restart, stop, CPU and sockets are judged with no sight of anyone else's routine. These are
   always reported if a trial's samples show them in a member, though not in one of its helpers:
   - an exit
   - 30% of a core above its own peak, or a recovery that's 30% above its own busiest stretch
   - a stop that isn't routine, and a restart that isn't routine and that it survives
8. **The relaunch check.** A relaunch is used only if its own quiet time passes the check against
   the first launch's, which never changes. It has as many members, running the first launch's
   programs. None has fewer steady sockets, unless it has passing ones in one of those two quiet
   times.
9. **Serial ports.** The code that looks in /dev only opens a folder, lists it and asks what each
   name is.
10. **Checks.** Nobody is paused until every check has exited with 0 in that launch, since the last
    pause. A round runs each check once, in order, and none runs while a member is frozen. A failed
    check is a lasting reaction of its trial, and no member's exit hides it.
11. **What a check causes.** A round changes no member's routine.
12. **Alarms.** Each alarm that's collected after a trial is a lasting reaction of that trial, and
    no member's exit hides it. A launch isn't used if one is collected after its last quiet time.
13. **A chatty system.** The search for an alarm keeps less of a stream than that alarm's length.
14. **Expected reactions.** An expected reaction has no row, and no pause is spent on narrowing or
    repeating its range. It has a line under the table for each paused member whose trials showed
    it, and is called "never seen" just when none did. "Only expected" means that the member's
    trials showed something, and all of it was expected. Without `--expect`, there are no "Expected"
    lines.
15. **A stopped member.** A member is only sent a stop if the last look at its threads found it
    running, with none stopped by a signal, and it's only told to go on after that stop.
16. **Tolerated pauses.** A trial shows that its member was resumed, unless the last look in its
    pause found that member dead, or in the stop that was confirmed. No row shows such a trial as
    tolerated. A row with no range shows the longest pause that's below all such trials, and all
    with a lasting reaction.

## What's only tested
Whatever isn't listed above is only tested, on simulated systems or on real processes. No test has a
real serial port. These are the jobs that matter most:

- **Watching.** The tool reads /proc, takes samples all through a pause and its recovery, and works
  out which processes stayed, exited, restarted or stopped, how much CPU they used, and which
  sockets and terminals they had. All of that is only tested.
- **Recognizing reactions (3, 7).** It's only tested that a lost, reopened or extra connection is
  reported, and a new program or a replacement. So is deciding what's lasting, and that a late
  retry, connection or program belongs to its own trial.
- **Recognizing routine (6).** Finding whose helper a process is, counting the sockets that stay
  open, recognizing a swap and its lapse, knowing a socket again under another address, and telling
  the tool's own pause from another stop are only tested.
- **The search (2).** It's only tested that the search ends, that its ranges really bracket a hidden
  timeout, and which reactions hide others.
- **The pause itself (1, 15, 16).** Listing and reading a member's threads, holding the pause for as
  long as was planned, and the 5 s that a stopped member gets are only tested. So is telling one
  stop from the next, or dying from running.
- **Cleanup (5).** It's only tested that the processes of the system and the checks really end, and
  what happens if the tool or stet-exec is killed.
- **Names (4).** It's only tested that names are unique, and that each copy of a program keeps its
  own.
- **Serial ports (9).** It's only tested that no other code touches a port.
- **Checks (10, 11).** Running and timing a command, the rest after a round, and that no check runs
  in a recovery or a quiet time are only tested. So is that nothing a check leaves in the system is
  blamed, or learned by a later quiet time.
- **Alarms and the log (12, 13).** Finding the text, dropping what came during `--settle` or a
  shutdown, the pipes, the log, and their effect on a pause are only tested.
- **The command line and the report (2, 14).** The way from the options to the survey, and from its
  findings to the report, is only tested. So are the wording and layout, the "yes after" lists, the
  note that a search is unfinished, and that a member with no range gets a row. For an expected
  reaction, so are the counts in its line, leaving out the trials that disagree, and matching its
  text as the table prints it.

`stet prove --thorough` checks the proofs, and `stet test --thorough --scripts` runs the tests.
`PROGRAM=$PWD/out/stallprobe slow/thresholds.sh` checks more ranges against real timeouts, a flood
of output, and the examples of `--expect`, `--check` and `--alarm`. It needs an idle machine, so
`stet test` doesn't run it. AGENTS.md says where things are in the code and the tests.
