# stallprobe

How long a pause does your system survive? stallprobe launches it, learns its quiet behavior, and
then freezes one process at a time for growing intervals. Through /proc it watches for members that
exit, spin, reopen connections or start a replacement, and narrows down the pause at which each
reaction begins. It needs Linux 5.14 or later, and no privileges.

It really stops and kills processes, so use it on a bench and not on a vehicle in the water.

## Running it

    stet release -o out/stallprobe
    out/stallprobe --list python3 demo/launch.py
    out/stallprobe --longest 2s python3 demo/launch.py

`--list` shows the members and pauses nobody. The last command takes about four minutes, prints each
trial on standard error, and ends with a table like this:

    PAUSED        REACTION                                     TOLERATED  HARMFUL  AFTERWARD  CONTRADICTED
    launch.py     none seen                                      2001 ms        -  -          -
    sonar.py      helm.py spins                                   211 ms   220 ms  passes     by 1 trial
    sonar.py      sonar.py accepts a new connection               481 ms   501 ms  passes     no
    sonar.py      helm.py reopens a connection                    481 ms   501 ms  passes     no
    sonar.py      sonar.py exits                                  981 ms  1001 ms  LASTING    no
    sonar.py      launch.py starts a replacement for sonar.py     981 ms  1001 ms  LASTING    no
    helm.py       thrusters.py exits                              281 ms   300 ms  LASTING    no
    thrusters.py  none seen                                      2000 ms        -  -          -

    Trials of sonar.py disagree on whether helm.py spins:
      yes after 220 ms (trial 28), 221 ms (trial 26), 240 ms (trial 24)
      no after 240 ms (trial 20)

Each row is one reaction, which begins between its two pauses. LASTING damage was still there in the
second half of the recovery time, and the system is relaunched after it. Trials often disagree near
a threshold, since a timeout starts at the last heartbeat and not at the stop.

Each launch begins with a quiet time, and whatever is routine in one stays routine for the rest of
the survey: a member's peak CPU, helpers and passing sockets, and programs that come and go below no
member. The table of quiet behavior shows each member's highest peak, and its routines from any
launch. A quiet time that's thrown away, because the relaunch hadn't come up yet, teaches nothing.

| Option | Default | |
|-|-|-|
| `-p`, `--pause MEMBER` | all | Pause only this member. It can be repeated |
| `--shortest`, `--longest` | 10ms, 5s | Pauses double from one to the other |
| `--precision` | 20ms | Narrow each range to this width |
| `--repeats` | 2 | Try each end of a range this many times |
| `--settle` | 1s | How long the system takes to start |
| `--learn` | 2s | How long to learn after each launch. Make it longer than the system's slowest cycle |
| `--recovery` | 2s | How long to watch after a pause. A later reaction is blamed on the next trial |
| `--ignore PROGRAM` | | Neither pause nor watch this program, such as a script's long `sleep` |
| `--log FILE` | | Add the system's output to this file. Otherwise it's discarded |
| `-q`, `--quiet` | | Don't print each trial |

It exits with 0 if the survey finished, whatever it found, 1 if it couldn't finish, 2 for a wrong
command line and 3 if the report couldn't be written. Ctrl-C shuts the system down and prints what
has been found so far.

## What it can't see
- Processes that aren't descendants of the command, such as those that systemd or Docker starts.
- Harm that doesn't show in /proc, such as a wrong output or a member that waits forever.
- State that doesn't show in /proc, such as a count of retries. It can carry into the next trial,
  since the system isn't relaunched after a reaction that passes, such as a clean reconnection.
- A spin that uses under 60 ms of CPU, so a spin's threshold reads about that much late. Nor one in
  a single-threaded member that already uses over 70% of a core.
- A retry by a member that has no steady connection, or one that's over between samples (20 ms).
- That a job is routine, before any quiet time has shown it. Until then it can be blamed on a pause,
  and those trials stand. Make `--learn` longer than the system's slowest cycle.
- That a launch is still starting, once all its members are there. A burst of CPU or a connection
  that comes after `--settle` is taken for routine, and can hide that member's spins, retries or
  leaks for the rest of the survey.

## What's proved
- A pause's reported length starts at a clock reading that's taken after the member was reported
  stopped, and that report needs every living thread that was listed to be stopped.
- A trial that stops a member also tells it to go on, even if the trial fails or is interrupted.
- A range runs from a real trial without the reaction to a longer one with it. No shorter pause
  showed that reaction, and every longer pause that tolerated it is among the contradictions.
- After a trial with a lasting reaction, or one that broke off, the next trial shuts the system down
  and launches it again before it pauses anyone.
- Every pause that's asked for is between `--shortest` and `--longest`, and no length is asked for
  more than `--repeats` times for one member. The real pause may run a little over.

## What's only tested
- Reading /proc, finding the system's processes, and pausing only those, one at a time.
- Learning quiet behavior, and keeping each member's routine from one launch to the next.
- Recognizing each reaction, and deciding whether it's lasting.
- That ranges narrow to the precision, and that the table shows every range and contradiction.
- On real processes: the demo's timeouts, the length of a pause as its threads feel it, that a
  routine outlasts a relaunch, and that nothing is left behind after SIGINT, SIGTERM or SIGKILL.

Before any pause, the tool also checks that a trial with no pause shows no reaction.
