# Notes

## Rules that must always hold
1. A pause is timed from the moment that every thread of the member is seen to be stopped.
2. Every reaction that isn't expected has a threshold. That's a range from a pause that was
   tolerated to a longer one that did harm. Both were really tried, and every trial that contradicts
   the range is shown.
3. Damage that shows by the end of a recovery belongs to that trial, and after any lasting reaction
   the system is relaunched before the next. This doesn't cover a spin, or the loss of a swapped
   connection, that begins too late in the recovery to be told from routine.
4. Only a process that the tool launched is ever paused, and only one at a time.
5. However the tool ends, nothing that the system or a check started is left frozen or running.
6. What the system has been seen to do in a quiet time is never blamed on a later pause, however
   often it's relaunched. A quiet time that's thrown away teaches nothing.
7. One member's routine never excuses another's reaction.
8. A relaunch is checked by its own quiet time and the first launch's. What other launches taught
   never lets it off.
9. The tool never opens, reads, writes or configures a member's serial port.
10. Nobody is paused until every check has passed in that launch, since the last pause. No check
    runs during a pause, a recovery or a quiet time.
11. What a check makes the system do in a round is neither blamed on a pause nor learned as routine.
12. An alarm that sounds in a trial or its round is that trial's lasting reaction. One in a quiet
    time that's used, or in its round, stops the survey. No other sounds.
13. Watching the output doesn't hold a member up, stretch a pause or use ever more memory.
14. An expected reaction that a trial showed is always mentioned in the report. It has no threshold,
    so it gets no row or list of contradictions, and no pause is spent on its range.
15. A trial never sets running a member that it found stopped.
16. A pause that's shown as TOLERATED held its member still for its whole length.

## Other rules that a user would notice
These are the ones that neither SPEC.md nor README.md gives.

### Members and launches
- After a relaunch, copies keep their names, and so their routines, by their arguments, or else by
  their order.
- A relaunch has three quiet times to show the same members, with as many steady sockets, and then
  to pass its checks. One that doesn't is thrown away, and after the third the survey stops.
  README.md's rule 8 says who's let off the count of sockets.
- The quiet table's sockets and commands are those of the first launch.
- The system is shut down by SIGTERM, and SIGKILL 3 s later.
- Ctrl-Z is ignored.

### Pauses and ranges
- A member gets 5 s for its stop to be confirmed. One that's already stopped when its pause is due,
  in even one thread, first gets 5 s to run again, and is sent no signal if it doesn't. If either
  wait runs out, its search is unfinished, and the survey goes on after a relaunch.
- The trial with no pause is the tolerated end of a range whose shortest pause already did harm.
- A trial counts neither for nor against a reaction that it may have hidden: the member exited,
  restarted or lost the connection for good, or someone else ended the pause. Only the last of those
  hides a failed check or an alarm. It makes no difference if the reaction that hid it was expected.

### Reactions
- Whether a reaction is lasting goes by the second half of the recovery, with these details:
  - A restart is always lasting.
  - A spin that was found by its average is lasting if that half alone is as busy.
  - A retry is lasting if it's opened or accepted in that half, however many connections the member
    keeps. An earlier one isn't, if the member has as many as it had all through that half. One
    clean reconnection in that half shows as a lost connection too.
  - A new connection or program that isn't routine is lasting if it's there when the recovery ends,
    and lives 200 ms in all. The tool only watches longer while that could change what the trial
    shows, and only for how long such a one lives and what it turns out to be.
- "Exits" includes being killed. If a paused member is killed, its pause still runs its full length.
- A member "is resumed by another process" if it ran at all during its pause, even if it was then
  stopped again or exited. Dying isn't running.
- A member that calls exec "restarts as" its new program. If a quiet time has shown it restarting,
  every restart of its own is routine, and the quiet table says that it "restarts".
- A member "is stopped" if a sample finds it so, apart from the tool's own pause. That's routine for
  a member that any quiet time has shown stopped, and the quiet table then says that it "stops".
- A member spins if it uses 30% of a core more than in any quiet time, by either of two measures.
  One compares its busiest 200 ms. The other compares its average over the whole recovery with its
  busiest quiet stretch of half that length, or with a whole quiet time if that's shorter.

### New processes
- A helper goes by its program alone, and is routine under every name that it ran as. If it outlives
  its starter, it's routine for whoever adopts it too. It doesn't excuse a new program that it runs,
  but an ignored program does.
- A replacement is a new copy of a member that's paused or has exited.
  - A process that lives for 200 ms with that member's whole command is one, even if the member
    itself started it or its starter has helpers of that program. It's only excused if a quiet time
    has shown its starter running that whole command.
  - What's started along with a replacement counts as part of it, unless that's a program which
    stays to the end of the recovery, and isn't above or below a replacement that stays too.
- Any other new program is named if it lives for 200 ms. A shorter process counts only under a
  member that runs no helpers when quiet, or if it has the whole command of a paused or exited
  member that runs none.
- A child counts when it ends, however late it's waited for. So one from a round is no reaction.

### Connections
- A passing socket makes others like it routine for its member.
  - Once a quiet time has shown a member closing a socket, it only has to keep as many like it as
    stayed open then. Any more are passing, even if they last through a later quiet time.
  - UDP ports in the range that the kernel picks from aren't told apart. A passing TCP listener in
    that range is routine on any such port of the same host, and a passing pseudo-terminal under any
    number. Neither of those makes up for a steady one that's lost.
  - If a steady or swapped socket has a new address after a relaunch, what was routine at the old
    address is routine at the new one too. Where several of a member's have changed, they're paired
    in the order of their descriptors, with steady ones first.
- If a quiet time has shown a member replacing a connection, and none has shown it short of that
  connection for 100 ms, then being short of it all through the second half of a recovery is a
  lasting loss.
- A terminal that a member holds open counts as one socket, under however many descriptors, and
  each end of a pseudo-terminal as one.
- A member whose descriptors the kernel hides shows "hidden", and has no connection reactions.

### Checks, alarms and the log
- A check's NAME has only ASCII letters. A carriage return in an alarm's TEXT is a line break.
- A trial whose round is interrupted is dropped whole, with whatever its recovery showed.
- The sockets that a member has after a round count as its steady ones. A process that the system
  started in a round is never a member or a reaction, unless it stands in for a member that exited.
- A member that exits in a quiet time's round counts as a failed check does there.
- A check that can't be started, or whose stet-exec is killed, stops the survey and is no finding.
- An alarm that's written in pieces sounds when its last piece is written. Pieces in two launches,
  or in output and error, don't join.
- With `--log`, the output of the system and the checks is a pipe, so text for /dev/stdout or
  /dev/stderr is added like any other. Without an alarm, the log keeps the order of writing.
- The log is written by `cat`. If that fails, the survey goes on, and exits with 1.

### Expected reactions
- `--expect` goes by the text as the table prints it, where a control character is U+FFFD.
- The "Expected" lines come first under the table, by member and then in the order of the options.
  "Never seen" goes by the trials that were made, even if the survey is unfinished.
- A survey that stops before it turns to its first member has no table, and so no "Expected" lines.
  If the trial with no pause showed an expected reaction, it's the refusal that names it.
