# Notes

## Open questions about the spec
- Does rule 18 cover a swapped connection that's lost late in a recovery? Its own rule, below, asks
  for a loss all through the second half, and the tool may only watch longer for a new connection or
  program. So for now such a loss is blamed on the next trial, and README.md gives that as a limit.

## Rules that must always hold
1. A pause is timed from the moment that every thread of the member is seen to be stopped.
2. A threshold is a range from a pause that was tolerated to a longer one that did harm. Both were
   really tried, and every trial that contradicts the range is shown.
3. After a lasting reaction, the system is relaunched before the next trial.
4. Only a process that the tool launched is ever paused, and only one at a time.
5. However the tool ends, nothing of the system is left frozen or running.
6. What the system has been seen to do in a quiet time is never blamed on a later pause, however
   often it's relaunched. A quiet time that's thrown away teaches nothing.
7. One member's routine never excuses another's reaction.
8. A relaunch is checked by its own quiet time and the first launch's. What other launches taught
   never lets it off.
9. The tool never opens, reads, writes or configures a member's serial port.
10. Nobody is paused until every check has passed in that launch, since the last pause. No check
    runs during a pause, a recovery or a quiet time.
11. However the tool ends, nothing that a check started is left running.
12. What a check makes the system do in a round is neither blamed on a pause nor learned as routine.
13. An alarm that sounds in a trial or its round is that trial's lasting reaction. One in a quiet
    time that's used, or in its round, stops the survey. No other sounds.
14. Watching the output doesn't hold a member up, stretch a pause or use ever more memory.
15. An expected reaction that a trial showed is always mentioned in the report. It has no threshold,
    so it gets no row or list of contradictions, and no pause is spent on its range.
16. Without `--expect`, every reaction has its threshold.
17. A trial never sets running a member that it found stopped.
18. Damage that shows by the end of a recovery belongs to that trial, and the system is relaunched
    before the next.
19. A pause that's shown as TOLERATED held its member still for its whole length.

## Other rules that a user would notice
- A member is a process that's there for the whole quiet time. It's named for its program, or for an
  interpreter's script. Copies are `motor/1` and `motor/2`, and `--pause motor` means all of them.
- A pause is SIGSTOP and SIGCONT, so a member's parent can notice it at once.
- If the trial with no pause shows a reaction, the survey is refused. That trial is the tolerated
  end of a range whose shortest pause already did harm.
- When trials disagree, the harmful end of the range is the shortest pause that ever caused the
  reaction. Longer pauses that didn't are the contradictions.
- A reaction is lasting if it can still be seen in the second half of the recovery time.
- A retry that's opened or accepted in that second half is lasting, however many connections the
  member keeps. An earlier one isn't, if the member has as many as it had all through that half. One
  clean reconnection in it shows as a lost connection too.
- A new connection or program that isn't routine, is there when the recovery ends and lives 200 ms
  in all is lasting. The tool watches up to 200 ms longer, but only while that could change what the
  trial shows, and only for how long such a one lives and what it turns out to be.
- "Exits" includes being killed. If a paused member is killed, its pause still runs its full length.
- A member "is resumed by another process" if it ran at all during its pause, even if it was then
  stopped again or exited. Dying isn't running.
- A member that calls exec "restarts as" its new program. That's always lasting, unless a quiet time
  has shown it restarting, which makes every restart of its own routine.
- A member "is stopped" if a sample finds it so, apart from the tool's own pause. That's routine for
  a member that any quiet time has shown stopped, and the quiet table then says that it "stops".
- A spin is 30% of a core more, over 200 ms, than the member's busiest 200 ms in any quiet time.
- So is 30% more, averaged over the whole recovery, than its busiest stretch of half that length in
  any quiet time, or than a whole quiet time if that's shorter. It's lasting if the second half
  alone is that busy too.
- A relaunch that passes the check while it's still starting teaches, as any other does.
- A replacement is a new copy of a member that's paused or has exited. Any other new program is
  named if it lives for 200 ms. A shorter process counts only under a member that runs no helpers
  when quiet, or if it has the whole command of a paused or exited member that runs none.
- What's started along with a replacement counts as part of it, unless that's a program which stays
  to the end of the recovery, and isn't above or below a replacement that stays too.
- A child counts when it ends, however late it's waited for. So one from a round is no reaction.
- Helpers go by their program alone. But a new process that lives for 200 ms with the whole command
  of a paused or exited member is its replacement, even if that member started it, unless a quiet
  time has shown its starter running that whole command as a helper.
- A helper is routine under every name that it ran as. If it outlives its starter, it's routine for
  whoever adopts it too. It doesn't excuse a new program that it runs, but an ignored program does.
- A trial counts neither for nor against a reaction that it may have hidden: the member exited,
  restarted or lost the connection for good, or someone else ended the pause. Only the last of those
  hides a failed check or an alarm.
- A member that isn't confirmed stopped within 5 s is marked unfinished, and the survey goes on.
- One that's already stopped when its pause is due, in even one thread, gets 5 s to run again. If it
  doesn't, it's sent no signal and is marked unfinished. The system is relaunched after either.
- A relaunch has three quiet times to show the same members, with as many steady sockets, and then
  to pass its checks. Otherwise the survey stops. One that doesn't is thrown away. The count of
  sockets isn't checked for a member that has passing ones in that quiet time or in the first
  launch's.
- Copies keep their names, and so their routines, by their arguments, or else by their order.
- If a steady or swapped socket has a new address after a relaunch, such as a port that the kernel
  picked, what was routine at the old address is routine at the new one too. Where several of a
  member's have changed, they're paired in the order of their descriptors, with steady ones first.
- A terminal that a member holds open counts as one socket, under however many descriptors, and
  each end of a pseudo-terminal as one. A passing pseudo-terminal is routine under any number.
- UDP ports in the range that the kernel picks from aren't told apart.
- A passing TCP listener on a port in that range is routine on any such port of the same host. It
  doesn't make up for a steady listener that's lost.
- Once a quiet time has shown a member closing a socket, it only has to keep as many like it as
  stayed open then. Any more are passing sockets, even if they last through a later quiet time.
- If a quiet time has shown a member replacing a connection, and none has shown it short of that
  connection for 100 ms, then being short of it all through the second half is a lasting loss.
- The quiet table's sockets and commands are those of the first launch.
- The system is shut down by SIGTERM, and SIGKILL 3 s later. If the tool is killed, so is the
  system.
- Ctrl-Z is ignored.
- A member whose descriptors the kernel hides shows "hidden", and has no connection reactions.
- A check's NAME has only ASCII letters. A carriage return in an alarm's TEXT is a line break.
- A trial whose round is interrupted is dropped whole, with whatever its recovery showed.
- The sockets that a member has after a round count as its steady ones. A process that the system
  started in a round is never a member or a reaction, unless it stands in for a member that exited.
- An exit or a lost connection in a trial's round gets a note and a relaunch, but no row.
- A member that exits in a quiet time's round counts as a failed check does there.
- A check that can't be started, or whose stet-exec is killed, stops the survey and is no finding.
- An alarm that's written in pieces sounds when its last piece is written. Pieces in two launches,
  or in output and error, don't join. It's missed if another writer comes between its pieces on the
  same stream.
- With `--log`, the output of the system and the checks is a pipe, so text for /dev/stdout or
  /dev/stderr is added like any other. Without an alarm, the log keeps the order of writing.
- The log is written by `cat`. If that fails, the survey goes on, and exits with 1.
- `--expect` goes by the text as the table prints it, where a control character is U+FFFD.
- An expected reaction still hides others, and is still followed by a relaunch if it's lasting.
- The "Expected" lines come first under the table, by member and then in the order of the options.
  "Never seen" goes by the trials that were made, even if the survey is unfinished.
- A survey that stops before it turns to its first member has no table, and so no "Expected" lines.
  If the trial with no pause showed an expected reaction, it's the refusal that names it.
