# Notes

## Open questions about the spec
- **Which trials end a range when they disagree?** The cautious ones: the harmful end is the
  shortest pause that ever caused the reaction. Longer pauses that didn't are the contradictions.
- **When is a reaction lasting?** When it can still be seen in the second half of the recovery time.
- **Is a reconnection lasting?** Not if the member ends up with as many connections as it had. So
  state that /proc can't show, such as a count of retries, may carry over to the next trial.

## Rules that must always hold
1. A pause is timed from the moment that every thread of the member is seen to be stopped.
2. A threshold is a range from a pause that was tolerated to a longer one that did harm. Both were
   really tried, and every trial that contradicts the range is shown.
3. After a lasting reaction, the system is relaunched before the next trial.
4. Only a process that the tool launched is ever paused, and only one at a time.
5. However the tool ends, nothing of the system is left frozen or running.
6. What the system was seen to do when left alone is never blamed on a pause.
