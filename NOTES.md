# Notes

## Open questions about the spec

- **Should a returned test hold latecomers back from a group that's still being set?** It doesn't if
  it accepts the setting, since it isn't incompatible. So later arrivals can join and try their set
  commands while it waits, and run before it if an incompatible test then keeps it from joining.
- **Is a process group known well enough by its number, its session and its leader's start?** Linux
  shows no more of it, so two rare cases remain after SIGKILL to both `chamber` and its helper. If the
  group's number goes to another job of the same session before any test has looked, and that job's
  first process ends before its others, they keep the place until they end. And if the kill comes in
  the instant between a command's start and the noting of its group, the place is kept for 15 s,
  however long its processes live.

## Rules that must always hold

1. While my test runs, the chamber's setting is within both of my ranges.
2. My test doesn't start until my own settling time has passed since the set command succeeded.
3. The conditions change only between groups, and only one set command runs at a time.
4. If mine is the longest-waiting incompatible test, no latecomer's declared duration delays it.
5. My test shares the chamber whenever those rules allow, and its turn comes in order of arrival.
6. A test that crashes or is killed gives up its place, but not before its processes are gone.
7. My test's record gives its true conditions, companions and wait.
8. If my set command would reach the middle of my own ranges, no other test's ranges can make my
   test fail.
9. My set command runs twice at most, and a failed try never costs me my place in the order of arrival.
10. Killing `chamber` and its helper never frees the chamber while a process in the command's group
    lives, and an unrelated process never keeps a place (but see the question above).

## Other rules that a user would notice

- Temperature and humidity each stay where the last group had them if the new group accepts that.
  Otherwise, or if the last group's set command never succeeded, they go to the middle of the
  group's common range. A returned test's group always goes to that test's own middle.
- A test is incompatible with a group if it doesn't accept the group's *setting*, even if its ranges
  overlap every member's.
- A test that's queued behind an incompatible or a returned one is a latecomer, even to a group
  that's only forming.
- A latecomer that was let in stays in, even if the member that it joined beside ends early. One that
  was refused gets no favor at the front of the queue.
- Every group runs the set command and settles afresh, even at the last group's setting.
- A test that overruns its declared duration isn't stopped. It keeps its conditions, and the others wait.
- A group doesn't form until its first test has waited 2 s, so that tests launched together share it.
- A waiting test looks every 0.2 s, or with over 20 tests every 10 ms for each, so it may start that late.
- A latecomer is credited with the time that the chamber has already settled.
- A test that left a group after its set command failed still counts as the other members' companion.
- The set command has no time limit, and its output goes to standard error.
- What a command leaves running gets 2 s to end, then SIGTERM, and SIGKILL 10 s later. A set command
  whose processes had to be stopped counts as failed. A test whose leftovers were stopped keeps its
  exit code, and its record has a `problem`.
- After Ctrl-C or SIGTERM a command has as long as it needs to stop, and `chamber` then ends by that
  signal. But if the command ends first, as a plain shell script does, the programs that it started
  are killed about 70 s after the signal. After a second Ctrl-C or SIGKILL the command has 10 s, and
  the record isn't finished.
- A command that the kernel suspends for using the terminal gets SIGTERM, and SIGKILL if it tries
  again. That isn't seen of a process in a group of its own, as under `timeout`.
- A test that's suspended, as by Ctrl-Z, or whose standard error is full and unread, keeps its
  place and its turn, and so can hold the others up.
- A `#!` line is also refused if its program isn't executable, or if `/usr/bin/env NAME` wouldn't find
  NAME. What follows an option of env's, a line of over 255 bytes, and a file with a NUL in its first
  line, which counts as compiled, aren't judged.
- A command has its ticket's lock as descriptor 100, or for a test, just below the caller's lowest if
  that's 100 or less. The test has none if that would be under 10. It may close the lock, but mustn't
  unlock it.
- The set command gets none of the caller's descriptors but standard error.
- If the schedule is damaged, or it and the lock files disagree, arriving and waiting tests fail and
  running ones go on. Removing schedule.json when no test is running starts afresh.
- A test that outlives its place in the schedule, or finds a copy there from before its start, ends
  with 125, since its conditions may have been changed. Its own exit code is still in its record.
- A folder whose live tests are on another machine is refused. That's a safety net for a mistake,
  and can't be relied on, since a network disk may not share locks.
