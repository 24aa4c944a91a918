# Notes

## Open questions about the spec

None.

## Rules that must always hold

1. While my test runs, the chamber's setting is within both of my ranges, and at least my margin inside them.
2. My test doesn't start until my own settling time has passed since the set command succeeded.
3. With `--probe`, my test never starts until the readings have been within its ranges for its whole
   settling time, and never exits with 0 after a break during its run.
4. The conditions change only between groups. Only one set command or probe runs at a time, even after a kill.
5. My test's turn comes in order of arrival, and it shares the chamber whenever these rules allow. If it's
   the longest-waiting incompatible test, no latecomer's declared duration delays it.
6. A test that crashes or is killed gives up its place, but not before its processes are gone. If its helper
   is killed too, that means those in the command's process group. An unrelated process never keeps a
   place. The two rare exceptions are under "Commands and their processes".
7. My test's record gives its true conditions, companions and wait. If two tests ran in one group and both
   records were finished, each lists the other or neither does.
8. If my set command would reach the middle of my own ranges, no other test's ranges can make my test fail.
   It runs twice at most, and a failed try never costs me my place in the order of arrival.
9. Every group runs the set command and settles afresh, even at the last group's setting, unless each test
   that it forms with has `--reuse`, and has the latest reading, if there is one, within its ranges.
10. `chamber` never deletes or changes a file of mine, unless it's my `--record` or has a name that
    README.md keeps for `chamber`.

## Other rules that a user would notice

### Groups and the queue

- Temperature and humidity each stay where the last group had them if the new group accepts that.
  Otherwise, or if the last group's set command never succeeded, they go to the middle of the
  group's common range.
- A test is incompatible with a group if it doesn't accept the group's *setting*, with its margin, even
  if its ranges overlap every member's.
- A returned test that accepts a group's setting doesn't hold latecomers back while the group is being
  set. They can join and try their set commands, and run before it if an incompatible test then keeps
  it from joining.
- A latecomer to a group that's only forming still has its say in the setting, if it's queued behind an
  incompatible test. If it moves the setting, the group can't carry on.
- A latecomer that was let in stays in, even if the member that it joined beside ends early. One that
  was refused gets no favor at the front of the queue.
- A latecomer without `--probe` is credited with the time that the chamber has already settled. One
  with it is due to start its `--settle` after its series began, or after it joins if it has no series.
- A test that overruns its declared duration isn't stopped. It keeps its conditions, and the others wait.
- A waiting test looks every 0.2 s, or with over 20 tests every 10 ms for each, so it may start that late.
  A member with `--probe` goes on looking while it runs, and counts only the members that have one.

### Carrying on

- A group never carries on from one whose set command hadn't succeeded.
- The chamber is empty when its group has no members, whether running or settling. If the last one was
  killed or couldn't note its leaving, it counts as empty since the schedule last changed before that.
- `--reuse` limits only the time that the chamber has just stood empty, and not the earlier such times
  that a group is credited with.
- In a group that carries on, patience counts from when a test is due to start with the credit.

### Readings

- A reading's time, and a try's, is when the probe ended. So a probe that takes over twice `--every`
  can't keep a series going. A group's readings start afresh unless it carries on.
- A reading is *fresh* for a second, and only for members that had joined before its probe began.
- A member doesn't run its probe for its start or its end if a companion's reading already serves.
- A probe's line may have blanks around its numbers, and may end in LF, CR LF or nothing. The probe has
  no input, and none of the caller's descriptors but standard error. After 10 s, or when its test gives
  up or is interrupted, it gets SIGTERM, and SIGKILL a second later.
- What a probe leaves running delays its reading by up to 2 s, and then gets SIGTERM. If it ignores that
  and outlasts the probe's 10 s, there's no reading.
- Once a command's end has been seen, no reading counts for its test beyond the first that's begun after
  it. If `chamber` is held up in the moment before it has noted that end in the schedule, later ones count
  too, and after a break the `problem` says so. A gap counts until that last reading, even if Ctrl-Z
  caused it.
- A failed try after the command's end isn't repeated, and isn't a break by itself. So up to three
  intervals at the end of a clean run may be unmeasured.
- Patience is strict, so with `--patience 0s` a test never starts. It doesn't count the time in the
  queue or in the set command.
- An interrupted test goes on measuring while its command stops, and takes no reading afterward. Nor
  does a test whose sensor stays busy, with no reading, for three intervals after its command's end.

### The record

- A record's `problem` lists its problems, latest first, joined by "Also". But it has no word of a break if
  the test was stopped for using the terminal, or couldn't confirm its place at the end. The excursions
  that the test had learned of are still in `measured`.
- A command's end can't be told if over a second passed between `chamber` last seeing it run and seeing it
  ended, whatever held `chamber` up. It looks every 0.1 s.
- A margin of `0,0` isn't in the record, and `status` shows the full ranges.
- A test that left a group after its set command failed still counts as the other members' companion.
  If it joins that group again, it lists them too.
- A test's companions are fixed just before its record is finished. One that joins after that doesn't list
  it. If that can't be saved in the schedule, the test keeps its exit code, and its record has a `problem`.

### Commands and their processes

- The set command has no time limit, and its output goes to standard error. It gets none of the caller's
  other descriptors.
- What a command leaves running gets 2 s to end, then SIGTERM, and SIGKILL 10 s later. A set command
  whose processes had to be stopped counts as failed. A test whose leftovers were stopped keeps its
  exit code, and its record has a `problem`.
- After Ctrl-C or SIGTERM a command has as long as it needs to stop, and `chamber` then ends by that
  signal. But if the command ends first, as a plain shell script does, the programs that it started
  are killed about 70 s after the signal. After a second Ctrl-C or SIGKILL the command has 10 s, and
  the record isn't finished.
- A command that the kernel suspends for using the terminal gets SIGTERM, and SIGKILL if it tries
  again. That isn't seen of a process in a group of its own, as under `timeout`.
- A test that's suspended, as by Ctrl-Z, or whose standard error is full and unread, keeps its
  place and its turn, and so can hold the others up. If its probe was running, it keeps the sensor too.
- A process group is known by its number, its session and its leader's start, so two rare cases remain
  after SIGKILL to both `chamber` and its helper. If the group's number goes to another job of the same
  session before any test has looked, and that job's first process ends before its others, they keep
  the place until they end. And if the kill comes in the instant between a command's start and the
  noting of its group, the place is kept for 15 s, however long its processes live. SIGKILL to
  `chamber` alone in the instant when its probe starts keeps the sensor for those 15 s too.
- A `#!` line is also refused if its program isn't executable, or if `/usr/bin/env NAME` wouldn't find
  NAME. What follows an option of env's, a line of over 255 bytes, and a file with a NUL in its first
  line, which counts as compiled, aren't judged.
- A command has its lock as descriptor 100, or for a test, just below the caller's lowest if
  that's 100 or less. The test has none if that would be under 10. It may close the lock, but mustn't
  unlock it.

### The shared folder

- If the schedule is damaged, or it and the lock files disagree, arriving and waiting tests fail and
  running ones go on, with no readings. Removing schedule.json when no test is running starts afresh.
- A test that outlives its place in the schedule, or finds a copy there from before its start, ends
  with 125, since its conditions may have been changed. Its own exit code is still in its record.
- A folder whose live tests are on another machine is refused. That's a safety net for a mistake,
  and can't be relied on, since a network disk may not share locks.
