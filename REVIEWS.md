# Reviews

## 2027-01-07, at 15a4280

Below, `run` is `chamber run --dir lab --set true --temperature 20..25 --humidity 40..60 --settle 0s
--duration 5s`, in a fresh folder, and `cold` is such a test with `--temperature -20`.

### What was tried

All of it went through the built program.

- `--reuse` in a row, with probes, behind an incompatible test, after a break, and after a restart (faked
  by editing the schedule's boot id).
- Odd and huge times, ranges, names, arguments and probe lines. Links and pipes as the folder or the record,
  a schedule cut short, a folder with other files in it, closed and full streams, and a test inside a test.
- `nohup`, `timeout`, kills, suspension, hung and dead probes, a hung set command, and the previous build
  in the same folder.
- 150 tests with probes at once, twice in a row, and 574 random tests in 40 folders, with kills, bad
  readings and a failing set command. None ran outside its ranges or before its settling time, none exited
  with 0 after a bad reading, and no probe or set command overlapped another.

Several users in one folder, a real restart and a full disk weren't tried.

### Bugs, worst first

**1. A test with `--probe` silently deletes the user's files in FOLDER/probes, even the probe itself.**

    mkdir -p lab/probes
    printf '#!/bin/sh\necho 22.47 50.2\n' > lab/probes/pt100; chmod +x lab/probes/pt100
    echo 0.03 > lab/probes/offsets.csv
    run --probe lab/probes/pt100 --patience 3s true

- Right: both files are still there, and the test either runs or is refused on arrival. `chamber` didn't
  make them, and README.md accepts an existing folder without saying that it must hold nothing else. A
  chamber's shared folder is a natural home for its probes.
- Seen: both files are deleted. The test sets the chamber, logs `can't run lab/probes/pt100: no such file or
  folder`, and ends with 125 when its patience runs out, which is 2 h by default. With the probe kept
  elsewhere, offsets.csv is deleted all the same, and the test exits with 0.
- Likewise, any test deletes a file of the user's called lab/tickets/2041. And with a subfolder lab/probes/old,
  a test with a probe ends with 125 (`it's a folder`), but only after it has set the chamber.

**2. Suspending a test that's only waiting can, rarely, spoil another's run and hang `status`.**

Start `run --probe ./probe --every 1s sleep 70`, with a probe that prints `22.47 50.2`, and then `cold`. Send
`cold`'s `chamber` SIGSTOP and SIGCONT at random moments, until it's caught with the lock on `lab` (`flock -n
lab true` fails). Leave it suspended for 7 s. That took 719 tries, so Ctrl-Z would seldom do it.

- Right: the running test keeps its readings, and `status` answers. NOTES.md says that a suspended test keeps
  its place, its turn and any sensor that it has. This one has no probe, and isn't in the chamber.
- Seen: `status` gave no answer in 6 s. The running test took no reading until `cold` was resumed. Its
  record has an excursion from 14.2 s to 21.4 s and the `problem` of a break, though the chamber and its
  probe were sound throughout.

**3. Two records disagree on whether their tests were companions.**

    printf '#!/bin/sh\nsleep 3; echo 22.47 50.2\n' > probe; chmod +x probe
    run --name a --record a.json --probe ./probe touch ran &
    until [ -e ran ]; do sleep 0.1; done; sleep 1
    run --name b --record b.json sleep 1; wait

- Right: each lists the other, or neither does. Companions are "the tests that were in the group at the same
  time" (README.md, and rule 7 of NOTES.md).
- Seen: both are in group 1 and exit with 0. b.json lists `a`, and a.json has `"companions": []`, though `b`
  ran wholly within the time that `a`'s `measured` covers. `b` arrived between the end of `a`'s command and
  its last reading. It also happened once in the 574 random tests, with a quick probe.

### For the owner to decide

Each of these was seen. They follow from the tickets or from known limits, but could hurt a user.

A result may look better than it is:
- **A group carries on from a chamber that's known to be wrong.** A step ended with 125 on a reading of
  31 °C. The next, with `--reuse` and no probe, ran with no set command, recorded 22.5 °C as settled, and
  exited with 0. One with a probe ran out of patience, without trying the set command. Should a bad last
  reading prevent carrying on?
- **A test gets credit for a longer empty time than it allowed.** The chamber stood empty for 12 s, and a
  test with `--reuse 1h` carried on. A latecomer with `--reuse 3s` was credited with those 12 s, and so was
  the next group, whose only test had `--reuse 3s`. So was a test with no `--reuse` that was queued behind
  `cold` as a group formed (the first open question in NOTES.md).
- **A probe that dies goes unnoticed for three intervals.** With the default `--every`, a 20 s test whose probe
  failed from its start exited with 0, with one reading and no `problem`. That holds for up to 3 minutes.
- **The conditions can change under a live test** if the folder is removed, or if `chamber` and its helper are
  both killed while the test's work runs under `timeout`.

One test can cost the others:
- **One test with the new build fails all those that have the previous one,** even with no `--reuse`. A
  waiting one ended with 125 unrun, and a running one with 125 at its end. README.md doesn't say to upgrade
  only while the folder is idle.
- **A test inside a test can block the chamber for good.** Once `cold` is waiting, an inner `chamber run` that
  would end after the outer one is due is queued behind `cold`, which waits for the outer one. All three wait
  until one is stopped. README.md doesn't warn of it.
- **A companion's hung probe breaks my run.** It keeps the sensor for 10 s at a time, so a test with a sound
  probe and `--every 2s` ended with 125.
- **A set command that never returns, or a suspended test whose turn has come, holds everyone up** without
  limit. A set command that waits for the chamber to get there, as README.md asks, never returns at an
  impossible setting, so a colleague's `--humidity 99..100` still holds up my `0..100`.
- **A test behind `cold` can delay it by a whole settling time,** by moving the setting so that the group ahead
  can't carry on. `cold` waited 10.9 s in place of 6.8 s (the second open question in NOTES.md).
- **After SIGTERM, a program under a plain shell script is killed about 70 s later,** even while it's still
  ramping down.

## 2027-01-07, a second review, at f1f6b02

The code is as it was for the review above, so its findings stand and aren't repeated. `run` and `cold`
mean the same, and `./probe` prints `22.47 50.2` unless it says otherwise.

### What was tried

All of it went through the built program, on 4 cores.

- An interactive shell on a terminal: Ctrl-Z with `fg` or `kill %1`, Ctrl-C through `tee`, closing the
  terminal, `disown`, `stty tostop`, and prompts.
- Queues of 100 to 1,000 tests behind a running one with a probe, arriving at once or one by one.
- A long group: 9 minutes of readings every second, with failed tries, leaked no descriptors and took
  3.4 MB. A group with 10,000 past companions (faked by editing the schedule) kept its intervals.
- What the command inherits: variables, limits, signals, stream flags and a relative PATH. All were as
  from a shell, but that variables named `STET_…` are dropped. Also 40,000 arguments, Latin-1 names, an
  empty environment, and replacing `chamber` while a test waits.
- What a test or a probe leaves running, in its group or outside it, and killing the helper alone.
- A full disk (faked by failing one save), and the files' modes in a folder with mode 2775.

Several real users, a real restart and `sudo` in a test weren't tried.

### Bugs, worst first

**1. Queuing a large batch spoils a running test's readings.**

    run --record a.json --probe ./probe --every 1s sleep 30 &
    sleep 3
    for i in $(seq 300); do run --temperature -20 true & done; wait

- Right: the running test keeps its readings and exits with 0. The chamber and the probe are sound, the
  others are only waiting, and no limit on the queue is stated. A member "runs its probe when the latest
  reading and its own latest try are both `--every` old" (README.md).
- Seen: it took no reading for over 8 s, and ended with 125 and the `problem` of a break, in both of two
  runs. 200 tests gave gaps of 3.5 s and 4.9 s, and 100 gave no break.
- It grows with the queue, and needs no burst. 600 tests that arrived 0.2 s apart gave a gap of 39 s, and
  `status` took 15 s. 1,000 at once gave a gap of 68 s, which broke a test with `--every 20s`. No gap was
  long enough to break one with the default of `1m`. The queued tests all ran in the end.

**2. After Ctrl-Z, the record is wrong about how long the test ran, and may blame it for a later break.**

At a terminal, start `run --record r.json sleep 2`. Press Ctrl-Z a second after it starts, and type `fg` 8 s
later.

- Right: `ran_seconds` is about 2, and `overran` is false. Ctrl-Z suspends only `chamber`, so the command
  went on and ended in time. If its end can't be told, the record should say so.
- Seen: `"ran_seconds": 9.03693` and `"overran": true`, with no `problem`, and exit code 0.
- Likewise with `--probe ./probe --every 1s`, beside a companion that kept the readings going. The probe
  printed `31 50` for 2 s, beginning over 2 s after the command had ended. Every reading during the run, and
  the one after it, was good. But the test ended with 125, an excursion from 4.1 s to 7.1 s and a `high` of 31.

**3. A test that prompts on standard input isn't stopped. It gets an empty answer, and passes.**

At a terminal:

    run bash -c 'read -p "Reference value: " v; echo "got [$v]"'

- Right: 125. README.md says that a test can't read from the terminal, and "One that tries, as by asking for
  a password, is stopped, and that gives 125 too."
- Seen: there's no prompt and no warning. It prints `got []` and exits with 0, and its record has no
  `problem`. So does `read -s -p Password:`. A step such as "connect the load and press Enter" would be
  skipped. Only a test that opens /dev/tty is stopped. test/terminal.py expects this of `cat`, so it may be
  README.md that's wrong, but neither it nor NOTES.md says that the test's input is empty.

**4. What a probe leaves running can spoil its reading.**

    printf '#!/bin/sh\n(trap "" TERM; sleep 30) >/dev/null &\necho 22.47 50.2\n' > probe; chmod +x probe
    run --probe ./probe --patience 14s true

- Right: the test runs. The probe prints its line and exits with 0 at once, and NOTES.md says that what it
  leaves running "is stopped as any command's is, within those 10 s, and doesn't spoil the reading".
- Seen: `there's no reading: the probe had to be stopped after 10s`, and then 125, `with no reading`.
- With a plain `sleep 30 >/dev/null &`, as a watchdog might leave, there are readings. But with `--every 1s
  --settle 2s` they never made a series, and the test ran out of patience, though all were good.

### For the owner to decide

Each of these was seen.

- **Ctrl-Z doesn't pause the test.** The shell says `Stopped`, but the command goes on, with any load that it
  drives. Neither README.md nor NOTES.md says so.
- **One failed save of the schedule ends a waiting or settling test.** It ends with 125 (`the disk is full`)
  and loses its place and its settling, even if the next save would have worked. That happened to each of
  three waiting tests, so a disk that's full for a moment can empty the queue.
- **Repeating a command destroys its earlier `--record` on arrival.** A finished test's record was replaced
  by a `not_run` one, when the repeat was interrupted in the queue. Should an existing file be refused, or
  kept until the start?
