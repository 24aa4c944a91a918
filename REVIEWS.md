# Reviews

## 2027-01-07, at 15a4280

Below, `run` is `chamber run --dir lab --set true --temperature 20..25 --humidity 40..60 --settle 0s
--duration 5s`, in a fresh folder, and `cold` is such a test with `--temperature -20`.

### What was tried

All of it went through the built program.

- `--reuse` in a row, with probes, behind an incompatible test, after a break, and after a restart (faked
  by editing the schedule's boot id).
- Odd and huge times, ranges, names, arguments and probe lines. Links and pipes as the folder or the record,
  a schedule cut short, a folder with other files in it, closed and full streams, and a test inside a test.
- `nohup`, `timeout`, kills, suspension, hung and dead probes, a hung set command, and the previous build
  in the same folder.
- 150 tests with probes at once, twice in a row, and 574 random tests in 40 folders, with kills, bad
  readings and a failing set command. None ran outside its ranges or before its settling time, none exited
  with 0 after a bad reading, and no probe or set command overlapped another.

Several users in one folder, a real restart and a full disk weren't tried.

### Bugs, worst first

**1. A test with `--probe` silently deletes the user's files in FOLDER/probes, even the probe itself.**

    mkdir -p lab/probes
    printf '#!/bin/sh\necho 22.47 50.2\n' > lab/probes/pt100; chmod +x lab/probes/pt100
    echo 0.03 > lab/probes/offsets.csv
    run --probe lab/probes/pt100 --patience 3s true

- Right: both files are still there, and the test either runs or is refused on arrival. `chamber` didn't
  make them, and README.md accepts an existing folder without saying that it must hold nothing else. A
  chamber's shared folder is a natural home for its probes.
- Seen: both files are deleted. The test sets the chamber, logs `can't run lab/probes/pt100: no such file or
  folder`, and ends with 125 when its patience runs out, which is 2 h by default. With the probe kept
  elsewhere, offsets.csv is deleted all the same, and the test exits with 0.
- Likewise, any test deletes a file of the user's called lab/tickets/2041. And with a subfolder lab/probes/old,
  a test with a probe ends with 125 (`it's a folder`), but only after it has set the chamber.

**2. Suspending a test that's only waiting can, rarely, spoil another's run and hang `status`.**

Start `run --probe ./probe --every 1s sleep 70`, with a probe that prints `22.47 50.2`, and then `cold`. Send
`cold`'s `chamber` SIGSTOP and SIGCONT at random moments, until it's caught with the lock on `lab` (`flock -n
lab true` fails). Leave it suspended for 7 s. That took 719 tries, so Ctrl-Z would seldom do it.

- Right: the running test keeps its readings, and `status` answers. NOTES.md says that a suspended test keeps
  its place, its turn and any sensor that it has. This one has no probe, and isn't in the chamber.
- Seen: `status` gave no answer in 6 s. The running test took no reading until `cold` was resumed. Its
  record has an excursion from 14.2 s to 21.4 s and the `problem` of a break, though the chamber and its
  probe were sound throughout.

**3. Two records disagree on whether their tests were companions.**

    printf '#!/bin/sh\nsleep 3; echo 22.47 50.2\n' > probe; chmod +x probe
    run --name a --record a.json --probe ./probe touch ran &
    until [ -e ran ]; do sleep 0.1; done; sleep 1
    run --name b --record b.json sleep 1; wait

- Right: each lists the other, or neither does. Companions are "the tests that were in the group at the same
  time" (README.md, and rule 7 of NOTES.md).
- Seen: both are in group 1 and exit with 0. b.json lists `a`, and a.json has `"companions": []`, though `b`
  ran wholly within the time that `a`'s `measured` covers. `b` arrived between the end of `a`'s command and
  its last reading. It also happened once in the 574 random tests, with a quick probe.

### For the owner to decide

Each of these was seen. They follow from the tickets or from known limits, but could hurt a user.

A result may look better than it is:
- **A group carries on from a chamber that's known to be wrong.** A step ended with 125 on a reading of
  31 °C. The next, with `--reuse` and no probe, ran with no set command, recorded 22.5 °C as settled, and
  exited with 0. One with a probe ran out of patience, without trying the set command. Should a bad last
  reading prevent carrying on?
- **A test gets credit for a longer empty time than it allowed.** The chamber stood empty for 12 s, and a
  test with `--reuse 1h` carried on. A latecomer with `--reuse 3s` was credited with those 12 s, and so was
  the next group, whose only test had `--reuse 3s`. So was a test with no `--reuse` that was queued behind
  `cold` as a group formed (the first open question in NOTES.md).
- **A probe that dies goes unnoticed for three intervals.** With the default `--every`, a 20 s test whose probe
  failed from its start exited with 0, with one reading and no `problem`. That holds for up to 3 minutes.
- **The conditions can change under a live test** if the folder is removed, or if `chamber` and its helper are
  both killed while the test's work runs under `timeout`.

One test can cost the others:
- **One test with the new build fails all those that have the previous one,** even with no `--reuse`. A
  waiting one ended with 125 unrun, and a running one with 125 at its end. README.md doesn't say to upgrade
  only while the folder is idle.
- **A test inside a test can block the chamber for good.** Once `cold` is waiting, an inner `chamber run` that
  would end after the outer one is due is queued behind `cold`, which waits for the outer one. All three wait
  until one is stopped. README.md doesn't warn of it.
- **A companion's hung probe breaks my run.** It keeps the sensor for 10 s at a time, so a test with a sound
  probe and `--every 2s` ended with 125.
- **A set command that never returns, or a suspended test whose turn has come, holds everyone up** without
  limit. A set command that waits for the chamber to get there, as README.md asks, never returns at an
  impossible setting, so a colleague's `--humidity 99..100` still holds up my `0..100`.
- **A test behind `cold` can delay it by a whole settling time,** by moving the setting so that the group ahead
  can't carry on. `cold` waited 10.9 s in place of 6.8 s (the second open question in NOTES.md).
- **After SIGTERM, a program under a plain shell script is killed about 70 s later,** even while it's still
  ramping down.
