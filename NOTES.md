# Notes

## Open questions about the spec

- **Who is a latecomer?** Certainly a test that asks to join a group that has already formed. We
  also count one that is in the queue when a group forms, but *behind* an incompatible test, so that
  it can't delay that test either. The other reading would make larger groups and longer waits.
- **What happens to a test that outruns its declared duration?** It isn't stopped, since that could
  spoil hours of measurements. It keeps its conditions, and the others wait.
- **May a group reuse the settling time of the one before it?** No. Somebody may have opened the
  door or used the panel in between, so every group runs the set command and settles afresh.

## Rules that must always hold

1. While my test runs, the chamber's setting is within both of my ranges.
2. My test doesn't start until my own settling time has passed since the set command succeeded.
3. The conditions change only between groups, and only one set command runs at a time.
4. If mine is the longest-waiting incompatible test, no latecomer's declared duration delays it.
5. My test shares the chamber whenever those rules allow, and its turn comes in order of arrival.
6. A test that crashes or is killed gives up its place, but not before its processes are gone.
7. My test's record gives its true conditions, companions and wait.
