// Rules 5 and 9 of NOTES.md, on who may go before whom and who may skip the set command, in the
// terms that the schedule's claims use. None of this runs. Keep it apart from the code that it
// judges, so that one slip can't change both.
import ./boot { Uptime }
import ./climate { Conditions }
import ./declaration { Test, Ticket }
import ./group { Group, Member }
import ./readings { suits }

pub spec fn in_arrival_order(tests: [Test]) -> Bool {
  every later in 0..tests.size {
    every earlier in 0..later { tests[earlier].ticket < tests[later].ticket }
  }
}

// The Schedule's claim only compares neighbors, since it's tested each time that one is read.
pub proof fn neighbors_give_order(tests: [Test]) {
  require every at in 1..tests.size { tests[at - 1].ticket < tests[at].ticket }
  claim in_arrival_order(tests)
}

// When a test that joined the group now would end by its declaration, counted from when the chamber
// is set. It can start neither before now nor before it has settled. With a probe, it settles from
// the start of its series, or from now if it has none.
pub spec fn declared_end(group: Group, test: Test, now: Uptime) -> Duration {
  :set(at) = group.phase else return test.settle + test.duration
  settled = if test.probing is some(probing) {
    series_start = group.history.series_start(test.ranges(), probing.interval * 3, now)
    (series_start else now) - at + test.settle
  } else {
    test.settle
  }

  earliest_start = if now - at > settled { now - at } else { settled }
  earliest_start + test.duration
}

// The rule for latecomers.
pub spec fn may_join(
  group: Group,
  queue: [Test],
  returned: [Ticket],
  test: Test,
  now: Uptime,
) -> Bool {
  test.tolerance.allows(group.setting)
    and (if returned.has(test.ticket) { group.phase is :set(_) })
    and (queue.all(other => other.tolerance.allows(group.setting))
      or group.members.any(member => declared_end(group, test, now) <= member.due))
}

// `group` and `left` are what's right for `was` and `queue` once the latecomers have been let in.
pub spec fn took_latecomers(
  was: Group,
  queue: [Test],
  returned: [Ticket],
  group: Group,
  left: [Test],
  now: Uptime,
) -> Bool {
  joiners = queue.filter(test => may_join(was, queue, returned, test, now))
  left == queue.filter(test => not may_join(was, queue, returned, test, now))
    and group.members
      == was.members
        + joiners.map(test => Member { test, admitted: now, due: declared_end(was, test, now) })
}

pub proof fn latecomers_are_split(
  was: Group,
  queue: [Test],
  returned: [Ticket],
  group: Group,
  left: [Test],
  now: Uptime,
) {
  require took_latecomers(was, queue, returned, group, left, now)
  claim is_split(tests_of(was.members) + queue, tests_of(group.members), left)

  prove tests_of(group.members)
    == tests_of(was.members) + queue.filter(test => may_join(was, queue, returned, test, now))
}

pub proof fn nobody_else_may_join(
  was: Group,
  queue: [Test],
  returned: [Ticket],
  group: Group,
  left: [Test],
  now: Uptime,
) {
  require took_latecomers(was, queue, returned, group, left, now)
  require group.setting == was.setting and group.phase == was.phase and group.history == was.history
  claim every test in left { not may_join(group, left, returned, test, now) }
}

pub spec fn tests_of(members: [Member]) -> [Test] { members.map(member => member.test) }

pub spec fn time_needed(test: Test) -> Duration { test.settle + test.duration }

pub spec fn all_accept(tests: [Test], setting: Conditions) -> Bool {
  every test in tests { test.tolerance.allows(setting) }
}

// Each test of the queue either goes in or is left waiting.
pub spec fn is_split(queue: [Test], picked: [Test], left: [Test]) -> Bool {
  picked.size + left.size == queue.size
    and every test in queue { picked.has(test) or left.has(test) }
    and every test in picked { queue.has(test) }
    and every test in left { queue.has(test) }
}

// Nobody waits longer for a new group than they would for just those who arrived before them.
pub spec fn delays_nobody(picked: [Test], left: [Test]) -> Bool {
  every test in left {
    every member in picked {
      any earlier in picked {
        earlier.ticket < test.ticket and time_needed(member) <= time_needed(earlier)
      }
    }
  }
}

// If some setting suits both a test and the members who arrived before it, then it's only left out
// because it has returned, or would outlast the whole group and so delay an earlier test.
pub spec fn leaves_nobody_needlessly(picked: [Test], left: [Test], returned: [Ticket]) -> Bool {
  every at, test in left {
    returned.has(test.ticket)
      or (at > 0 and every member in picked { time_needed(member) < time_needed(test) })
      or every setting: Conditions {
        if test.tolerance.allows(setting) {
          any member in picked {
            member.ticket < test.ticket and not member.tolerance.allows(setting)
          }
        }
      }
  }
}

// A returned test is only in a new group as its leader, and then alone and at its own middle.
pub spec fn is_new_group(queue: [Test], returned: [Ticket], group: Group, left: [Test]) -> Bool {
  picked = tests_of(group.members)
  is_split(queue, picked, left)
    and delays_nobody(picked, left)
    and if queue.first() is some(leader) and returned.has(leader.ticket) {
      picked == [leader] and group.setting == leader.tolerance.middle()
    } else {
      leaves_nobody_needlessly(picked, left, returned)
        and every test in picked { not returned.has(test.ticket) }
    }
    and every member in group.members { member.due == time_needed(member.test) }
}

// Whether the test at that place in the queue isn't a latecomer to a new group with that setting.
pub spec fn is_founder(queue: [Test], returned: [Ticket], setting: Conditions, at: Int) -> Bool {
  at == 0 or every i, test in queue {
    if i <= at {
      test.tolerance.allows(setting) and not returned.has(test.ticket)
    }
  }
}

// The rule for carrying on, if a group with that setting forms now.
pub spec fn carries_on(
  previous: Group?,
  occupied_at: Uptime?,
  queue: [Test],
  returned: [Ticket],
  setting: Conditions,
  now: Uptime,
) -> Bool {
  previous is some(last)
    and last.phase is :set(_)
    and last.setting == setting
    and occupied_at is some(since)
    and since <= now
    and every at, test in queue {
      if is_founder(queue, returned, setting, at) {
        test.reuse is some(limit)
          and now - since <= limit
          and (if last.history.latest is some(latest) { suits(latest.air, test.ranges()) })
      }
    }
}

// With the credit, nobody waits longer for the group than for just those who arrived before them.
pub spec fn delays_nobody_with_credit(members: [Member], left: [Test]) -> Bool {
  every test in left {
    every member in members {
      any earlier in members {
        earlier.test.ticket < test.ticket and member.due <= earlier.due
      }
    }
  }
}

// A group that has carried on has the last one's settling and readings. It has all of its founders,
// and leaves out only those whom the rule for latecomers does.
pub spec fn is_carried_group(
  last: Group,
  queue: [Test],
  returned: [Ticket],
  group: Group,
  left: [Test],
  now: Uptime,
) -> Bool {
  group.phase == last.phase
    and group.history == last.history
    and is_split(queue, tests_of(group.members), left)
    and delays_nobody_with_credit(group.members, left)
    and every member in group.members { member.due == declared_end(last, member.test, now) }
    and every at, test in queue {
      if is_founder(queue, returned, group.setting, at) { tests_of(group.members).has(test) }
    }
    and every test in left { not may_join(group, left, returned, test, now) }
}

// `group` and `left` are what's right for an empty chamber and `queue`.
pub spec fn is_next_group(
  previous: Group?,
  occupied_at: Uptime?,
  queue: [Test],
  returned: [Ticket],
  group: Group,
  left: [Test],
  now: Uptime,
) -> Bool {
  if carries_on(previous, occupied_at, queue, returned, group.setting, now) {
    previous is some(last) and is_carried_group(last, queue, returned, group, left, now)
  } else {
    group.phase == :unset
      and group.history.latest is none
      and is_new_group(queue, returned, group, left)
  }
}
