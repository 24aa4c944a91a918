// Who is in the chamber, who waits for it, and who is let in next. It uses no ports: every process
// applies these same rules to the shared state.
import json { Json }
import ./boot { Uptime }
import ./climate { Conditions, Tolerance }
import ./declaration { Test, Ticket }
import ./fairness {
  all_accept, carries_on, declared_end, delays_nobody, in_arrival_order, is_carried_group,
  is_founder, is_new_group, is_next_group, is_split, latecomers_are_split, leaves_nobody_needlessly,
  may_join, neighbors_give_order, nobody_else_may_join, tests_of, time_needed, took_latecomers,
}
import ./group { Group, Member, Stay, Step, is_same_but_for_measured, may_start }
import ./measured { Measured }
import ./readings { Reading, suits }

// A group's setting is fixed when it forms. So a test that finds the chamber empty gives others
// that were launched with it this long to arrive, which is nothing beside a change of conditions.
const gathering_time = 2s

pub type Schedule {
  pub readonly next_ticket: Ticket = 1,
  pub readonly waiting: List<Test> = [],  // in order of arrival
  // The latest group. It has no members once they've all left.
  pub readonly group: Group? = none,
  // The tests that have returned to the queue after a failed set command, and are still here.
  pub readonly returned: List<Ticket> = [],
  // The latest time that the chamber is known to have had a member. A test's going is only noticed
  // at the next turn, which may be days later, so the time of its removal says nothing.
  pub readonly occupied_at: Uptime? = none,
}
  // The queue is in order of arrival, and no ticket is given out twice.
  claim every at in 1..@waiting.size { @waiting[at - 1].ticket < @waiting[at].ticket }
  claim every test in @waiting { test.ticket < @next_ticket }
  claim if @group is some(group) {
    every member in group.members { member.test.ticket < @next_ticket }
  }
  // A returned test is never in a group that has yet to be set to anything but its own middle.
  claim if @group is some(group) and group.phase is not :set(_) {
    every member in group.members {
      if @returned.has(member.test.ticket) { group.setting == member.test.tolerance.middle() }
    }
  }
  claim every method { @next_ticket >= old @next_ticket }
  // While a group has members, no other group or setting takes its place.
  claim every method {
    if old @group is some(was) and not was.members.is_empty() {
      @group is some(group) and group.number == was.number and group.setting == was.setting
    }
  }

pub Schedule is Json

pub fn Schedule.new() -> Schedule { Schedule {} }

pub fn Schedule.members(self) -> [Member] {
  if @group is some(group) { group.members } else { [] }
}

// Every test in the group or the queue.
pub fn Schedule.tickets(self) -> List<Ticket> {
  @members().map(member => member.test.ticket) + @waiting.map(test => test.ticket)
}

pub fn Schedule.enqueue(edit self, take test: Test) {
  require test.ticket == @next_ticket

  // It goes behind everyone who is waiting, and nobody else is moved.
  claim @waiting == old @waiting + [old test]
  claim @group == old @group and @returned == old @returned

  @next_ticket += 1
  @waiting.push(test)
}

pub fn Schedule.remove(edit self, ticket: Ticket, now: Uptime) {
  // Everyone else keeps their place.
  claim @waiting == (old @waiting).filter(test => test.ticket != ticket)
  claim @members() == (old self).members().filter(member => member.test.ticket != ticket)
  claim @returned == (old @returned).filter(other => other != ticket)

  // If it was setting the chamber, that falls to another member.
  claim if (old @group)?.phase == :changing(ticket) {
    @group?.phase == :unset
  } else {
    @group?.phase == (old @group)?.phase
  }

  proof neighbors_give_order(@waiting)
  @waiting.retain(test => test.ticket != ticket)
  @returned.retain(other => other != ticket)
  if edit @group is some(group) { group.remove(ticket, now) }
}

// Call it when the members have just been found to be here.
pub fn Schedule.note_occupancy(edit self, now: Uptime) {
  claim @occupied_at == if @members().is_empty() { old @occupied_at } else { some(now) }
  claim @waiting == old @waiting and @group == old @group and @returned == old @returned

  if not @members().is_empty() { @occupied_at = now }
}

// There's no telling for how long the machine was down.
pub fn Schedule.note_restart(edit self) { @occupied_at = none }

// Takes the member that was setting the chamber out of its group, and puts it back in the queue.
pub fn Schedule.return_to_queue(edit self, test: Test, now: Uptime) {
  // It goes behind just those who arrived before it, and the set command falls to another member.
  claim if old @group is some(was)
      and was.phase == :changing(test.ticket)
      and was.member(test) is not none {
    @waiting
        == (old @waiting).filter(other => other.ticket < test.ticket)
          + [test]
          + (old @waiting).filter(other => other.ticket > test.ticket)
      and @members() == was.members.filter(member => member.test.ticket != test.ticket)
      and @returned == old @returned + [test.ticket]
      and @group?.phase == :unset
  } else {
    self == old self
  }

  edit group = @group else return
  if group.phase != :changing(test.ticket) or group.member(test) is none { return }
  group.remove(test.ticket, now)

  proof neighbors_give_order(@waiting)
  earlier = @waiting.filter(other => other.ticket < test.ticket)
  later = @waiting.filter(other => other.ticket > test.ticket)
  @waiting = earlier + [test] + later
  @returned.push(test.ticket)
}

// Lets in every test that may go in now.
pub fn Schedule.admit(edit self, now: Uptime) {
  // An empty chamber goes to the test that has waited longest.
  claim if (old self).members().is_empty()
      and (old @waiting).first() is some(first)
      and now - first.arrived >= 2s {
    @members().any(member => member.test == first)
      and every test in old @waiting { first.ticket <= test.ticket }
  }

  // A new group sets the chamber and settles afresh, unless it carries on.
  claim if (old self).members().is_empty()
      and @group is some(group)
      and not group.members.is_empty() {
    group.phase == :unset
      or carries_on(old @group, old @occupied_at, old @waiting, @returned, group.setting, now)
  } else {
    @group?.phase == (old @group)?.phase
  }

  // Nobody finds the chamber set for a new group unless its leader trusts it for as long as it may
  // have been empty.
  claim if (old self).members().is_empty()
      and @members().first() is some(leader)
      and @group?.phase != :unset {
    leader.test.reuse is some(limit) and old @occupied_at is some(since) and now - since <= limit
  }

  // Nor does any test that it forms with, if the sensor last found the chamber outside its ranges.
  claim if (old self).members().is_empty()
      and (old @group)?.history.latest is some(latest)
      and @group is some(group)
      and not group.members.is_empty()
      and group.phase != :unset {
    every at, test in old @waiting {
      if is_founder(old @waiting, @returned, group.setting, at) { suits(latest.air, test.ranges()) }
    }
  }

  // Nobody is lost, and no member is put out.
  claim @members().size + @waiting.size == (old self).members().size + old @waiting.size
  claim every member in (old self).members() { @members().has(member) }
  claim if @members().is_empty() { self == old self }
  claim @returned == old @returned

  // If a group leaves anyone waiting, then some waiting test can't accept its setting, unless the
  // queue had a returned test.
  claim if not @members().is_empty()
      and not @waiting.is_empty()
      and every test in old @waiting { not @returned.has(test.ticket) } {
    @group is some(group) and @waiting.any(test => not test.tolerance.allows(group.setting))
  }

  // While an incompatible test waits, nobody is let in who is due after those already there.
  claim if old @group is some(was)
      and not was.members.is_empty()
      and (old @waiting).any(test => not test.tolerance.allows(was.setting)) {
    every member in @members() { was.members.any(earlier => member.due <= earlier.due) }
  }

  // An existing group takes in exactly those who may join it, and the others stay in their order.
  claim if old @group is some(was) and not was.members.is_empty() {
    @group is some(group) and took_latecomers(was, old @waiting, @returned, group, @waiting, now)
  }

  // A new group carries on exactly when it may, delays nobody, and leaves nobody out needlessly.
  claim if (old self).members().is_empty()
      and @group is some(group)
      and not group.members.is_empty() {
    is_next_group(old @group, old @occupied_at, old @waiting, @returned, group, @waiting, now)
  }

  proof neighbors_give_order(@waiting)
  if @members().is_empty() {
    first = @waiting.first() else return
    if now - first.arrived < gathering_time { return }
    @group = next_group(edit @waiting, @returned, @group, @occupied_at, now)
  } else if edit @group is some(group) {
    admit_latecomers(edit group, edit @waiting, @returned, now)
  }
}

pub fn Schedule.next_step(edit self, test: Test, now: Uptime) -> Step {
  claim if result is :start(setting) {
    @group is some(group)
      and setting == group.setting
      and group.phase is :set(at)
      and group.member(test) is not none
      and test.tolerance.allows(setting)
      and now - at >= test.settle
  }

  claim (result is :start(_)) == (old @group is some(group) and may_start(group, test, now))

  claim if result is :set_chamber(setting) {
    test.tolerance.allows(setting) and every member in @members() {
      member.started is none and member.test.tolerance.allows(setting)
    }
  }

  // So a returned test's second try is its last.
  claim if result is :set_chamber(setting) and @returned.has(test.ticket) {
    setting == test.tolerance.middle()
  }

  // Nobody's place or due time changes.
  claim @returned == old @returned
  claim @waiting == old @waiting and @members().size == (old self).members().size
  claim every at, member in @members() {
    member == Member {
      ..(old self).members()[at],
      started: member.started,
      series_span: member.series_span,
      measured: member.measured,
    }
  }

  // Only `confirm_setting` starts the settling.
  claim result is :set_chamber(_) or @group?.phase == (old @group)?.phase
  claim if result is :set_chamber(_) {
    (old @group)?.phase == :unset and @group?.phase == :changing(test.ticket)
  }

  // No test is left waiting for a turn that can't come.
  claim (result is :give_up)
    == not ((old @waiting).has(test) or (old self).members().any(member => member.test == test))

  if @members().any(member => member.test == test) and edit @group is some(group) {
    return group.next_step(test, now)
  }

  if @waiting.has(test) { :wait } else { :give_up }
}

pub fn Schedule.confirm_setting(edit self, test: Test, now: Uptime) {
  claim if old @group is some(was)
      and was.phase == :changing(test.ticket)
      and was.member(test) is not none {
    @group?.phase == :set(now)
  } else {
    @group == old @group
  }

  claim @waiting == old @waiting and @members() == (old self).members()
  claim @returned == old @returned

  if edit @group is some(group) { group.confirm_setting(test, now) }
}

pub fn Schedule.note_reading(edit self, taker: Test, reading: Reading) {
  // Nobody's place or due time changes, even if the reading puts their start back.
  claim @waiting == old @waiting and @returned == old @returned
  claim @group?.phase == (old @group)?.phase
  claim is_same_but_for_measured(@members(), (old self).members())

  if edit @group is some(group) { group.note_reading(taker, reading) }
}

pub fn Schedule.note_command_end(edit self, test: Test, ended: Uptime) {
  claim @waiting == old @waiting and @returned == old @returned
  claim @group?.phase == (old @group)?.phase
  claim is_same_but_for_measured(@members(), (old self).members())

  if edit @group is some(group) { group.note_command_end(test, ended) }
}

// Brings a running test's own copy up to date, as of `until`. Returns false if it isn't running.
pub fn Schedule.report_measured(edit self, test: Test, edit own: Measured, until: Uptime) -> Bool {
  claim @waiting == old @waiting and @returned == old @returned
  claim @group?.phase == (old @group)?.phase
  claim is_same_but_for_measured(@members(), (old self).members())

  // It's told of every break so far, and none is taken back.
  claim if (old own).has_break() { own.has_break() }
  claim if result {
    (old @group)?.member(test)?.measured is some(shared)
      and test.probing is some(probing)
      and (if shared.has_break() or until - shared.latest > probing.interval * 3 {
        own.has_break()
      })
  }

  edit group = @group else return false
  group.report_measured(test, edit own, until)
}

// Returns none if the test isn't a member.
pub fn Schedule.end_stay(edit self, test: Test, now: Uptime) -> Stay? {
  // Nobody's place or due time changes.
  claim @waiting == old @waiting and @returned == old @returned
  claim @group?.phase == (old @group)?.phase and @members().size == (old self).members().size
  claim every at, member in @members() {
    member == Member { ..(old self).members()[at], left: member.left }
  }

  edit group = @group else return none
  group.end_stay(test, now)
}

// Takes the next group's tests out of the queue. Its setting is the same whether or not it carries
// on. Its members may not be, since the credit can make a founder due before a test behind it.
fn next_group(
  edit waiting: List<Test>,
  returned: [Ticket],
  previous: Group?,
  occupied_at: Uptime?,
  now: Uptime,
) -> Group {
  require not waiting.is_empty()
  proved require in_arrival_order(waiting)
  claim result.members.first() is some(member) and member.test == (old waiting)[0]
  claim in_arrival_order(waiting)
  claim is_next_group(previous, occupied_at, old waiting, returned, result, waiting, now)
  claim if not waiting.is_empty() and every test in old waiting { not returned.has(test.ticket) } {
    waiting.any(test => not test.tolerance.allows(result.setting))
  }

  // A group that sets the chamber stops at an incompatible test, unless one has returned.
  claim if result.phase == :unset
      and waiting.first() is some(rival)
      and every test in old waiting { not returned.has(test.ticket) } {
    not rival.tolerance.allows(result.setting)
  }

  // The chamber stays where it is if that suits every member.
  claim if previous is some(was)
      and not returned.has((old waiting)[0].ticket)
      and was.phase is :set(_)
      and all_accept(tests_of(result.members), was.setting) {
    result.setting == was.setting
  }

  Lineup { picked, left, common } = pick_members(waiting, returned)
  setting = choose_setting(common, returned.has(waiting[0].ticket), previous)
  founders = waiting[..count_founders(waiting, returned, setting)]
  if previous is some(last) and may_carry_on(last, occupied_at, founders, setting, now) {
    return carry_on(last, edit waiting, returned, now)
  }

  waiting = left
  start_afresh((previous?.number else 0) + 1, setting, picked, now)
}

// Who would be in a group that starts afresh, and who would be left waiting. `common` has the
// conditions that all of those in the group accept.
data Lineup { picked: List<Test>, left: List<Test>, common: Tolerance }

// The founders are the front of the queue, up to the first test that's incompatible with them or
// has returned. Anyone behind that test is a latecomer. Where those conflict, the earlier arrival
// wins. A returned leader goes in alone.
fn pick_members(queue: [Test], returned: [Ticket]) -> Lineup {
  require not queue.is_empty()
  proved require in_arrival_order(queue)
  claim is_split(queue, result.picked, result.left)
  claim result.picked.first() == queue[0]
  claim in_arrival_order(result.left)
  claim every setting: Conditions {
    result.common.allows(setting) == all_accept(result.picked, setting)
  }

  claim delays_nobody(result.picked, result.left)
  claim if returned.has(queue[0].ticket) {
    result.picked.size == 1 and result.common == queue[0].tolerance
  } else {
    leaves_nobody_needlessly(result.picked, result.left, returned)
      and every test in result.picked { not returned.has(test.ticket) }
  }

  claim if result.left.first() is some(rival)
      and not returned.has(rival.ticket)
      and not returned.has(queue[0].ticket) {
    every setting: Conditions {
      not (result.common.allows(setting) and rival.tolerance.allows(setting))
    }
  }

  goes_alone = returned.has(queue[0].ticket)
  var picked: List<Test> = [queue[0]], left = List<Test>()
  var common = queue[0].tolerance, longest = queue[0].settle + queue[0].duration
  for at in 1..queue.size {
    invariant is_split(queue[..at], picked, left)
    invariant every test in picked { time_needed(test) <= longest }
    invariant any founder in picked {
      time_needed(founder) == longest and every test in left { founder.ticket < test.ticket }
    }

    test = queue[at]
    due = test.settle + test.duration
    has_say = not goes_alone and not returned.has(test.ticket)
    if has_say
        and (left.is_empty() or due <= longest)
        and common.overlap(test.tolerance) is some(narrower) {
      common = narrower
      longest = max(longest, due)
      picked.push(test)
    } else {
      left.push(test)
    }
  }

  Lineup { picked, left, common }
}

fn choose_setting(common: Tolerance, has_returned_leader: Bool, previous: Group?) -> Conditions {
  claim common.allows(result)

  if has_returned_leader { return common.middle() }

  // A setting that was never reached saves no time, and may be more than the chamber can do.
  common.choose(if previous?.phase is some(:set(_)) { previous?.setting } else { none })
}

// How many tests at the front of the queue aren't latecomers to a new group with that setting.
fn count_founders(queue: [Test], returned: [Ticket], setting: Conditions) -> Size {
  proved require not queue.is_empty() and queue[0].tolerance.allows(setting)
  claim 1 <= result <= queue.size
  claim every at in 0..queue.size { (at < result) == is_founder(queue, returned, setting, at) }

  if returned.has(queue[0].ticket) { return 1 }
  queue.find_where(test => returned.has(test.ticket) or not test.tolerance.allows(setting))
    else queue.size
}

// The rule for carrying on: the chamber is already at the setting, and every founder trusts it for
// as long as it has been empty, and accepts what the sensor last found.
fn may_carry_on(
  last: Group,
  occupied_at: Uptime?,
  founders: [Test],
  setting: Conditions,
  now: Uptime,
) -> Bool {
  if last.phase is not :set(_) or last.setting != setting { return false }
  empty_for = now - (occupied_at else return false)
  if not founders.all(test => test.reuse is some(limit) and 0s <= empty_for <= limit) {
    return false
  }

  latest = last.history.latest else return true
  founders.all(test => latest.air.is_within(test.ranges()))
}

fn start_afresh(number: Int, setting: Conditions, tests: [Test], now: Uptime) -> Group {
  proved require all_accept(tests, setting)
  claim result.setting == setting and tests_of(result.members) == tests
  claim result.phase == :unset and result.history.latest is none
  claim every member in result.members { member.due == time_needed(member.test) }

  var group = Group.new(number, setting)
  for at, test in tests {
    invariant tests_of(group.members) == tests[..at]

    group.admit(test, now)
  }

  group
}

fn carry_on(last: Group, edit waiting: List<Test>, returned: [Ticket], now: Uptime) -> Group {
  require not waiting.is_empty()
  proved require in_arrival_order(waiting)
  proved require last.phase is :set(_) and waiting[0].tolerance.allows(last.setting)
  claim result.members.first() is some(member) and member.test == (old waiting)[0]
  claim result.setting == last.setting
  claim in_arrival_order(waiting)
  claim is_carried_group(last, old waiting, returned, result, waiting, now)

  var group = last.successor()
  founders = count_founders(waiting, returned, last.setting)
  for at, test in waiting[..founders] {
    invariant tests_of(group.members) == waiting[..at]
    invariant every member in group.members { member.due == declared_end(last, member.test, now) }

    group.admit(test, now)
  }

  waiting.remove_range(0, founders)
  spec founded = group
  spec behind = waiting
  prove old waiting == tests_of(founded.members) + behind
  admit_latecomers(edit group, edit waiting, returned, now)
  proof latecomers_are_split(founded, behind, returned, group, waiting, now)
  proof nobody_else_may_join(founded, behind, returned, group, waiting, now)
  group
}

// The next group forms when this one ends, so the longest-waiting incompatible test is delayed by
// just those latecomers who would make this one last longer.
fn admit_latecomers(edit group: Group, edit waiting: List<Test>, returned: [Ticket], now: Uptime) {
  claim took_latecomers(old group, old waiting, returned, group, waiting, now)
  claim group.history == old group.history
  claim group.number == old group.number
    and group.setting == old group.setting
    and group.phase == old group.phase
  claim if in_arrival_order(old waiting) { in_arrival_order(waiting) }
  claim if (old waiting).any(test => not test.tolerance.allows(group.setting)) {
    every member in group.members {
      (old group.members).any(earlier => member.due <= earlier.due)
    }
  }

  claim group.members.size + waiting.size == old group.members.size + old waiting.size
  claim waiting.all(test => returned.has(test.ticket) and group.phase is not :set(_))
    or waiting.any(test => not test.tolerance.allows(group.setting))

  has_rival = waiting.any(test => not test.tolerance.allows(group.setting))
  var left_waiting = List<Test>()
  for test in waiting {
    invariant if has_rival {
      every member in group.members {
        (old group.members).any(earlier => member.due <= earlier.due)
      }
    }

    invariant has_rival
      or left_waiting.all(it => returned.has(it.ticket) and group.phase is not :set(_))

    prove group.due_for(test, now) == declared_end(old group, test, now)
    awaits_setting = returned.has(test.ticket) and group.phase is not :set(_)
    if test.tolerance.allows(group.setting)
        and not awaits_setting
        and (not has_rival or group.has_time_for(test, now)) {
      group.admit(test, now)
    } else {
      left_waiting.push(test)
    }
  }

  waiting = left_waiting
}
