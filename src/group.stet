// The tests that share the chamber at one setting, and when each of them may start.
part companions

import json { Json }
import time
import ./boot { Uptime }
import ./climate { Conditions }
import ./declaration { Test, Ticket }
import ./fairness { declared_end }
import ./measured { Measured }
import ./readings { History, Reading, no_readings, suits }

// A test may start on a companion's reading for this long, so that they needn't queue for the
// sensor.
const fresh_time = 1s

pub data Member {
  test: Test,
  admitted: Uptime,
  // When it should end by its own declaration, counted from when the chamber is set. Counting from
  // there lets tests be compared before anyone knows how long the set command will take.
  due: time.Seconds,
  started: Uptime? = none,
  series_span: time.Seconds? = none,  // at its start, if it has a probe
  measured: Measured? = none,         // since then
  left: Uptime? = none,               // when it ended its stay (see companions.stet)
}

// Like `due`, this is counted from when the chamber is set, and never moves.
pub fn Member.due_to_start(self) -> Duration { @due - @test.duration }

pub type Phase =
  | unset                 // The next member to ask will run the set command.
  | changing(by: Ticket)  // That member is running it.
  | set(at: Uptime)       // It succeeded at that time.

// What a test has to do next.
pub type Step =
  | wait
  | set_chamber(Conditions)
  | await_readings(patience_left: Duration)
  | start(Conditions)
  | out_of_patience(latest: Reading?)
  | give_up  // It has lost its place, and its turn will never come.

pub type Group {
  pub readonly number: Int,
  pub readonly setting: Conditions,
  pub readonly phase: Phase = :unset,
  pub readonly members: List<Member> = [],
  // The former members that were companions of a present one.
  departures: List<Departure> = [],
  pub readonly history: History = no_readings,
}
  // The setting lies within every member's ranges.
  claim every member in @members { member.test.tolerance.allows(@setting) }
  // No member started before its own settling time had passed.
  claim every member in @members {
    if member.started is some(started) { @phase is :set(at) and started - at >= member.test.settle }
  }
  // A group keeps its setting, and once the chamber is set, it's never set again.
  claim every method {
    @number == old @number
      and @setting == old @setting
      and (if old @phase is :set(_) { @phase == old @phase })
  }
  // Nobody else gets to set the chamber while the member that's doing so is still there.
  claim every method {
    if old @phase is :changing(setter) and @members.any(member => member.test.ticket == setter) {
      @phase == old @phase or @phase is :set(_)
    }
  }

pub Group is Json

pub fn Group.new(number: Int, setting: Conditions) -> Group { Group { number, setting } }

// The group that carries on from this one, before it has any members.
pub fn Group.successor(self) -> Group {
  Group { number: @number + 1, setting: @setting, phase: @phase, history: copy @history }
}

pub fn Group.member(self, test: Test) -> read Member? {
  @members.first_where(member => member.test == test)
}

fn Group.index_of(self, test: Test) -> Size? { @members.find_where(member => member.test == test) }

// When the test's series began, if it has one. It needn't be a member.
pub fn Group.series_start(self, test: Test, now: Uptime) -> Uptime? {
  @history.series_start(test.ranges(), (try test.probing).max_gap(), now)
}

// When the test would be due if it joined now. The chamber has been settling for it too, but with a
// probe, only its series counts.
pub fn Group.due_for(self, test: Test, now: Uptime) -> Duration {
  :set(at) = @phase else return test.settle + test.duration
  settling_from = if test.probing is none { at } else { @series_start(test, now) else now }
  max(now - at, settling_from - at + test.settle) + test.duration
}

// Whether the test could join now without making the group last any longer.
pub fn Group.has_time_for(self, test: Test, now: Uptime) -> Bool {
  due = @due_for(test, now)
  @members.any(member => due <= member.due)
}

pub fn Group.admit(edit self, take test: Test, now: Uptime) {
  proved require test.tolerance.allows(@setting)

  // It's due its declared duration after the earliest time that it could start.
  claim @members.last() is some(member)
    and member.test == old test
    and member.due == declared_end(old self, old test, now)
  claim @history == old @history

  due = @due_for(test, now)
  @members.push(Member { test, admitted: now, due })
}

// Rule 3 of NOTES.md: the latest reading is fresh, and ends a series that spans the test's
// settling time.
pub spec fn has_settled(group: Group, member: Member, now: Uptime) -> Bool {
  member.test.probing is some(probing)
    and group.history.latest is some(latest)
    and latest.began >= member.admitted
    and now - latest.at <= 1s
    and group.history.series_start(member.test.ranges(), probing.interval * 3, now) is some(start)
    and latest.at - start >= member.test.settle
}

pub spec fn is_out_of_patience(group: Group, member: Member, now: Uptime) -> Bool {
  member.test.probing is some(probing)
    and group.phase is :set(at)
    and now - at - (member.due - member.test.duration) >= probing.patience
}

// Whether the test is a member, and it's time for it to start.
pub spec fn may_start(group: Group, test: Test, now: Uptime) -> Bool {
  group.phase is :set(at)
    and group.member(test) is some(member)
    and now - at >= test.settle
    and (test.probing is none
      or (has_settled(group, member, now) and not is_out_of_patience(group, member, now)))
}

// The span of the member's series, if that's enough to start on now.
fn Group.settled_span(self, member: Member, now: Uptime) -> Duration? {
  latest = try @history.latest
  span = latest.at - try @series_start(member.test, now)
  is_fresh = latest.began >= member.admitted and now - latest.at <= fresh_time
  if is_fresh and span >= member.test.settle { span } else { none }
}

// Decides what a member does next, and notes that it's doing so.
pub fn Group.next_step(edit self, test: Test, now: Uptime) -> Step {
  // A test is told to start exactly when the chamber has been set for its settling time, and with a
  // probe, when the readings bear that out in time.
  claim (result is :start(_)) == may_start(old self, test, now)
  claim (result is :out_of_patience(_))
    == ((old self).member(test) is some(member) and is_out_of_patience(old self, member, now))
  claim @history == old @history
  claim if result is :start(setting) {
    setting == @setting and @member(test) is not none and test.tolerance.allows(setting)
  }

  // The start is noted, and nothing else about any member changes.
  claim @members.size == old @members.size and every i, member in @members {
    member == (old @members)[i]
      or (result is :start(_)
        and member.test == test
        and member == Member {
          ..(old @members)[i],
          started: now,
          series_span: member.series_span,
          measured: member.measured,
        })
  }

  claim if result is :start(_) { @member(test)?.started == now }
  claim if result is :start(_) and test.probing is not none {
    @history.latest is some(latest)
      and @series_start(test, now) is some(start)
      and @member(test)?.series_span == latest.at - start
      and @member(test)?.measured == Measured.new(latest)
  }

  // The set command goes to one member at a time, and only while no member is running.
  claim if result is :set_chamber(setting) {
    setting == @setting
      and old @phase is :unset
      and @phase == :changing(test.ticket)
      and every member in @members { member.started is none }
  }

  index = @index_of(test) else return :give_up
  match @phase {
    :unset => {
      @phase = :changing(test.ticket)
      :set_chamber(@setting)
    }
    :changing(_) => :wait
    :set(at) => {
      if test.probing is some(probing) {
        overdue = now - at - @members[index].due_to_start()
        if overdue >= probing.patience { return :out_of_patience(@history.latest) }
        span = @settled_span(@members[index], now)
        if span is none or now - at < test.settle {
          return :await_readings(probing.patience - overdue)
        }

        @members[index].series_span = span
        @members[index].measured = @history.latest.map(latest => Measured.new(latest))
      } else if now - at < test.settle {
        return :wait
      }

      @members[index].started = now
      :start(@setting)
    }
  }
}

// Notes that this member's set command has succeeded. Settling starts now.
pub fn Group.confirm_setting(edit self, test: Test, now: Uptime) {
  spec is_setter =
    old @phase == :changing(test.ticket) and (old @members).any(member => member.test == test)
  claim @phase == if is_setter { :set(now) } else { old @phase }
  claim @members == old @members

  if @phase == :changing(test.ticket) and @member(test) is not none { @phase = :set(now) }
}

// A reading counts for everyone, if a member took it once the chamber was set. One that's handed in
// again, after a turn that seemed to fail, counts once.
pub fn Group.note_reading(edit self, taker: Test, reading: Reading) {
  claim is_same_but_for_measured(@members, old @members) and @phase == old @phase

  // A running member has a break exactly if it had one, or this reading is late or outside its
  // ranges. But nothing counts for it once it has the reading after its command's end.
  claim if old @phase is :set(_)
      and (old self).member(taker) is not none
      and (old @history).latest?.began != reading.began {
    @history.latest == reading and every at, member in @members {
      if (old @members)[at].measured is some(was) and member.test.probing is some(probing) {
        if was.command_end is some(end)
            and (old @history).latest is some(previous)
            and previous.began >= end {
          member.measured == was
        } else {
          member.measured is some(measured)
            and measured.latest == reading.at
            and measured.has_break()
              == (was.has_break()
                or reading.at - was.latest > probing.interval * 3
                or not suits(reading.air, member.test.ranges()))
        }
      }
    }
  } else {
    self == old self
  }

  if @phase is not :set(_) or @member(taker) is none or @history.latest?.began == reading.began {
    return
  }

  for edit member in @members {
    probing = member.test.probing else continue
    edit measured = member.measured else continue
    if not @history.has_last_reading(measured.command_end) {
      measured.note_reading(reading, member.test.ranges(), probing.max_gap())
    }
  }

  @history.add(reading)  // This comes last, so that a member's last reading counts for it.
}

pub fn Group.note_command_end(edit self, test: Test, ended: Uptime) {
  claim is_same_but_for_measured(@members, old @members) and @phase == old @phase

  index = @index_of(test) else return
  if edit @members[index].measured is some(measured) { measured.note_end(ended) }
}

// Brings a running member's own copy up to date, as of `until`. Returns false if it isn't one.
pub fn Group.report_measured(edit self, test: Test, edit own: Measured, until: Uptime) -> Bool {
  claim is_same_but_for_measured(@members, old @members) and @phase == old @phase
  claim if (old own).has_break() { own.has_break() }
  claim if result {
    (old self).member(test)?.measured is some(shared)
      and test.probing is some(probing)
      and own.has_break()
        == ((old own).has_break()
          or shared.has_break()
          or until - shared.latest > probing.interval * 3)
  }

  probing = test.probing else return false
  index = @index_of(test) else return false
  edit shared = @members[index].measured else return false
  shared.note_time(probing.max_gap(), until)
  shared.forget_known(own)
  own.catch_up(shared)
  true
}

pub spec fn is_same_but_for_measured(members: [Member], before: [Member]) -> Bool {
  members.size == before.size
    and every at, member in members { member == Member { ..before[at], measured: member.measured } }
}

// If the test was setting the chamber, nobody knows how far it got, so another member starts over.
pub fn Group.remove(edit self, ticket: Ticket, now: Uptime) {
  claim @members == (old @members).filter(member => member.test.ticket != ticket)
  claim @phase == if old @phase == :changing(ticket) { :unset } else { old @phase }

  if @members.first_where(member => member.test.ticket == ticket) is some(leaver) {
    @departures.push(leaver.departure(now))
  }

  @members.retain(member => member.test.ticket != ticket)
  @departures.retain(departure => @members.any(member => member.has_met(departure)))
  if @phase == :changing(ticket) { @phase = :unset }
}
