// Who met whom. Two tests are companions if their stays in a group overlapped. A stay begins at
// `Member.admitted`, and its end is kept in these places:
//
// 1. A test ends its own stay by `end_stay`, which sets `Member.left` and gives it a `Stay` for its
//    record. It's still a member until its lock is free, but meets nobody who joins from then on.
// 2. When it's removed, it becomes a `Departure`, so that the members who met it can still list it.
//    If it never ended its stay, as when it was killed, that ends at the removal. The group forgets
//    a departure once it has no member who met that test.
// 3. A test that returns to the queue may join the same group again, after some of those it met
//    have left. They listed it, so it keeps its `Stay` in `Session.first_stay`, and adds that to
//    its record if it starts in that group.
part of group

pub data Companion is Json { ticket: Ticket, name: Text }

// Whom a test met while it was a member of that group.
pub data Stay { group: Int, companions: List<Companion> }

// A former member, and when its stay ended.
data Departure { who: Companion, at: Uptime }

fn Member.as_companion(self) -> Companion { Companion { ticket: @test.ticket, name: @test.name } }

fn Member.is_there_at(self, time: Uptime) -> Bool { time < (@left else return true) }

fn Member.departure(self, removed: Uptime) -> Departure {
  Departure { who: @as_companion(), at: @left else removed }
}

fn Member.has_met(self, departure: Departure) -> Bool { departure.at > @admitted }

// The other tests that have been in the group at the same time as this member, in order of arrival.
pub fn Group.companions(self, member: Member) -> List<Companion> {
  present = @members.filter(
    other => other.test.ticket != member.test.ticket
      and other.is_there_at(member.admitted)
      and member.is_there_at(other.admitted)
  )
  departed = @departures.filter(departure => member.has_met(departure))
  merge_companions(present.map(other => other.as_companion()), departed.map(gone => gone.who))
}

pub fn merge_companions(a: [Companion], b: [Companion]) -> List<Companion> {
  claim every other: Companion { result.has(other) == (a.has(other) or b.has(other)) }

  var companions = a + b
  companions.sort_by(companion => companion.ticket)
  companions.dedup()  // A test that returned to the queue may have joined again.
  companions
}

// Gives a member its companions for good, so from now on it's listed by just those that it lists.
pub fn Group.end_stay(edit self, test: Test, now: Uptime) -> Stay? {
  claim result == @member(test).map(it => Stay { group: @number, companions: @companions(it) })
  claim @members.size == old @members.size and @phase == old @phase
  claim every at, member in @members {
    member == Member { ..(old @members)[at], left: member.left }
  }

  index = try @index_of(test)
  @members[index].left = now
  Stay { group: @number, companions: @companions(@members[index]) }
}
