import ./samples { reading, sample_test, with_probe }

const mild = Conditions { temperature: 23.0, humidity: 50.0 }

// The first is due 70 minutes after the chamber is set, and the second after 90.
const first = sample_test(1, "20..25", settle: 10m, duration: 1h)
const second = sample_test(2, "20..25", settle: 30m, duration: 1h)

fn pair() -> Group {
  var group = Group.new(1, mild)
  group.admit(first, 0s)
  group.admit(second, 0s)
  group
}

fn pair_set_at(now: Uptime) -> Group {
  var group = pair()
  expect group.next_step(first, 0s) == :set_chamber(mild)
  group.confirm_setting(first, now)
  group
}

test "one member sets the chamber, and the other waits however long that takes" {
  var group = pair()
  expect group.next_step(second, 0s) == :set_chamber(mild)
  expect group.next_step(first, 24h) == :wait
}

test "each member's settling time counts from the end of the set command" {
  var group = pair_set_at(2h)
  expect group.next_step(first, 2h + 10m - 1us) == :wait
  expect group.next_step(first, 2h + 10m) == :start(mild)
  expect group.next_step(second, 2h + 10m) == :wait
  expect group.next_step(second, 2h + 30m) == :start(mild)
}

test "another member takes over from one that left while setting the chamber" {
  var group = pair()
  _ = group.next_step(first, 0s)
  group.remove(1, 1h)
  expect group.next_step(second, 1h) == :set_chamber(mild)
}

test "the chamber stays set when the member that set it leaves" {
  var group = pair_set_at(0s)
  group.remove(1, 1h)
  expect group.next_step(second, 1h) == :start(mild)
}

test "a test that isn't a member is told to give up, even if it has a member's ticket" {
  var group = each(pair(), pair_set_at(0s))
  expect group.next_step(sample_test(each(1, 3), "-25", settle: 0s, duration: 1h), 1h) == :give_up
}

test "a stranger with the setter's ticket can't start the settling" {
  var group = pair()
  _ = group.next_step(first, 0s)
  group.confirm_setting(Test { ..first, arrived: -1h }, 1m)
  expect group.next_step(second, 24h) == :wait
}

test "there's time for a test that would end with the last member, and no later" {
  group = pair_set_at(2h)
  expect group.has_time_for(sample_test(3, "23", settle: 1h, duration: 30m), 3h)
  expect not group.has_time_for(sample_test(3, "23", settle: 0s, duration: 30m + 1us), 3h)
  expect not group.has_time_for(sample_test(3, "23", settle: 61m, duration: 30m), 3h)
}

test "while the chamber is being set, a test's whole settling time counts" {
  expect pair().has_time_for(sample_test(3, "23", settle: 80m, duration: 10m), 5h)
  expect not pair().has_time_for(sample_test(3, "23", settle: 81m, duration: 10m), 5h)
}

test "a group that has overrun has time for nobody" {
  expect not pair_set_at(0s).has_time_for(sample_test(3, "23", settle: 0s, duration: 1s), 90m)
}

fn Group.companion_tickets(self, ticket: Ticket) -> List<Ticket> {
  member = @members.first_where(it => it.test.ticket == ticket) else panic("that's a member")
  @companions(member).map(companion => companion.ticket)
}

test "companions include those who have left, unless they left first" {
  var group = pair()
  group.remove(1, 1h)
  group.admit(sample_test(3, "23", settle: 0s, duration: 1m), 1h)
  expect group.companion_tickets(2) == [1, 3] and group.companion_tickets(3) == [2]
}

test "a companion that left and joined again is listed once, and doesn't list itself" {
  var group = pair()
  group.remove(1, 1m)
  group.admit(first, each(1m, 2m))
  expect group.companion_tickets(2) == [1] and group.companion_tickets(1) == [2]
  group.remove(1, 3m)
  expect group.companion_tickets(2) == [1]
}

test "a group that never ends forgets those whom no member met" {
  var group = pair()
  for ticket in 3..100 {
    group.admit(sample_test(ticket, "23", settle: 0s, duration: 1m), 1m * ticket)
    group.remove(ticket - 2, 1m * ticket + 1s)
  }

  expect group.departures.size == 2 and group.companion_tickets(98) == [96, 97, 99]
}

type Seat = Int where 0 <= it <= 3

// Each move fills a seat with a new test, or empties it.
test "companions are exactly those who were ever in the group together" (moves: List<Seat>) {
  var group = Group.new(1, mild), seated = Map<Seat, Ticket>(), met = Set<(Ticket, Ticket)>()
  for step, seat in moves {
    if seated.swap_remove(seat) is some(ticket) {
      group.remove(ticket, 1m * step)
    } else {
      for _, other in seated { met.extend([(step, other), (other, step)]) }
      seated[seat] = step
      group.admit(sample_test(step, "23", settle: 0s, duration: 1m), 1m * step)
    }

    for _, ticket in seated {
      everyone = List.filled_by(moves.size, other => other)
      expect group.companion_tickets(ticket) == everyone.filter(other => met.has((ticket, other)))
    }
  }
}

// Each move fills a seat, ends its test's stay, or empties it. Some come in the same instant.
test "a test whose stay has ended is listed by exactly those that it lists" (
  moves: List<(Seat, Bool)>,
) {
  var group = Group.new(1, mild), seated = Map<Seat, Test>(), now = 0s
  var lists = Map<Ticket, List<Ticket>>()
  for step, (seat, takes_time) in moves {
    if takes_time { now += 1s }
    test = copy seated.get(seat) else {
      seated[seat] = sample_test(step, "23", settle: 0s, duration: 1m)
      group.admit(seated[seat], now)
      continue
    }

    if lists.has(test.ticket) {
      group.remove(test.ticket, now)
      seated.swap_remove(seat)
    } else {
      if group.member(test)?.admitted == now { now += 1s }  // No command takes no time at all.
      stay = group.end_stay(test, now) else panic("it's a member")
      lists[test.ticket] = stay.companions.map(companion => companion.ticket)
    }
  }

  for one, list in lists {
    for other, others_list in lists { expect list.has(other) == others_list.has(one) }
  }
}

const prober = with_probe(sample_test(3, "20..25", settle: 2m, duration: 1h), patience: 10m)

// The chamber is set at time 0, and the readings come a minute apart from then on.
fn probed(lines: [Str]) -> Group {
  var group = pair_set_at(0s)
  group.admit(prober, 0s)
  for at, line in lines { group.note_reading(prober, reading(line, 1m * at)) }
  group
}

test "a test with a probe starts once its series spans its settling time, on a fresh reading" {
  var group = probed(["22 50", "31 50", "22 50", "22 50"])
  expect group.next_step(prober, 4m) == :await_readings(8m)
  group.note_reading(prober, reading("25 60", 5m))
  expect group.next_step(prober, 5m + 1s + 1us) is :await_readings(_)
  expect group.next_step(prober, 5m + 1s) == :start(mild)
  expect group.member(prober)?.series_span == 3m
}

test "a test without a probe takes no notice of readings" {
  var group = probed(List.filled(11, "31 50"))
  expect group.next_step(first, 10m) == :start(mild) and group.member(first)?.series_span is none
}

test "a latecomer doesn't start on a reading that was begun before it joined" {
  var group = probed(["22 50", "22 50"])
  late = Test { ..prober, ticket: 4 }
  group.admit(late, 2m)
  group.note_reading(prober, Reading { ..reading("22 50", 2m + 1s), began: 2m - 1us })
  expect group.next_step(late, 2m + 1s) is :await_readings(_)
  group.note_reading(prober, reading("22 50", 2m + 2s))
  expect group.next_step(late, 2m + 2s) == :start(mild)
}

test "a reading doesn't count before the chamber is set, or from a stranger" {
  var group = pair()
  group.note_reading(first, reading("22 50", 0s))
  expect group.history.latest is none
  group = pair_set_at(0s)
  group.note_reading(prober, reading("22 50", 0s))
  expect group.history.latest is none
}

test "patience counts from when a test was first due to start, however that's put back" {
  var group = probed(List.filled(10, "31 50") + ["22 50", "22 50"])
  expect group.next_step(prober, 12m - 1us) == :await_readings(1us)
  expect group.next_step(prober, 12m) == :out_of_patience(reading("22 50", 11m))
  expect group.member(prober)?.due == 62m
}

test "a latecomer with a probe is credited with just its own series" {
  group = probed(["22 50", "27 50", "22 50", "22 50"])
  late = sample_test(4, "20..25", settle: 10m, duration: 1h)
  expect group.due_for(late, 4m) == 70m
  expect group.due_for(with_probe(late), 4m) == 72m
  expect group.due_for(with_probe(Test { ..late, settle: 1m }), 4m) == 64m
  expect group.due_for(with_probe(sample_test(4, "20..27", 10m, 1h)), 4m) == 70m

  // A minute between readings is a break for this one, and four minutes is for any of them.
  expect group.due_for(with_probe(late, interval: 10s), 3m + 1s) == 73m
  expect group.due_for(with_probe(late), 7m) == 77m
}

test "a test's measurements end with the first reading that's begun after its command's end" {
  var group = probed(["22 50", "22 50", "22 50"])
  expect group.next_step(prober, 2m) == :start(mild)
  group.note_command_end(prober, 3m)
  expect not group.history.has_last_reading(3m)
  group.note_reading(first, Reading { ..reading("23 50", 3m + 1s), began: 3m - 1us })
  group.note_reading(first, Reading { ..reading("24 50", 3m + 2s), began: 3m })
  group.note_reading(first, reading("31 50", 1h))

  measured = group.member(prober)?.measured else panic("it has started")
  expect measured.readings == 3 and measured.temperature.high == 24.0 and not measured.has_break()
  expect group.history.latest?.at == 1h and group.history.has_last_reading(3m)
}

test "a running test's measurements have every reading from its start, judged by its own ranges" {
  var group = probed(["21 50", "22 50", "23 50"])
  wide = with_probe(sample_test(4, "15..30", settle: 0s, duration: 1h))
  group.admit(wide, 2m)
  for test in [prober, wide] { expect group.next_step(test, 2m) == :start(mild) }
  for _ in 0..2 { group.note_reading(wide, reading("26 50", 3m)) }

  for test in [prober, wide] {
    var own = Measured.new(reading("23 50", 2m))
    expect group.report_measured(test, edit own, 6m)
      and not group.report_measured(first, edit own, 6m)
    expect own.readings == 2 and own.temperature.low == 23.0 and own.has_break() == (test == prober)
    expect group.report_measured(test, edit own, 6m + 1us) and own.excursions.size == 1
  }
}
