import ./samples { sample_test }

const meter = sample_test(7, "20..25", settle: 10m, duration: 1h)
const midnight = Moment.from_seconds(1_800_057_600)

// It arrived at midnight, the chamber was set 20 minutes later, and it started after another 11.
fn running() -> Record {
  var group = Group.new(3, Conditions { temperature: 22.5, humidity: 50.0 })
  group.admit(meter, 1m)
  group.admit(sample_test(9, "20..25", settle: 0s, duration: 1m), 1m)
  _ = group.next_step(meter, 1m)
  group.confirm_setting(meter, 20m)
  _ = group.next_step(meter, 31m)

  var record = Record.new(meter, midnight)
  record.note_start(meter, group, midnight + 31m)
  record
}

test "a finished record gives the declaration, the conditions, the companions and the times" {
  var record = running()
  record.note_end(:exited(3), 59m, was_interrupted: false)
  expect record.to_json() == """
    \{
      "name": "t7",
      "ticket": 7,
      "status": "ended",
      "declared": \{
        "temperature": "20.0..25.0",
        "humidity": "40.0..60.0",
        "settle_seconds": 600,
        "duration_seconds": 3600
      },
      "arrived": "2027-01-16T00:00:00.000Z",
      "waited_seconds": 1860,
      "group": 3,
      "conditions": \{
        "temperature": 22.5,
        "humidity": 50.0
      },
      "settled_seconds": 660,
      "companions": [
        \{
          "ticket": 9,
          "name": "t9"
        }
      ],
      "started": "2027-01-16T00:31:00.000Z",
      "ran_seconds": 3540,
      "overran": false,
      "exit_code": 3
    }

    """
}

test "a test has overrun only if it took longer than it declared" {
  var record = running()
  extra = each(0us, 1us)
  record.note_end(:exited(0), 1h + extra, was_interrupted: false)
  expect record.overran == (extra > 0s)
}

test "a signal isn't given as an exit code" {
  var record = running()
  record.note_end(:killed(11), 1m, was_interrupted: false)
  expect record.killed_by_signal == 11 and record.exit_code is none
}

test "a test whose command couldn't be started wasn't run" {
  var record = running()
  record.close_with_failure("it isn't a program", 32m)
  expect record.status == :not_run and record.started is none and record.waited_seconds == 31m
}

test "a problem after the end takes nothing out of the record" {
  var record = running()
  record.note_end(:exited(0), 1h, was_interrupted: each(false, true))
  before = copy record
  record.close_with_failure("its place was lost", 2h)
  expect record == Record { ..before, problem: "its place was lost" }
}

test "a second problem doesn't hide the first" {
  var record = running()
  record.note_end(:exited(0), none, was_interrupted: false)
  record.note_problem("its end is unknown")
  record.close_with_failure("its place was lost", 2h)
  expect record.problem == "its place was lost. Also, its end is unknown"
}

test "a ticket that's used again doesn't get the same file" {
  expect Record.new(meter, midnight).file_name() != Record.new(meter, midnight + 1ms).file_name()
}
