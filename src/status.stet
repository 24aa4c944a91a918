// Describes the schedule for a person.
import unicode
import ./boot { Uptime }
import ./declaration { Test }
import ./group { Group, Member }
import ./schedule { Schedule }

pub fn describe(schedule: Schedule, now: Uptime) -> Text {
  var heading = "The chamber is free."
  var rows: List<List<Text>> = [["TICKET", "NAME", "°C", "%RH", "DURATION", "STATE"]]
  if schedule.group is some(group) and not group.members.is_empty() {
    heading = "Group {group.number}: {describe_setting(group, now)}."
    if group.history.latest is some(latest) {
      heading.add("\nThe latest reading was {latest.air}, {clock_time(now - latest.at)} ago.")
    }

    for member in group.members { rows.push(row(member.test, state(member, group, now))) }
  }

  for test in schedule.waiting {
    rows.push(row(test, "waiting for {clock_time(now - test.arrived)}"))
  }

  if rows.size == 1 { "{heading}\n" } else { "{heading}\n{unicode.format_table(rows, [])}" }
}

fn describe_setting(group: Group, now: Uptime) -> Text {
  match group.phase {
    :unset | :changing(_) => "changing to {group.setting}"
    :set(at) => "at {group.setting} for {clock_time(now - at)}"
  }
}

fn state(member: Member, group: Group, now: Uptime) -> Text {
  if member.started is some(started) {
    left = member.test.duration - (now - started)
    return if left >= 0s {
      "running, {clock_time(left)} left"
    } else {
      "running, {clock_time(-left)} over"
    }
  }

  match group.phase {
    :changing(setter) if setter == member.test.ticket => "setting the chamber"
    :unset | :changing(_) => "admitted"
    :set(at) if member.test.probing is none => settling(member.test, now - at)
    :set(_) => {
      start = group.series_start(member.test, now) else return "settling, needs a good reading"
      settling(member.test, now - start)
    }
  }
}

fn settling(test: Test, so_far: Duration) -> Text {
  if so_far < test.settle {
    "settling, {clock_time(test.settle - so_far)} left"
  } else {
    "due to start"
  }
}

fn row(test: Test, state: Str) -> List<Text> {
  [
    "{test.ticket}",
    test.name,
    "{test.ranges().temperature}",
    "{test.ranges().humidity}",
    clock_time(test.duration),
    state,
  ]
}

fn clock_time(time: Duration) -> Text {
  seconds = time.seconds()
  "{seconds / 3600}:{(seconds / 60 % 60).zero_pad(2)}:{(seconds % 60).zero_pad(2)}"
}

expect clock_time(100h + 2m + 3.9s) == "100:02:03"
