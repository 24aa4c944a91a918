// Follows the readings while a test with a probe runs, and until the one after its end.
part of session

type Monitor {
  prober: Prober,
  measured: Measured,
  reported: Size = 0,        // how many excursions have been logged
  is_cut_off: Bool = false,  // from the schedule, and that has been logged
}

// `is_last` means that the command has ended, and there's no reading left to wait for.
data Look { until: Uptime, is_last: Bool, pause: Duration }

// The test's own copy has every break that it had before, or that the schedule has told it of
// since.
spec fn keeps_breaks(before: Measured, after: Measured) -> Bool {
  after.has_break()
    or (not before.has_break()
      and every Schedule.report_measured(_, _, own, _) returned _ { not own.has_break() })
}

fn Session.run_monitored(
  edit self,
  setting: Conditions,
  take monitor: Monitor,
) -> (Outcome, Verdict) {
  finish = @run_and_follow(setting, edit monitor)
  ended = finish.outcome.timing.seen_ended
  announcement = @announce_end(ended)
  @note_end(finish)

  // What was measured is kept even if the test turns out to have lost its place.
  @record.note_measured(monitor.measured, uptime())
  {
    @confirm_place()
    @finish_measuring(edit monitor, ended)
  } catch e {
    return (finish.outcome, :unknown("{e}"))
  }

  (finish.outcome, judge_readings(monitor.measured, announcement))
}

// Nothing that goes wrong with the readings stops the command.
fn Session.run_and_follow(self, setting: Conditions, edit monitor: Monitor) -> Finish {
  claim keeps_breaks(old monitor.measured, monitor.measured)

  command_end = tasks.Notify.new()
  command_end.watch(watch => {
    tasks.all(
      () => while not watch.was_woken() {
        if tasks.is_canceled() {
          // An interrupted command has as long as it needs to stop, but no longer.
          tasks.uncanceled(forever, () => {
            tasks.cancel_on_wake(command_end, () => @follow(edit monitor, watch))
          })
        } else {
          @follow(edit monitor, watch)
        }
      },
      () => {
        finish = @run_test(setting) catch e {
          command_end.wake_all()
          fail e
        }

        command_end.wake_all()
        finish
      },
    ).1
  })
}

// If a command's end is announced too late, readings from beyond its last one may have counted.
type Announcement = in_time | too_late

// Keeps the others from adding more than one reading to this test's, should it be suspended before
// it has that one.
fn Session.announce_end(self, ended: Uptime) -> Announcement {
  tasks.uncanceled(forever, () => @folder.take_turn((edit schedule, now) => {
    schedule.note_command_end(@place.test, ended)
    was_overtaken = schedule.group is some(group) and group.history.has_last_reading(ended)
    if was_overtaken and now - ended > end_precision { Announcement.too_late } else { :in_time }
  })) catch _ {
    :too_late
  }
}

// Looks once, and then probes or pauses.
fn Session.follow(self, edit monitor: Monitor, command_end: tasks.Watch) {
  claim keeps_breaks(old monitor.measured, monitor.measured)

  look = @look(edit monitor, none) catch e {
    if not replace(edit monitor.is_cut_off, true) { @log("it can't follow the readings: {e}") }
    _ = command_end.wait(1s)
    return
  }

  monitor.is_cut_off = false
  if monitor.prober.must_probe() {
    @probe(edit monitor.prober)
  } else {
    _ = command_end.wait(look.pause)
  }
}

// Waits for the reading after the command's end, and gives the record what was measured.
fn Session.finish_measuring(edit self, edit monitor: Monitor, ended: Uptime) {
  claim if succeeds {
    last Schedule.report_measured returned true and Record.note_measured called
  }

  claim keeps_breaks(old monitor.measured, monitor.measured)

  loop {
    look = @look(edit monitor, ended)
    @record.note_measured(monitor.measured, look.until)
    if look.is_last or tasks.is_canceled() { return }
    if monitor.prober.must_probe() {
      @probe(edit monitor.prober)
    } else {
      _ = tasks.sleep(look.pause)
    }
  }
}

// Hands in this test's reading, catches up with everyone's, and takes the sensor if its probe is
// due.
fn Session.look(self, edit monitor: Monitor, ended: Uptime?) -> Look {
  claim if succeeds { last Schedule.report_measured returned true }
  claim keeps_breaks(old monitor.measured, monitor.measured)

  test = @place.test
  (look, sensor) = tasks.uncanceled(forever, () => @folder.take_turn((edit schedule, now) => {
    monitor.prober.hand_in(edit schedule, now)
    end = monitor.prober.end_of_measuring(schedule, ended, now)
    until = end else now
    if not schedule.report_measured(test, edit monitor.measured, until) { fail lost_place() }
    taken = if end is none {
      monitor.prober.sensor_if_due(schedule, @folder, ended, now)
    } else {
      none
    }

    (Look { until, is_last: end is not none, pause: poll_interval(schedule, test) }, taken)
  }))

  monitor.prober.end_turn(sensor)
  while monitor.measured.excursions.get(monitor.reported) is some(excursion) {
    @log("there's a break in its conditions: {describe_cause(excursion)}")
    monitor.reported += 1
  }

  look
}

fn describe_cause(excursion: Excursion) -> LogLine {
  air = excursion.cause else return "it went without a reading for over three intervals"
  "a reading of {air} was outside its ranges"
}

fn judge_readings(measured: Measured, end: Announcement) -> Verdict {
  claim if measured.has_break() { result is :broken(_, _) } else { result is :held }

  if measured.excursions.first() is some(first) { :broken(first, end) } else { :held }
}
