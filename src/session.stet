// One test's visit to the chamber, from joining the queue to its final record.
part monitoring

import error
import exec { Exec }
import io
import tasks
import ./boot { Uptime, uptime }
import ./climate { Conditions, Tolerance }
import ./commands { Commands }
import ./declaration { Narrowing, Probing, Test }
import ./group { Group, Stay, Step }
import ./measured { Excursion, Measured }
import ./outcome { Ending, Outcome, Trouble, end_precision }
import ./prober { Prober }
import ./readings { Reading }
import ./record { Record }
import ./schedule { Schedule }
import ./shared_folder { Place, SharedFolder }

// What a script declares about its test.
pub data Request {
  name: Text,
  tolerance: Tolerance,
  settle: Duration,
  duration: Duration,
  narrowing: Narrowing?,
  probing: Probing?,
  reuse: Duration?,
}

// Nothing announces that a lock has been released, so a waiting test keeps looking. Each look tries
// every test's lock, so a crowd looks less often, or it would keep the folder locked all the time.
// The members with probes have to keep their intervals, however long the queue is.
fn poll_interval(schedule: Schedule, test: Test) -> Duration {
  probing = schedule.members().filter(member => member.test.probing is not none)
  is_probing = probing.any(member => member.test == test)
  max(200ms, 10ms * if is_probing { probing.size } else { schedule.tickets().size })
}

type Session {
  folder: SharedFolder,
  place: Place,
  commands: Commands,
  record: Record,
  record_path: Path,
  records_folder: Path?,     // if the record is in the shared folder
  first_stay: Stay? = none,  // if it has returned to the queue (see companions.stet)
}

// The record goes in the shared folder, unless `record_file` names another place.
pub fn run(dir: Path, record_file: Path?, request: Request, take commands: Commands) -> Ending {
  // No command's processes are stopped without a word in the record.
  claim after Exec.killed_leftovers(_) returned true { Record.note_problem called }

  // The test runs only at a setting that it accepts, and on the schedule's word about what it
  // declared.
  claim before Commands.run_test(_, setting, _, _) {
    request.tolerance.allows(setting)
      and last Schedule.next_step(_, test, _) returned :start(_)
      and is_declared(test, request)
  }

  folder = SharedFolder.open(dir)
  place = join(folder, request)
  record = Record.new(place.test, Clock.now())
  record_path: Path = record_file else "{dir}/records/{record.file_name()}"
  records_folder: Path? = if record_file is none { "{dir}/records" } else { none }
  var session = Session { folder, place, commands, record, record_path, records_folder }

  // This finds a bad path before the wait, and not after it.
  check_has_path(record_path)
  session.save_record()
  session.log(
    "waiting with ticket {session.place.test.ticket}, and its record is {record_path.display()}"
  )
  ending = session.visit() catch e {
    session.record.close_with_failure("{e}", uptime() - session.place.test.arrived)
    session.save_record() catch unsaved { session.log("its record is out of date: {unsaved}") }
    session.note_leaving()
    fail e
  }

  session.note_leaving()
  ending
}

// The test is given its record's real path. /dev/stdout may have none, though it can be written.
fn check_has_path(record: Path) {
  if not io.exists(record) { return }
  _ = io.real_path(record) catch io.Error { reason: :missing, .. } {
    fail error.other(
      "{record.display()} can't be the record: it's a pipe, a socket or a deleted file"
    )
  }
}

fn join(folder: SharedFolder, request: Request) -> Place {
  claim if succeeds { is_declared(result.test, request) }

  Request { name, tolerance, settle, duration, narrowing, probing, reuse } = request
  folder.join((ticket, arrived) => Test {
    ticket,
    name,
    tolerance,
    settle,
    duration,
    arrived,
    narrowing,
    probing,
    reuse,
  })
}

spec fn is_declared(test: Test, request: Request) -> Bool {
  test.tolerance == request.tolerance
    and test.settle == request.settle
    and test.narrowing == request.narrowing
    and test.probing == request.probing
    and test.reuse == request.reuse
}

fn Session.visit(edit self) -> Ending {
  // Each command runs only when the schedule has just said so, and with the setting that it gave.
  claim before Commands.run_test(_, setting, _, _) {
    last Session.next_step returned (step, _) and step == :start(setting)
  }

  claim before Commands.set_chamber(_, setting, _) {
    last Session.next_step returned (step, _) and step == :set_chamber(setting)
  }

  claim before Commands.run_test(_, setting, _, _) {
    (old @place.test).tolerance.allows(setting)
      and last Schedule.next_step(_, test, _) returned :start(_)
      and test == old @place.test
  }

  // Its set command only ever asks for a setting that this test accepts.
  claim before Commands.set_chamber(_, setting, _) { (old @place.test).tolerance.allows(setting) }
  claim never uses programs except [Commands.set_chamber, Commands.run_test, Commands.probe]

  // Each command is tied to this test's ticket, to keep its place while its processes live.
  claim before Commands.run_test(_, _, _, lock) { identical(lock, old @place.lock) }
  claim before Commands.set_chamber(_, _, lock) { identical(lock, old @place.lock) }

  // The record has its conditions and its wait before the test runs.
  claim before Commands.run_test(_, _, _, _) { Record.note_start called }

  // A test only ends well if it still had its place after its command had ended.
  claim if succeeds {
    Session.own_group never failed and Session.save_record never failed
  }

  claim after Commands.run_test(_, _, _, _) returned _ { Session.own_group called }

  // With a probe, it only ends well if the schedule never told it of a break, and was asked once
  // the command had ended.
  claim if succeeds and (old @place.test).probing is not none {
    Session.finish_measuring returned _
      and every Schedule.report_measured(_, _, own, _) returned _ { not own.has_break() }
  }

  claim before Session.finish_measuring(_, _, _) { Commands.run_test returned _ }

  // If it fails, its caller notes the problem.
  claim if succeeds {
    after Exec.killed_leftovers(_) returned true { Record.note_problem called }
  }

  // Settling never starts after a set command that failed.
  claim before Session.confirm_setting(_) { last Commands.set_chamber returned 0 }

  // It only returns to the queue after its set command has refused a setting that isn't its middle.
  claim before Schedule.return_to_queue(_, test, _) {
    last Commands.set_chamber(_, setting, _) returned code
      and code != 0
      and test == old @place.test
      and setting != test.tolerance.middle()
  }

  var prober = Prober.new(@place.test)
  setting = @wait_for_start(edit prober)
  group = @note_start(setting)
  (outcome, verdict) = if @place.test.probing is none {
    @run_unmonitored(setting)
  } else {
    measured = group.member(@place.test)?.measured else fail lost_place()
    @run_monitored(setting, Monitor { prober, measured })
  }

  @conclude(outcome, verdict)
  @save_record()
  outcome.ending
}

// Returns the group that the test starts in.
fn Session.note_start(edit self, setting: Conditions) -> Group {
  group = @own_group()
  @record.note_start(@place.test, group, Clock.now())
  @record.note_companions(@first_stay)
  @save_record()
  @log("starting at {setting}")
  group
}

// Whether a test had its conditions for as long as it ran.
type Verdict =
  | held
  | broken(first: Excursion, end: Announcement)
  | unknown(why: LogLine)  // It couldn't confirm its place, or finish measuring.

fn Session.run_unmonitored(edit self, setting: Conditions) -> (Outcome, Verdict) {
  finish = @run_test(setting)
  @note_end(finish)
  @confirm_place() catch e { return (finish.outcome, :unknown("{e}")) }
  (finish.outcome, :held)
}

data Finish { outcome: Outcome, was_interrupted: Bool }

fn Session.run_test(self, setting: Conditions) -> Finish {
  outcome = @commands.run_test(setting, io.real_path(@record_path), @place.lock)
  Finish { outcome, was_interrupted: tasks.is_canceled() }
}

fn Session.note_end(edit self, finish: Finish) {
  Outcome { ending, trouble, timing } = finish.outcome
  @record.note_end(ending, timing.ran(), finish.was_interrupted)
  @log("the test {ending}")
  if trouble is some(:leftovers) { @report("the test {Trouble.leftovers.message}") }
  if timing.ran() is none {
    @report("its command's end couldn't be told, since chamber was suspended or held up")
  }
}

// Ends the test's stay, and fails if its own exit code mustn't be passed on.
//
// The order here decides the wording of the record's `problem`, which lists the latest first. So it
// begins with the failure, goes on with what's reported here, and ends with what `note_end`
// reported. Only the first failure is told: an unknown verdict hides a use of the terminal, and
// that hides a break.
fn Session.conclude(edit self, outcome: Outcome, verdict: Verdict) {
  claim succeeds == (verdict is :held and outcome.trouble is not some(:terminal))

  @end_stay() catch e {
    // An unknown verdict most likely has the same cause, and is about to be told.
    if verdict is not :unknown(_) { @report("its companions may be incomplete: {e}") }
  }

  match (verdict, outcome.trouble) {
    (:unknown(why), _) => fail error.other(why)
    // It didn't get to finish, so its exit code says nothing about the meter.
    (_, some(:terminal)) => fail error.other("the test {Trouble.terminal.message}")
    (:broken(first, end), _) => {
      if end is :too_late {
        @report("chamber was held up as its command ended, so later readings may have counted")
      }

      fail error.other("there was a break in its conditions: {describe_cause(first)}")
    }
    (:held, _) => {}
  }
}

// Sets the chamber on the way, if that falls to this test.
fn Session.wait_for_start(edit self, edit prober: Prober) -> Conditions {
  claim if succeeds { Exec.killed_leftovers never returned true }

  loop {
    (step, pause) = @next_step(edit prober)
    match step {
      :await_readings(patience_left) if prober.must_probe() => {
        tasks.limit_waits(patience_left, () => @probe(edit prober))
        if tasks.is_canceled() { fail error.other("interrupted while waiting") }
      }
      :wait | :await_readings(_) => if tasks.sleep(pause) is not :woke {
        fail error.other("interrupted while waiting")
      }
      :set_chamber(setting) => @set_chamber(setting)
      :start(setting) => return setting
      :out_of_patience(latest) => fail error.other(unsettled(latest))
      :give_up => fail error.other("the schedule no longer has this test. Was its folder emptied?")
    }
  }
}

fn Session.probe(self, edit prober: Prober) {
  prober.probe(@commands) catch e { @log("there's no reading: {e}") }
}

fn unsettled(latest: Reading?) -> LogLine {
  reading = latest else return "it ran out of patience, with no reading"
  "it ran out of patience before the readings had settled. The latest was {reading.air}"
}

// A failure only ends this test if it can't be put down to the other tests' ranges.
fn Session.set_chamber(edit self, setting: Conditions) {
  claim after Commands.set_chamber(_, _, _) returned code {
    code == 0 or setting == @place.test.tolerance.middle() or Session.return_to_queue called
  }

  // If it stays in the group, then the chamber has been set.
  claim if succeeds {
    Session.confirm_setting called or Session.return_to_queue called
  }

  @log("setting the chamber to {setting}")
  code = @commands.set_chamber(setting, @place.lock)
  if code == 0 { return @confirm_setting() }

  problem: LogLine = "the set command {Ending.exited(code)}"
  if setting == @place.test.tolerance.middle() { fail error.other(problem) }
  @log("{problem}, so the test returns to the queue")
  @return_to_queue()
}

// Also returns how long to wait before looking again.
fn Session.next_step(self, edit prober: Prober) -> (Step, Duration) {
  // Nobody acts on a step that the others can't see.
  claim if succeeds { io.Folder.save never failed }

  (step, pause, sensor) = @folder.take_turn((edit schedule, now) => {
    prober.hand_in(edit schedule, now)
    next = schedule.next_step(@place.test, now)
    is_settling = next is :await_readings(_)
    taken = if is_settling { prober.sensor_if_due(schedule, @folder, none, now) } else { none }
    (next, poll_interval(schedule, @place.test), taken)
  })

  prober.end_turn(sensor)
  (step, pause)
}

fn Session.confirm_setting(self) {
  @folder.take_turn((edit schedule, now) => schedule.confirm_setting(@place.test, now))
}

fn Session.return_to_queue(edit self) {
  @first_stay = @folder.take_turn((edit schedule, now) => {
    stay = schedule.end_stay(@place.test, now)
    schedule.return_to_queue(@place.test, now)
    stay
  })
}

// Gives the record its companions for good.
fn Session.end_stay(edit self) {
  tasks.uncanceled(forever, () => @folder.take_turn((edit schedule, now) => {
    @record.note_companions(schedule.end_stay(@place.test, now))
  }))
}

// The group that told this test to start. If an older schedule was put back, the test may have
// been admitted again, but that group never started it.
fn Session.own_group(self) -> Group {
  claim if succeeds { result.members.any(member => member.test == @place.test) }
  claim if succeeds { result.member(@place.test)?.started is not none }

  group = @folder.take_turn((edit schedule, _) => copy schedule.group)
  if group is some(own) and own.member(@place.test)?.started is not none { return own }
  fail lost_place()
}

// Fails if the test no longer has its place. Even an interrupted test finds that out.
fn Session.confirm_place(self) { _ = tasks.uncanceled(forever, () => @own_group()) }

fn lost_place() -> error.Error {
  error.other("the schedule no longer has this test, so its conditions may have been changed")
}

// Without this the next group may have to settle afresh, which isn't worth losing a result for, or
// waiting long.
fn Session.note_leaving(self) {
  tasks.uncanceled(5s, () => @folder.note_leaving(@place.test)) catch _ {}
}

// An interrupted test gets its record too, and so does one whose shared folder was emptied.
fn Session.save_record(self) {
  tasks.uncanceled(forever, () => {
    if @records_folder is some(folder) { io.make_folders(folder) }
    io.save(@record_path, @record.to_json())
  })
}

// For a problem that doesn't change the exit code.
fn Session.report(edit self, problem: LogLine) {
  @log(problem)
  @record.note_problem("{problem}")
}

fn Session.log(self, message: LogLine) { Log.line("chamber: {@place.test.name}: {message}") }
