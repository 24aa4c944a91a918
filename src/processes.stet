// Starts a command, watches it and stops it, so that none of its processes can outlive the test's
// place.
part of commands

// How often a command is seen to be still running.
const sighting_interval = 100ms

// The processes that a command leaves behind, such as a `tee` of its output, have this long to end
// by themselves. Then they get SIGTERM, and after the grace period, SIGKILL.
const linger = 2s
const grace = 10s

fn run(program: Setting, arguments: [Text], options: exec.Start, lock: io.File) -> Outcome {
  claim before wait_for(_, _) { Footprint.follow returned _ }

  (child, footprint) = launch(program, arguments, options, lock)
  outcome = wait_for(child, footprint.start_time())
  erase(footprint, lock)
  outcome
}

fn launch(
  program: Setting,
  arguments: [Text],
  options: exec.Start,
  lock: io.File,
) -> (exec.Child, Footprint) {
  // The lock's file says so before a command starts, and names its group before it's left to run.
  claim before start(_, _, _, _) { Footprint.begin returned _ }
  claim if succeeds { Footprint.follow returned _ }

  var footprint = Footprint.begin(lock)
  child = start(program, arguments, options, lock) catch e {
    erase(footprint, lock)
    fail e
  }

  tasks.uncanceled(forever, () => footprint.follow(Exec.pid(child), lock))
  (child, footprint)
}

// A footprint that stays is checked by the next test, so this isn't worth losing a result for.
fn erase(footprint: Footprint, lock: io.File) {
  tasks.uncanceled(forever, () => footprint.end(lock)) catch e {
    Log.line("chamber: can't note that the command has ended: {e}")
  }
}

// A tree ends only when all of the command's descendants have, and keeps its copy of the lock until
// then, even if this process is killed. It gets none if that would cost it a caller's descriptor.
fn start(program: Setting, arguments: [Text], options: exec.Start, lock: io.File) -> exec.Child {
  :ok(lock_copy) = Exec.from_file(lock.handle, 0) else fail error.other("can't pass on the lock")
  to_pass = if options.passes_inherited_fds { descriptors.inherited() } else { [] }
  lock_number = descriptors.room_for_lock(to_pass)
  in_tree = exec.Start {
    ..options,
    error: :inherit,
    group: :tree(linger),
    ends_group: :after(grace),
    parent_death_signal: :term,
    extra_fds: if lock_number is none { [] } else { [lock_copy.id()] },
    first_extra_fd: lock_number else options.first_extra_fd,
  }

  match exec.start(exec.any_program(program, arguments), in_tree) {
    :started(child) => child
    :not_runnable => fail error.other("can't run {program}: it isn't a program")
    :failed(cause) => fail error.other("can't run {program}: {cause}")
  }
}

// If this program is asked to stop, it asks the child to, and gives it as long as it needs: a test
// may have to ramp down a load. A child that needs the terminal is asked to stop too, since it can
// never go on, and would keep the chamber for ever.
fn wait_for(child: exec.Child, began: Uptime) -> Outcome {
  Exec.defer_reaping(child, true)  // Leftovers can only be asked about until it's collected.
  var seen_running: Uptime = began
  event = watch(child, edit seen_running)
  tasks.uncanceled(forever, () => {
    var needs_terminal = event is :needs_terminal
    if event is not :ended {
      // A suspended child has to go on to see the signal.
      for signal in [unix.SignalKind.term, :cont] { send(child, signal) }
      while watch(child, edit seen_running) is :needs_terminal {
        needs_terminal = true
        send(child, :kill)
      }
    }

    timing = Timing { began, seen_running, seen_ended: uptime() }
    leftovers: Trouble? = if Exec.killed_leftovers(child) { :leftovers } else { none }
    trouble: Trouble? = if needs_terminal { :terminal } else { leftovers }
    Outcome { ending: collect(child), trouble, timing }
  })
}

type Event = ended | needs_terminal | interrupted

// A command is in the terminal's background, so the kernel suspends it if it uses the terminal.
// One that a person has suspended may still be resumed.
fn watch(child: exec.Child, edit seen_running: Uptime) -> Event {
  loop {
    // The clock comes first, since this program may be suspended at any point.
    now = uptime()
    match tasks.limit_waits(sighting_interval, () => Exec.wait(child)) {
      :exited(_) | :killed(_) | :closed => return :ended
      :stopped(signal) => if unix.SignalKind.of_number(signal) is some(:ttin | :ttou) {
        return :needs_terminal
      }
      :timed_out | :canceled if not tasks.is_canceled() => if not Exec.has_ended(child) {
        seen_running = now
      }
      :timed_out | :canceled | :malformed => return :interrupted
    }
  }
}

fn send(child: exec.Child, signal: unix.SignalKind) {
  while Exec.signal(child, signal, group: true) is :failed(cause) and not Exec.has_ended(child) {
    Log.line("chamber: can't signal the command, and will try again: {cause}")
    _ = tasks.sleep(5s)
  }
}

fn collect(child: exec.Child) -> Ending {
  Exec.defer_reaping(child, false)
  match exec.wait_for_end(child) {
    :exited(code) => :exited(code)
    :killed(signal) => :killed(signal)
    :timed_out => panic("nothing cuts this wait short")
    :gone => panic("a child is collected only once")
  }
}
