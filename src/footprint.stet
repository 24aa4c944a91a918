// How to find a command's processes once nobody holds its lock for them, as after SIGKILL to both
// this program and its helper, or to this program if the command had no room for the lock. It's
// kept in the lock's file while the command runs, which is the ticket's, or a probe's own.
import error
import io
import json { Json }
import unix { Process }
import ./boot { Uptime, read_boot_id, uptime }

// A command's helper isn't known until just after the start, or at all if the command ends at once.
// Until it's known, the command counts as running for this long, in which the helper can stop it.
const blind_time = 15s

pub type Footprint {
  boot_id: Text,
  began: Uptime,
  session: Int,
  group: Int? = none,
  leader_start: Int? = none,  // It's none if the command's first process had already gone.
  helper: Helper? = none,
}

// The process that tracks the command's tree. Unless it's killed, it outlives all of the others.
data Helper { pid: Int, start: Int }

Footprint is Json { is_saved = true }

// Says that a command is about to start.
pub fn Footprint.begin(lock_file: io.File) -> Footprint {
  footprint = Footprint {
    boot_id: read_boot_id(),
    began: uptime(),
    session: Process.identity().session,
  }

  footprint.save(lock_file)
  footprint
}

// Says that the command has started as that process, which leads a new group.
pub fn Footprint.follow(edit self, pid: Int, lock_file: io.File) {
  @group = pid
  if read_process(pid) is some(leader) {
    @leader_start = leader.start

    // If the helper has been killed already, the leader's parent is some other process.
    if read_process(leader.parent) is some(parent) and parent.parent == Process.pid() {
      @helper = Helper { pid: leader.parent, start: parent.start }
    }
  }

  @save(lock_file)
}

// When the command started, even if this process was suspended on the way there. Linux gives a
// process's start in hundredths of a second since the machine's.
pub fn Footprint.start_time(self) -> Uptime {
  max(@began, 10ms * (@leader_start else return @began))
}

// Erases it, unless the command has left something behind, as it can if only its helper was killed.
pub fn Footprint.end(self, lock_file: io.File) {
  if @has_live_group() { return }
  lock_file.resize(0)
  lock_file.sync()  // The test may now leave the schedule for good, so this mustn't come back.
}

// It's only read once the lock is free, so nobody sees it half written. It needn't outlast a power
// cut, since the processes won't.
fn Footprint.save(self, lock_file: io.File) {
  text = json.encode(self)
  lock_file.write_at(0, text)
  lock_file.resize(text.size)
}

// Whether anything may be left of the last command of a test that has let go of this file's lock.
pub fn has_remains(lock_file: io.File, now: Uptime) -> Bool {
  // The file is empty between commands, and may be garbled after a power cut.
  footprint = json.decode_saved<Footprint>(lock_file.read_all()) catch json.Error(_) {
    return false
  }

  if footprint.boot_id != read_boot_id() { return false }
  footprint.may_have_helper(now) or footprint.has_live_group()
}

fn Footprint.may_have_helper(self, now: Uptime) -> Bool {
  helper = @helper else return now - @began < blind_time
  read_process(helper.pid) is some(process) and process.start == helper.start and process.is_live
}

fn Footprint.has_live_group(self) -> Bool {
  group = @group else return false

  // Linux only gives a group's number to a new process once the whole group has gone.
  if read_process(group) is some(leader) and leader.start != @leader_start { return false }

  // A process may start another and end during the search, so it goes on until there are no new
  // ones.
  var seen = Set<Int>()
  loop {
    pids = io.list_names("/proc").filter_map(name => name.to_int()).filter(pid => not seen.has(pid))
    if pids.is_empty() { return false }

    // Every waiting test does this with the folder locked, so the likeliest come first.
    for pid in pids.sorted_by(it => (it < group, it)) {
      process = read_process(pid) else continue
      if process.is_live and process.group == group and process.session == @session { return true }
    }

    seen.extend(pids)
  }
}

// `start` tells apart the processes that have had one number. A zombie isn't live.
data ProcessStat { parent: Int, group: Int, session: Int, start: Int, is_live: Bool }

// Returns none if it has gone, or if /proc hides it from this user.
fn read_process(pid: Int) -> ProcessStat? {
  line = io.read("/proc/{pid}/stat") catch e {
    // One that goes in the middle of the read gives another error.
    if e.reason is :missing | :denied or not io.exists("/proc/{pid}") { return none }
    fail e
  }

  parse_stat(line) else fail error.other("can't make sense of /proc/{pid}/stat")
}

// See proc_pid_stat(5). The fields from the third on follow the name, which may contain anything.
fn parse_stat(line: [u8]) -> ProcessStat? {
  fields = (try line.cut_last(')').1).words().list()
  if fields.size < 20 { return none }
  threads = try fields[17].to_int()
  ProcessStat {
    parent: try fields[1].to_int(),
    group: try fields[2].to_int(),
    session: try fields[3].to_int(),
    start: try fields[19].to_int(),
    is_live: fields[0][0] is not 'Z' | 'X' or threads > 1,  // The state is just the first thread's.
  }
}
