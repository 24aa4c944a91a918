// The folder through which the tests' processes agree, with no server.
//
//     ./             Whoever reads or changes the schedule holds this folder's lock.
//     schedule.json  The group and the queue.
//     tickets/N      Test N holds this file's lock, and keeps its command's footprint in it.
//     probes/N       The same for its probe, while it has the sensor.
//
// There's just one way to leave the schedule, which is to let go of the ticket's lock and leave no
// command running. Both are the kernel's word, so a crash is no special case, and no lock is ever
// stale.
import error
import io
import json { Json }
import ./boot { Uptime, read_boot_id, uptime }
import ./declaration { Test, Ticket }
import ./footprint
import ./schedule { Schedule }

const schedule_file = "schedule.json"
const tickets_folder = "tickets"
const probes_folder = "probes"

pub type SharedFolder { path: Path, folder: io.Folder, boot_id: Text }

// The schedule's times are uptimes, so they only have a meaning during the boot that it names.
data Saved { boot_id: Text, schedule: Schedule }

Saved is Json { is_saved = true }

// A test's place in the schedule. It lasts until every copy of `lock` is closed, and its command
// has gone.
pub type Place { pub readonly test: Test, pub readonly lock: io.File }

// The right to run a probe. It lasts until every copy of `lock` is closed, and the probe has gone.
pub type Sensor { pub readonly lock: io.File }

pub fn SharedFolder.open(path: Path) -> SharedFolder {
  folder = io.Folder.open_or_create(path)
  folder.make_folders(tickets_folder)
  SharedFolder { path, folder, boot_id: read_boot_id() }
}

// Puts a test at the back of the queue. `describe` is given its ticket and its time of arrival.
pub fn SharedFolder.join(self, describe: fn(Ticket, Uptime) -> Test) -> Place {
  @take_turn((edit schedule, now) => {
    test = describe(schedule.next_ticket, now)
    lock = @folder.open_to_write(ticket_file(test.ticket))
    lock.lock(wait: 0s)
    schedule.enqueue(test)
    Place { test, lock }
  })
}

// Brings the schedule up to date, lets `act` change it, and saves it before anyone else sees it.
// Every process does this for all the tests, so there's no leader to lose.
pub fn SharedFolder.take_turn<T: Owned, E>(
  self,
  act: fn(edit Schedule, Uptime) -> T fails E | io.Error,
) -> T {
  // The folder is locked, against readers too, before the schedule or the clock is read.
  claim before SharedFolder.load(_) { io.Folder.lock(_, _, false) returned _ } except [act]
  claim before uptime() { io.Folder.lock(_, _, false) returned _ } except [act]

  _lock = @folder.lock()
  @check_not_moved()
  saved = @load()
  var schedule = copy saved.schedule

  // Reading the clock under the lock keeps the turns' times in order.
  now = uptime()
  released = @remove_departed(edit schedule, now)
  @check_same_boot(saved.boot_id, schedule)
  if saved.boot_id != @boot_id { schedule.note_restart() }
  schedule.admit(now)
  result = act(edit schedule, now)
  if schedule != saved.schedule {
    schedule.note_occupancy(now)  // It's not worth a save of its own at every look.
    @folder.save(schedule_file, json.encode(Saved { boot_id: @boot_id, schedule }))
  }

  // The saved schedule never names a ticket whose file is gone.
  for ticket in released {
    if not schedule.tickets().has(ticket) { @folder.remove(ticket_file(ticket), durable: false) }
  }

  result
}

// Notes that the chamber was in use until now, if the test is in it and it has been set. Call it
// just before the test lets go of its place.
pub fn SharedFolder.note_leaving(self, test: Test) {
  // The file is replaced whole, so it can be read without the lock. A waiting test mustn't take a
  // turn, which could form a group around it.
  group = @load().schedule.group else return
  if group.phase is :set(_) and group.member(test) is not none {
    @take_turn((edit schedule, now) => schedule.note_occupancy(now))
  }
}

// Gives the sensor to a member, unless it's in use. Call it during a turn.
pub fn SharedFolder.take_sensor(self, ticket: Ticket, now: Uptime) -> Sensor? {
  // It's only given out if every earlier probe has just been found to have gone.
  claim if succeeds and result is not none {
    SharedFolder.is_in_use never returned true
      and SharedFolder.is_in_use never failed
      and io.File.lock(_, _, false) returned _
  }

  @folder.make_folders(probes_folder, durable: false)
  for earlier in @tickets_in(probes_folder) {
    if @is_in_use(@folder.open(probe_file(earlier)), now, wait: 0s) { return none }
    @folder.remove(probe_file(earlier), durable: false)
  }

  lock = @folder.open_to_write(probe_file(ticket), durable: false)
  lock.lock(wait: 0s)
  Sensor { lock }
}

// Returns the schedule without the tests that have gone, and the time. It changes nothing.
pub fn look(path: Path) -> (Schedule, Uptime) {
  claim before SharedFolder.load(_) { io.Folder.lock returned _ }

  shared = SharedFolder { path, folder: io.Folder.open_to_read(path), boot_id: read_boot_id() }
  _lock = shared.folder.lock(shared: true)
  saved = shared.load()
  var schedule = copy saved.schedule
  now = uptime()
  _ = shared.remove_departed(edit schedule, now)
  shared.check_same_boot(saved.boot_id, schedule)
  (schedule, now)
}

pub spec fn is_lock_file(path: Str) -> Bool {
  any ticket: Ticket { path == "tickets/{ticket}" or path == "probes/{ticket}" }
}

fn ticket_file(ticket: Ticket) -> Text { "{tickets_folder}/{ticket}" }
fn probe_file(ticket: Ticket) -> Text { "{probes_folder}/{ticket}" }

// Those that have a lock file there. Any other name is the user's, even one such as 0007.
fn SharedFolder.tickets_in(self, subfolder: Str) -> List<Ticket> {
  names = @folder.list_names(subfolder) catch io.Error { reason: :missing, .. } { [] }
  names.filter_map(name => {
    ticket = try name.to_int()
    if ticket >= 1 and name == "{ticket}" { ticket } else { none }
  })
}

fn SharedFolder.load(self) -> Saved {
  saved = @folder.read(schedule_file) catch io.Error { reason: :missing, .. } {
    return Saved { boot_id: @boot_id, schedule: Schedule.new() }
  }

  json.decode_saved<Saved>(saved) catch e { fail @damaged("the schedule can't be read: {e}") }
}

// Takes out the tests that have gone, and returns their tickets. If the lock files and the
// schedule disagree, there's no telling who is in the chamber, so it fails.
fn SharedFolder.remove_departed(self, edit schedule: Schedule, now: Uptime) -> List<Ticket> {
  claim after SharedFolder.is_held(_, ticket, _, _) returned false {
    Schedule.remove(_, ticket, _) called
  }

  scheduled = Set.of(schedule.tickets())
  with_files = Set.of(@tickets_in(tickets_folder))
  for ticket in scheduled {
    if not with_files.has(ticket) { fail @damaged("the lock file of test {ticket} is missing") }
  }

  var released = List<Ticket>()
  for ticket in with_files {
    // A process that was killed while it joined may take a moment to let go of its new ticket.
    if not @is_held(ticket, now, wait: if scheduled.has(ticket) { 0s } else { 1s }) {
      schedule.remove(ticket, now)
      released.push(ticket)
    } else if not scheduled.has(ticket) {
      fail @damaged("test {ticket} is alive, but the schedule doesn't have it")
    }
  }

  released
}

// New tests would make another folder at the same path, and then the chamber would have two
// schedules.
fn SharedFolder.check_not_moved(self) {
  if io.stat(@path) is some(named) and @folder.stat() is some(own) and named.is_same_file(own) {
    return
  }

  fail error.other("{@folder.name} was moved or removed while this test was using it")
}

// No test outlives a restart, so live tests from another boot are on another machine.
fn SharedFolder.check_same_boot(self, saved_boot_id: Str, live: Schedule) {
  if saved_boot_id != @boot_id and not live.tickets().is_empty() {
    fail error.other("another machine is using {@folder.name}, and all tests have to run on one")
  }
}

// A probe keeps its test's place, so no set command can run beside it.
fn SharedFolder.is_held(self, ticket: Ticket, now: Uptime, wait: Duration) -> Bool {
  claim if succeeds and not result {
    SharedFolder.is_in_use returned false
      and SharedFolder.is_in_use never returned true
      and SharedFolder.is_in_use never failed
  }

  if @is_in_use(@folder.open(ticket_file(ticket)), now, wait) { return true }
  probe = @folder.open(probe_file(ticket)) catch io.Error { reason: :missing, .. } { return false }
  @is_in_use(probe, now, wait)
}

fn SharedFolder.is_in_use(self, file: io.File, now: Uptime, wait: Duration) -> Bool {
  // A lock counts as free only if it could be taken, and not because the attempt went wrong.
  claim if succeeds and not result { io.File.lock returned _ }
  claim if succeeds and not result { footprint.has_remains returned false }
  claim before footprint.has_remains(_, _) { io.File.lock returned _ }

  file.lock(wait, shared: true) catch io.Error { reason: :busy, .. } { return true }
  footprint.has_remains(file, now)
}

fn SharedFolder.damaged(self, problem: LogLine) -> error.Error {
  error.other("{problem}. When no test is running, remove {@folder.name_of(schedule_file)}")
}
