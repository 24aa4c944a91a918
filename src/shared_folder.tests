import sim
import tasks
import unix { FakeProcess }
import ./footprint { Footprint }
import ./samples { boot_id_file, booted_disk, sample_test }

with Fs, Disk, FileInfo, FileControl = booted_disk(), Process = FakeProcess.new()

fn SharedFolder.join_at(self, temperature: Str) -> Place {
  @join((ticket, _) => sample_test(ticket, temperature, settle: 0s, duration: 1h))
}

fn SharedFolder.members(self) -> List<Ticket> {
  _ = tasks.sleep(2s)
  @take_turn((edit schedule, _) => schedule.members().map(member => member.test.ticket))
}

test "a test keeps its place until it lets go of its lock" {
  shared = SharedFolder.open("lab")
  cold = shared.join_at("-10")
  _hot = SharedFolder.open("lab").join_at("70")
  expect shared.members() == [1]

  _ = take cold
  expect shared.members() == [2] and io.list_names("lab/tickets") == ["2"]
}

fn SharedFolder.sensor_for(self, place: Place) -> Sensor? {
  @take_turn((edit _, now) => @take_sensor(place.test.ticket, now))
}

test "one test at a time has the sensor, and it leaves just one file behind" {
  shared = SharedFolder.open("lab")
  places = [shared.join_at("20"), shared.join_at("20")]
  sensor = shared.sensor_for(places[0])
  expect sensor is not none and places.all(place => shared.sensor_for(place) is none)

  _ = take sensor
  expect shared.sensor_for(places[1]) is not none and io.list_names("lab/probes") == ["2"]
}

test "a probe that outlives its test keeps the sensor and the place, by its lock or its footprint" {
  shared = SharedFolder.open("lab")
  killed = shared.join_at("20")
  other = shared.join_at("20")
  var sensor = shared.sensor_for(killed)
  _ = take killed
  if each(false, true) {
    _ = Footprint.begin((sensor.take() else panic("it was free")).lock)
  }

  expect shared.members() == [1, 2] and shared.sensor_for(other) is none

  _ = take sensor
  _ = tasks.sleep(15s)
  expect shared.members() == [2] and shared.sensor_for(other) is not none
}

// Names that are made of these are often numbers, or nearly.
table Piece | text: Str {
  zero      | "0"
  one       | "1"
  seven     | "7"
  huge      | "99999999999999999999"
  plus      | "+"
  minus     | "-"
  blank     | " "
  suffix    | ".csv"
  word      | "pt"
}

type Pieces = List<Piece> where 1 <= it.size <= 3

table Home | prefix: Str {
  top      | "lab/"
  tickets  | "lab/tickets/"
  probes   | "lab/probes/"
}

data Belonging { home: Home, name: Pieces, is_in_subfolder: Bool }

// Returns none if README.md keeps that name for the program.
fn Belonging.path(self) -> Text? {
  name = @name.map(piece => piece.text).join("")
  is_number = name.bytes.all(byte => byte.is_digit()) and not name.starts_with("0")
  if is_number and @home is not :top { return none }
  "{@home.prefix}{name}{if @is_in_subfolder { "/1" } else { "" }}"
}

test "whatever else is in the folder is left alone, and changes nothing" (mine: List<Belonging>) {
  var paths = List<Text>()
  for path in mine.filter_map(it => it.path()) {
    if paths.any(other => other.starts_with("{path}/") or path.starts_with("{other}/")) { continue }
    Fs.files[path] = copy path.bytes
    paths.push(path)
  }

  shared = SharedFolder.open("lab")
  first = shared.join_at("20")
  second = shared.join_at("20")
  expect shared.members() == [1, 2] and shared.sensor_for(first) is not none
  _ = take first
  expect shared.members() == [2] and shared.sensor_for(second) is not none
  expect look("lab").0.tickets() == [2]
  for path in paths { expect Fs.files.get(path) == path.bytes }
}

test "a test whose place couldn't be saved leaves nothing in the way" {
  shared = SharedFolder.open("lab")
  Fs.free_bytes = 0
  expect shared.join_at("-10") fails io.Error { reason: :full, .. }

  Fs.free_bytes = 1_000_000
  _hot = shared.join_at("70")
  expect shared.members() == [1]
}

test "a test that was killed while it joined is given a moment to let go of its ticket" {
  shared = SharedFolder.open("lab")
  tickets = tasks.map_index(2, role => {
    if role == 0 {
      _dying = io.lock("lab/tickets/1")
      _ = tasks.sleep(900ms)
      return 0
    }

    _ = tasks.sleep(100ms)
    shared.join_at("70").test.ticket
  })

  expect tickets == [0, 1]
}

test "nobody can take a turn while the folder is being looked at" {
  shared = SharedFolder.open("lab")
  _dying = io.lock("lab/tickets/1")  // The look waits a second for this.
  was_busy = tasks.map_index(2, role => {
    if role == 0 {
      _ = look("lab") catch _ { return false }
      return false
    }

    _ = tasks.sleep(500ms)
    _ = shared.folder.lock(wait: 0s) catch io.Error { reason: :busy, .. } { return true }
    false
  })

  expect was_busy[1]
}

test "a schedule that can't be read isn't taken for an empty one" {
  shared = SharedFolder.open("lab")
  _ = shared.join_at("-10")
  Fs.read.answer_next(:failed(:denied))
  expect shared.join_at("70") fails io.Error { reason: :denied, .. }
}

test "nobody is let in if a live test's files were removed" {
  shared = SharedFolder.open("lab")
  _cold = shared.join_at("-10")
  io.remove(each<Path>("lab/schedule.json", "lab/tickets/1"))
  expect shared.join_at("70") fails error.Error(_)
}

test "a folder that was moved aside isn't used, since new tests can't see it" {
  shared = SharedFolder.open("lab")
  _cold = shared.join_at("-10")
  io.rename("lab", "lab.old")
  if each(false, true) { _ = SharedFolder.open("lab") }
  expect shared.members() fails error.Error(_)
}

test "a damaged schedule is left alone, and removing it starts afresh" {
  shared = SharedFolder.open("lab")
  _ = shared.join_at("-10")
  io.save("lab/schedule.json", "\{")
  expect shared.join_at("70") fails error.Error(_)
  expect io.read_text("lab/schedule.json") == "\{"

  io.remove("lab/schedule.json")
  _hot = shared.join_at("70")
  expect shared.members() == [1]
}

test "a saved queue that's out of order counts as damaged" {
  shared = SharedFolder.open("lab")
  _places = [shared.join_at("-10"), shared.join_at("70")]
  saved = io.read_text("lab/schedule.json")
  swapped =
    saved.replace(`"ticket":1`, "@").replace(`"ticket":2`, `"ticket":1`).replace("@", `"ticket":2`)
  io.save("lab/schedule.json", swapped)
  expect shared.members() fails error.Error(_)
}

test "tests from another boot are refused while they live, and forgotten afterward" {
  cold = SharedFolder.open("lab").join_at("-10")
  Fs.files[boot_id_file] = copy "second\n".bytes
  shared = SharedFolder.open("lab")
  expect shared.join_at("70") fails error.Error(_)
  expect look("lab") fails error.Error(_)

  _ = take cold
  _hot = shared.join_at("70")
  expect shared.members() == [2]
}

test "a test finds itself in the saved schedule, whatever it declared" (declared: Test) {
  shared = SharedFolder.open("lab")
  place = shared.join((ticket, arrived) => Test { ..declared, ticket, arrived })
  expect shared.take_turn((edit schedule, _) => copy schedule.waiting) == [place.test]
}

test "the longest times are saved exactly" {
  time = (1 << 60) * 1us - each(0us, 1us, 123_457us)
  shared = SharedFolder.open("lab")
  place = shared.join((ticket, _) => sample_test(ticket, "20", settle: time, duration: time))
  expect shared.take_turn((edit schedule, _) => copy schedule.waiting) == [place.test]
}

// A test has set the chamber, and has been in it for an hour since.
fn SharedFolder.occupy(self) -> Place {
  place = @join_at("20")
  expect @members() == [place.test.ticket]
  @take_turn((edit schedule, now) => {
    _ = schedule.next_step(place.test, now)
    schedule.confirm_setting(place.test, now)
  })

  _ = tasks.sleep(1h)
  place
}

// For how long the chamber may have been empty.
fn SharedFolder.time_empty(self) -> Duration? {
  @take_turn((edit schedule, now) => schedule.occupied_at.map(at => now - at))
}

test "the chamber is empty from when its last member left, or if unknown, the last change" {
  sim.set_max_delay(0ms)
  shared = SharedFolder.open("lab")
  place = shared.occupy()
  is_killed = each(false, true)
  if not is_killed { shared.note_leaving(place.test) }
  _ = take place
  _ = tasks.sleep(10m)
  for _ in 0..2 {
    expect shared.time_empty() == if is_killed { 70m } else { 10m }
  }
}

test "a restart leaves no telling for how long the chamber has been empty" {
  shared = SharedFolder.open("lab")
  _ = shared.occupy()
  Fs.files[boot_id_file] = copy "second\n".bytes
  for _ in 0..2 { expect SharedFolder.open("lab").time_empty() is none }
}

test "neither a look nor a waiting test's leaving saves anything" {
  shared = SharedFolder.open("lab")
  var member: Place? = shared.occupy()
  cold = shared.join_at("-10")
  saved = io.read_text("lab/schedule.json")
  expect shared.members() == [1]
  if each(false, true) { _ = member.take() }
  shared.note_leaving(cold.test)
  expect io.read_text("lab/schedule.json") == saved
}
