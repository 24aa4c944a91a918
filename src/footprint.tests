import tasks
import unix { FakeProcess }
import ./samples { boot_id_file, booted_disk }

with Fs, Disk, FileInfo, FileControl = booted_disk(), Process = FakeProcess.new()

fn add_process(
  pid: Int,
  group: Int,
  start: Int,
  state: Str = "S",
  other_session: Bool = false,
  parent: Int = 1,
) {
  session = Process.identity().session + if other_session { 1 } else { 0 }
  io.make_folders("/proc/{pid}")
  io.save(
    "/proc/{pid}/stat",
    "{pid} (a) b) {state} {parent} {group} {session} 0 -1 0 0 0 0 0 0 0 0 0 20 0 1 0 {start} 0 0\n",
  )
}

// The command was process 500, which has gone.
fn killed_command() -> (Footprint, io.File) {
  file = io.open_to_write("ticket")
  var footprint = Footprint.begin(file)
  if each(true, false) { add_process(500, group: 500, start: 70) }
  footprint.follow(500, file)
  io.remove_tree("/proc/500")
  (footprint, file)
}

test "a live process in the command's group remains, whatever its number, and a zombie doesn't" {
  (_, file) = killed_command()
  add_process(501, group: 501, start: 71)
  state = each("R", "S", "D", "T", "Z")
  add_process(each(300, 502), group: 500, start: 72, state: state)
  expect has_remains(file, uptime() + 1h) == (state != "Z")
}

test "a command's start is the kernel's word, if that's later than it was about to start" {
  _ = tasks.sleep(1m)
  file = io.open_to_write("ticket")
  var footprint = Footprint.begin(file)
  expect footprint.start_time() == footprint.began

  (hundredths, later) = (footprint.began.ms() / 10, each(0, 800))
  add_process(500, group: 500, start: hundredths + later)
  footprint.follow(500, file)
  expect footprint.start_time()
    == if later == 0 { footprint.began } else { 10ms * (hundredths + 800) }
}

test "a new group that has the same number isn't taken for the command's" {
  (_, file) = killed_command()
  has_leader = each(true, false)
  if has_leader {
    add_process(500, group: 500, start: 9000, state: each("S", "Z"))
  }

  add_process(501, group: 500, start: 9001, other_session: not has_leader)
  expect not has_remains(file, uptime() + 1h)
}

test "nothing remains after a restart, whatever is in the file" {
  (_, file) = killed_command()
  add_process(501, group: 500, start: 71)
  Fs.files[boot_id_file] = copy "second\n".bytes
  if each(false, true) { file.resize(20) }
  expect not has_remains(file, 0s)
}

test "a command's end erases its footprint, unless its group lives on" {
  (footprint, file) = killed_command()
  lives_on = each(false, true)
  if lives_on { add_process(501, group: 500, start: 71) }
  footprint.end(file)
  add_process(502, group: 500, start: 72)
  expect has_remains(file, uptime()) == lives_on
}

test "a process that can't be read isn't taken to have gone" {
  (_, file) = killed_command()
  add_process(501, group: 500, start: 71)
  io.save("/proc/501/stat", "501 (a) S")
  expect has_remains(file, uptime() + 1h) fails error.Error(_)
}

test "the helper keeps the place while it lives, and no other parent or namesake does" {
  file = io.open_to_write("ticket")
  var footprint = Footprint.begin(file)
  is_helper = each(true, false)
  parent = if is_helper { Process.pid() } else { 1 }
  add_process(499, group: 499, start: 69, parent: parent)
  add_process(500, group: 500, start: 70, parent: 499)
  footprint.follow(500, file)
  io.remove_tree("/proc/500")
  expect has_remains(file, uptime() + 1h) == is_helper

  (start, state) = each<(Int, Str)>((69, "Z"), (9000, "S"))
  add_process(499, group: 499, start: start, state: state, parent: parent)
  expect has_remains(file, uptime()) == not is_helper
}

test "a command whose group was never noted counts as running while its helper stops it" {
  file = io.open_to_write("ticket")
  _ = Footprint.begin(file)
  _ = tasks.sleep(14s)
  expect has_remains(file, uptime()) and not has_remains(file, uptime() + 1s)
}
