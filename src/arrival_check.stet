// Finds a command that can't start when its test arrives, and not after hours in the queue.
part of commands

pub fn Commands.check(self) {
  check_program(@set_program)
  check_program(@test_program)
  if @probe_program is some(program) { check_program(program) }
}

fn check_program(program: Setting) {
  exec.check_exists(exec.any_program(program)) catch e {
    fail error.other("can't run {program}: {e}")
  }

  if script_fault(program) is some(fault) { fail error.other("can't run {program}: {fault}") }
}

// A file that can't be read or judged is left to its turn, since it may well run.
fn script_fault(program: Setting) -> LogLine? {
  path = try exec.which(program)
  var start = [u8(0); first_line.max_bytes]
  size = io.open(path).read_at(0, edit start) catch _ { return none }
  match first_line.read(start[..size]) {
    :unknown => none
    :no_interpreter => "it doesn't begin with a #! line that names a program"
    :needs(programs) => {
      for needed in programs {
        exec.check_exists(exec.any_program(needed)) catch e {
          if e is not :missing | :not_folder | :denied { continue }
          hint: LogLine = if needed.ends_with("\r") { ". It has Windows line endings" } else { "" }
          return "its #! line names {needed}: {e}{hint}"
        }
      }

      none
    }
  }
}
