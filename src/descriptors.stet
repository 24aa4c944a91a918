// Where a command gets its copy of the ticket's lock. Passing it closes every descriptor between it
// and the standard streams, so it has to go below all of those that the caller gave this program.
import error
import io

// Above the descriptors that scripts commonly use.
const usual_for_lock = 100

// A script may write to one of those below this, to see whether its caller has opened it.
const lowest_for_lock = 10

const close_on_exec = 0x80000

// Returns none if there's no room. The test's footprint then keeps its place by itself.
pub fn room_for_lock(inherited: [Int]) -> Int? {
  claim if result is some(number) {
    number >= 10 and every other in inherited { number < other }
  }

  claim if every other in inherited { other > 100 } { result == 100 }

  lowest = inherited.min() else return usual_for_lock
  if lowest > lowest_for_lock { min(lowest - 1, usual_for_lock) } else { none }
}

// Those above the standard streams that the caller left open. This program's own close on exec.
pub fn inherited() -> List<Int> {
  names = io.list_names("/proc/self/fdinfo") catch io.Error { reason: :missing, .. } { [] }
  var numbers = List<Int>()
  for number in names.filter_map(name => name.to_int()).filter(it => it > 2) {
    // The one that was used for the listing has been closed.
    info = io.read("/proc/self/fdinfo/{number}") catch io.Error { reason: :missing, .. } {
      continue
    }

    flags =
      parse_flags(info) else fail error.other("can't make sense of /proc/self/fdinfo/{number}")
    if (flags & close_on_exec) == 0 { numbers.push(number) }
  }

  numbers
}

fn parse_flags(info: [u8]) -> Int? {
  (try info.cut_bytes("flags:").1).cut('\n').0.trim().parse_digits(8)
}

expect parse_flags("pos:\t0\nflags:\t02004002\nmnt_id:\t17\n") == close_on_exec + 0x802
