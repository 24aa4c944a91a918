// One test's visit to the chamber, from joining the queue to the end of its command.
import error
import tasks
import ./climate { Conditions, Tolerance }
import ./commands { Commands, Ending }
import ./group { Step, Test }
import ./shared_folder { Place, SharedFolder }

// What a script declares about its test.
pub data Request { name: Text, tolerance: Tolerance, settle: Duration, duration: Duration }

// Nothing announces that a lock has been released, so a waiting test looks this often.
const poll_interval = 200ms

pub fn run(folder: SharedFolder, request: Request, commands: Commands) -> Ending {
  Request { name, tolerance, settle, duration } = request
  place =
    folder.join((ticket, arrived) => Test { ticket, name, tolerance, settle, duration, arrived })
  Log.line("chamber: {name}: waiting, with ticket {place.test.ticket}")

  setting = wait_for_start(folder, place, commands)
  Log.line("chamber: {name}: starting at {setting}")
  commands.run_test(setting, place.lock)
}

// Sets the chamber on the way, if that falls to this test.
fn wait_for_start(folder: SharedFolder, place: Place, commands: Commands) -> Conditions {
  loop {
    match next_step(folder, place) {
      :wait => if tasks.sleep(poll_interval) is not :woke {
        fail error.other("interrupted while waiting")
      }
      :set_chamber(setting) => {
        Log.line("chamber: {place.test.name}: setting the chamber to {setting}")
        commands.set_chamber(setting, place.lock)
        confirm_setting(folder, place)
      }
      :start(setting) => return setting
    }
  }
}

fn next_step(folder: SharedFolder, place: Place) -> Step {
  folder.take_turn((edit schedule, now) => schedule.next_step(place.test.ticket, now))
}

fn confirm_setting(folder: SharedFolder, place: Place) {
  folder.take_turn((edit schedule, now) => schedule.confirm_setting(place.test.ticket, now))
}
