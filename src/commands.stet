// The programs that a test names, and what the set command and the test's own command are given.
// This module, with its parts, is the only one that package.stet lets run a program.
part arrival_check, probe_command, processes

import error
import exec
import io
import net { Net }
import system
import tasks
import unix { Terminal }
import ./boot { Uptime, uptime }
import ./climate { Conditions }
import ./descriptors
import ./first_line
import ./footprint { Footprint }
import ./outcome { Ending, Outcome, Timing, Trouble }
import ./readings { Air }
import ./shared_folder { Sensor }

pub data Commands {
  set_program: Setting,
  probe_program: Setting?,
  test_program: Setting,
  test_arguments: List<Text>,
}

// Returns the set command's exit code, which is 0 if the chamber has reached the setting. Fails if
// the command was interrupted, was killed or had to be stopped.
pub fn Commands.set_chamber(self, setting: Conditions, place_lock: io.File) -> Int {
  claim if succeeds {
    last wait_for returned Outcome { ending: :exited(code), trouble: none, .. } and code == result
  }

  claim if succeeds { Exec.killed_leftovers called }

  // Standard output belongs to the test, so this prints on standard error, if there is one.
  output: exec.Stdio = if Exec.standard_stream(:error) is :ok(errors) {
    :conn(errors)
  } else {
    :discard
  }

  arguments: List<Text> = ["{setting.temperature}", "{setting.humidity}"]
  outcome = run(@set_program, arguments, exec.Start { output }, place_lock)
  if tasks.is_canceled() { fail error.other("interrupted while setting the chamber") }
  match (outcome.ending, outcome.trouble) {
    (:exited(code), none) => code
    // What was stopped may have been in the middle of changing the conditions.
    (:exited(0), some(trouble)) => fail error.other("the set command {trouble.message}")
    (_, some(:terminal)) => fail error.other("the set command {Trouble.terminal.message}")
    (ending, _) => fail error.other("the set command {ending}")
  }
}

pub fn Commands.run_test(self, setting: Conditions, record: Str, place_lock: io.File) -> Outcome {
  // It always finds out whether any of the test's processes had to be stopped.
  claim if succeeds { Exec.killed_leftovers called }

  options = exec.Start {
    // The test is in the terminal's background, where a read would suspend it.
    input: if Terminal.is_terminal(:input) { :discard } else { :inherit },
    output: :inherit,
    passes_inherited_fds: true,
    env: [
      exec.Variable { name: "CHAMBER_TEMPERATURE", value: "{setting.temperature}" },
      exec.Variable { name: "CHAMBER_HUMIDITY", value: "{setting.humidity}" },
      exec.Variable { name: "CHAMBER_RECORD", value: record },
    ],
  }

  run(@test_program, @test_arguments, options, place_lock)
}
