// What the start of an executable file says about how Linux will run it.
import system

// Linux reads this much of the file.
pub const max_bytes = 256

pub type Launch =
  | needs(programs: List<Text>)  // A name with no slash is looked up in PATH.
  | no_interpreter
  | unknown  // It's compiled, or only trying it can tell.

pub fn read(start: [u8]) -> Launch {
  (line, rest) = start.cut('\n')
  if line.has(0) { return :unknown }
  words = line.strip_prefix("#!") else return :no_interpreter
  if rest is none and start.size >= max_bytes { return :unknown }

  // A carriage return isn't blank, and all that follows the interpreter is one argument.
  blank = ascii_set(" \t")
  trimmed = words.trim_chars(blank)
  name_end = trimmed.find_in(blank) else trimmed.size
  interpreter = system.decode_file_name(trimmed[..name_end])
  argument = system.decode_file_name(trimmed[name_end..].trim_chars(blank))
  if interpreter.is_empty() { return :no_interpreter }

  // Linux doesn't look in PATH, but env does, unless it's given an option or a variable.
  path = if interpreter.has('/') { copy interpreter } else { "./{interpreter}" }
  is_program = not (argument.is_empty() or argument.starts_with("-") or argument.has('='))
  if path is "/usr/bin/env" | "/bin/env" and is_program {
    :needs([path, argument])
  } else {
    :needs([path])
  }
}

expect read("#! /bin/sh -e\n") == :needs(["/bin/sh"])
expect read("#!/usr/bin/env python3\r\n") == :needs(["/usr/bin/env", "python3\r"])
expect read("#!/usr/bin/env LANG=C\n") == :needs(["/usr/bin/env"])
expect read("") == :no_interpreter
