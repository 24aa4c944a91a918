// How the scenes find out what became of a test, from its exit code and its record.
import json
import server/scenarios { HostProcess, read_file }

pub fn all_pass(processes: [HostProcess]) -> Bool {
  processes.all(process => process.wait_for_exit(2m) == 0)
}

pub fn has_record(name: Str) -> Bool { read_file("{name}.json") is not none }

fn record_text(name: Str) -> Text {
  read_file("{name}.json") else panic("that test has a record")
}

pub fn record_of(name: Str) -> json.Doc { json.parse(record_text(name)) }

pub fn has_field(name: Str, field: Str) -> Bool { record_text(name).contains("\"{field}\"") }

// Its group, and the whole seconds that it waited and that the chamber had settled.
pub fn timing_of(name: Str) -> (Int, F64, F64) {
  record = record_of(name)
  (
    record.at("group").int(),
    record.at("waited_seconds").float().floor(),
    record.at("settled_seconds").float().floor(),
  )
}

// Whether the record says that the command's end couldn't be told, and doesn't guess.
pub fn is_end_untold(name: Str) -> Bool {
  not has_field(name, "ran_seconds")
    and not has_field(name, "overran")
    and record_of(name).at("problem").text().contains("its command's end couldn't be told")
}

pub fn extent_of(name: Str, quantity: Str) -> (F64?, F64?) {
  record = record_of(name)
  extent = record.at("measured").at(quantity)
  (extent.at("low").float(), extent.at("high").float())
}

pub fn excursions_of(name: Str) -> List<(F64, F64)> {
  record_of(name)
    .at("measured")
    .at("excursions")
    .items()
    .map(span => (span.at("from_seconds").float(), span.at("to_seconds").float()))
}

pub fn companions_of(name: Str) -> Text {
  record_of(name)
    .at("companions")
    .items()
    .map(companion => copy companion.at("name").text())
    .join(" ")
}

// Of the tests that ran in one group, each lists the other or neither does.
pub fn expect_companions_agree(names: [Text]) {
  ran = names.filter(name => has_field(name, "exit_code"))
  for one in ran {
    for other in ran {
      if record_of(one).at("group").int() != record_of(other).at("group").int() { continue }
      expect companions_of(one).words().has(other) == companions_of(other).words().has(one)
    }
  }
}
