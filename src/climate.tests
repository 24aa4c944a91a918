import ./samples { tolerance }

test "a range is two values or one" {
  expect Range.read("20..25.5") == Range { low: 20.0, high: 25.5 }
  expect Range.read("-25..-10") == Range { low: -25.0, high: -10.0 }
  expect Range.read("23") == Range { low: 23.0, high: 23.0 }
}

test "anything else is refused, and never rounded" {
  expect Range.read(each("", "..", "20..", "..20", "25..20", "1..2..3", "20,5", "20.25", "hot"))
    is none
  expect Range.read(each("0...5", "20-25", "99999999999999999999")) is none
}

test "a range reads back from its text" (original: Range) {
  expect Range.read("{original}") == original
}

test "ranges that only touch still overlap" {
  expect tolerance("20..25", "40..60").overlap(tolerance("25..30", "0..40"))
    == tolerance("25", "40")
}

test "both the temperature and the humidity have to overlap" {
  mild = tolerance("20..25", "40..60")
  expect mild.overlap(tolerance("25.1..30", "40..60")) is none
  expect mild.overlap(tolerance("20..25", "60.1..90")) is none
}

test "each value stays where it was if it can, and otherwise goes to the middle" {
  mild = tolerance("20..25", "40..60")
  expect mild.choose(none) == Conditions { temperature: 22.5, humidity: 50.0 }
  expect mild.choose(Conditions { temperature: 70.0, humidity: 41.0 })
    == Conditions { temperature: 22.5, humidity: 41.0 }
}

test "a margin is two values, and neither is negative or rounded" {
  expect Margin.read("0.5,3") == Margin { temperature: 0.5, humidity: 3.0 }
  expect Margin.read(each("", "1", "1,", ",1", "-1,0", "0,-0.1", "0.25,0", "1,2,3")) is none
}

test "a margin narrows both ends of both ranges, down to a single setting" {
  mild = tolerance("20..25", "40..60")
  expect mild.narrowed(Margin { temperature: 0.5, humidity: 3.0 })
    == tolerance("20.5..24.5", "43..57")
  expect mild.narrowed(Margin { temperature: 2.5, humidity: 10.0 }) == tolerance("22.5", "50")
  excess = each<Level>(0.1, 900_000_000_000_000_000.0)
  expect mild.narrowed(Margin { temperature: 2.5 + excess, humidity: 0.0 }) is none
  expect mild.narrowed(Margin { temperature: 0.0, humidity: 10.0 + excess }) is none
}
