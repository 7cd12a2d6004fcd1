import ./desks { hour }

fn permanent(value: Str) -> Permanent { Permanent { value: value.bytes, text: value.bytes } }

fn override(value: Str, until: Int) -> Override {
  text = "{value} # expires {until}"
  Override {
    value: value.bytes,
    text: text.bytes,
    expiry: "{until}".bytes,
    until: hour(until),
    dated_text: text.bytes,
  }
}

fn stacked(base: Base, overrides: [Override]) -> Stack {
  var stack = Stack.new(base)
  for each in overrides { expect stack.see_override(each, hour(0)) == :started }
  stack
}

test "overlapping overrides unwind one at a time, each at its exact time" {
  var stack = stacked(:line(permanent("21")), [override("24", 9), override("26", 5)])
  expect stack.due(hour(5) - 1ms) == :nothing
  expect stack.due(hour(5)) == :write("24 # expires 9".bytes)
  expect stack.see_override(override("24", 9), hour(5)) == :expired([override("26", 5)])
  expect stack.due(hour(9)) == :write("21".bytes)
  expect stack.see_permanent(permanent("21"), hour(9)) == :expired([override("24", 9)])
}

test "overrides that end together go straight to the permanent value" {
  stack = stacked(:line(permanent("21")), [override("24", 5), override("26", 5)])
  expect stack.due(hour(each(5, 1_000_000))) == :write("21".bytes)
}

test "shortening an override uncovers one that it would have outlasted" {
  var stack = stacked(:line(permanent("21")), [override("24", 5), override("26", 9)])
  expect stack.see_override(override("26", 2), hour(1)) == :rescheduled(hour(9))
  expect stack.due(hour(2)) == :write("24 # expires 5".bytes)
}

test "typing the permanent value back ends the hidden overrides too" {
  var stack = stacked(:line(permanent("21")), [override("24", 9), override("26", 5)])
  expect stack.see_permanent(permanent("21"), hour(6)) is :made_permanent([_, _])
  expect stack.due(hour(7)) == :nothing
}

test "with no permanent line, an expiry removes the line or is stuck" {
  expect stacked(:absent, [override("24", 5)]).due(hour(5)) == :remove
  expect stacked(:unknown, [override("24", 5)]).due(hour(5)) == :stuck
}
