// Drawn edits of four settings, whose values may be on several lines, and whose expiries may be
// misplaced. The model keeps each value as one piece of text, and never parses the file.
//
// Times are hours since 2027-01-08 00:00 UTC.
import time
import ./desks { Desk, hour }

table Short | text: Str {
  number    | "21 # usual ["
  folder    | `C:\logs\`
  commented | `1 # see C:\docs\`
  list      | "[1, [2]]"
  unclosed  | "["
  quoted    | `"["`
  string    | `"""a"""`
}

table ListRow | text: Str {
  row         | "  [6, 18],"
  last_row    | "[floor4]"
  table_row   | "[[1], [2]],"
  nested      | "[\n  1,\n],"
  quoted      | `"west ]", '[', "\" ]", # annex`
  quoted_mark | `"Pass # expires 22:00",`
  comment     | "# was ], Ann's"
  touching    | `"east",#was ]`
  blank       | ""
  setting     | "temp = 5,"
  string      | "'''\n]\n''',"
}

table StringRow | text: Str {
  heading       | "[floor4]"
  closer        | "] go to \"security\" or Ann's"
  setting       | "temp = 5"
  escaped       | `\"\"\" C:\\`
  prose         | "Passes expire at 22:00"
  booking       | "# book now to in 1h: temp = 1"
  blank         | ""
}

table ContinuedRow | text: Str {
  item             | "west,"
  heading          | "[floor4]"
  setting          | "temp = 5"
  color            | "#00ff00,"
}

type Long =
  | list(List<ListRow>, is_in_table: Bool)
  | string(List<StringRow>, is_literal: Bool)
  | continued(List<ContinuedRow>)

fn Long.text(self) -> Text {
  match self {
    :list(rows, is_in_table) => {
      list = "[ # served\n{rows.map(row => "{row.text}\n").join("")}]"
      if is_in_table { "\{ a = {list} } # all" } else { list }
    }
    :string(rows, is_literal) => {
      marks = if is_literal { "'''" } else { `"""` }
      "{marks}\n{rows.map(row => "{row.text}\n").join("")}{marks}"
    }
    :continued(rows) => "east, \\\n{rows.map(row => "  {row.text} \\\n").join("")}\tnorth"
  }
}

table Slip | rest: Str {
  above    | ""
  no_mark  | " // expires 22:00"
  no_time  | " # expires soon"
}

type Which = Int where 0 <= it <= 3
type Hours = Int where 1 <= it <= 3

type Step =
  | set_short(Which, Short)
  | set_long(Which, Long)
  | override(Which, Hours, keeps_comment: Bool)
  | miswrite_override(Which, Slip)
  | delete_comment(Which)
  | add_expiry_to_long(Which, Long, is_on_first_line: Bool)
  | book_and_cancel_if_it_waits(Which)
  | pass(Hours)

// `unclear` is what the file has in place of the others, until it's mended.
data Setting {
  usual: Text,
  overrides: List<(Text, Int)> = [],
  unclear: Text? = none,
  has_comment_above: Bool = false,
}

fn Setting.text(self, now: Int) -> Text {
  @unclear else @overrides.last_where(((_, until)) => now < until)?.0 else @usual
}

fn Setting.can_be_booked(self, now: Int) -> Bool {
  text = @text(now)
  @unclear is none and not text.contains("\n") and not (@has_comment_above and text == @usual)
}

// The model's settings, beside the desk that has the file.
data Model {
  ending: Text,
  settings: List<Setting>,
  desk: Desk = Desk { keeps_receipts: true },
  now: Int = 0,
}

fn date(number: Int) -> Text { time.format(hour(number)).first_bytes(16).replace("T", " ") }

fn name(which: Int) -> Text {
  if which % 2 == 0 { "zones" } else { "temp" }
}

// `booked` is the setting that has a booking of `value`, if any does.
fn Model.text(self, booked: Which? = none, value: Int = 0) -> Text {
  var text = ""
  for which, setting in @settings {
    if which % 2 == 0 { text.add("[floor{3 + which / 2}]\n") }
    if booked == which { text.add("# book now to in 1h: {name(which)} = {value}\n") }
    if setting.has_comment_above { text.add("# expires 22:00\n") }
    text.add("{name(which)} = {setting.text(@now)}\n")
  }

  text.replace("\n", @ending)
}

fn Model.save(edit self, text: Str) {
  @desk.save(text)
  @desk.write()
}

fn Model.expect_file(self, text: Str, needs_attention: Bool) {
  expect @desk.memory.contents?.utf8_lossy() == text
  expect @desk.needs_attention() == needs_attention
}

fn Model.override(edit self, which: Which, value: Int, hours: Int) {
  @settings[which].overrides.push(("{value} # expires {date(@now + hours)}", @now + hours))
  @settings[which].unclear = none
}

fn Model.take_step(edit self, step: Step, value: Int) {
  match step {
    :set_short(which, short) => @settings[which] = Setting { usual: short.text }
    :set_long(which, long) => @settings[which] = Setting { usual: long.text() }
    :override(which, hours, keeps_comment) => {
      @override(which, value, hours)
      if not keeps_comment { @settings[which].has_comment_above = false }
    }
    :miswrite_override(which, slip) => {
      @settings[which].unclear = "{value}{slip.rest}"
      if slip is :above { @settings[which].has_comment_above = true }
    }
    :delete_comment(which) => {
      edit setting = @settings[which]
      setting.has_comment_above = false
      if setting.unclear is some(text) and not text.contains("expires") {
        setting = Setting { usual: text }
      }
    }
    :add_expiry_to_long(which, long, is_on_first_line) => {
      (first, rest) = long.text().cut('\n')
      comment = " # expires {date(@now)}"
      @settings[which].unclear = if is_on_first_line {
        "{first}{comment}\n{rest else ""}"
      } else {
        long.text() + comment
      }
    }
    :book_and_cancel_if_it_waits(which) => {
      booked = @text(which, value)
      @save(booked)
      if not @settings[which].can_be_booked(@now) {
        @expect_file(booked, needs_attention: true)
      } else {
        @override(which, value, 1)
        return
      }
    }
    :pass(hours) => {
      @now += hours
      @desk.now = hour(@now)
      @desk.write()
      return
    }
  }

  @save(@text())
}

test "each setting goes back to its own whole value, whatever the others' are" (steps: List<Step>) {
  settings = List.filled_by(4, which => Setting { usual: "{which}" })
  var model = Model { ending: each("\n", "\r\n"), settings }
  model.save(model.text())
  for number, step in steps + [:pass(3)] {
    model.take_step(step, 100 + number)
    model.expect_file(
      model.text(),
      model.settings.any(each => each.unclear is not none or each.has_comment_above),
    )
  }
}
