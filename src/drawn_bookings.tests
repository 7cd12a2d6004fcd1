// Drawn bookings and edits of one setting, through the real main and beside a plain model. The
// model has no downtime: it starts each booking at its START. However late lapse runs, it has to
// agree, unless it first sees a booking after its END.
//
// Times are hours since the story began. Saves and renames take none, unlike site.tests', so that
// times can tie.
import io
import server/scenarios { main_host, move_clock }
import ./site { log, once, save, text, with_new_site }

type Few = Int where 0 <= it <= 2
type Hours = Int where 0 <= it <= 3
type Length = Int where 1 <= it <= 4

type LineChange = keep | set | override(Length, has_then: Bool) | add_then
type BookingChange = keep | book(value: Few, Hours, Length) | cancel(Few)
type Step = save(LineChange, BookingChange) | pass(Hours) | rename | run
type Steps = List<Step> where it.size <= 20

// A permanent edit has no end. `number` is that of the step that made it.
data Edit { number: Int, value: Int, until: Int?, is_booked: Bool = false }
data Booked { number: Int, value: Int, start: Int, until: Int, line: Text }

data Model {
  name: Text = "a.conf",
  now: Int = 0,
  line: Text = "t = 9\n",
  in_file: List<Booked> = [],
  to_come: List<Booked> = [],
  history: List<Edit> = [Edit { number: -1, value: 9, until: none }],
  // What the log should say of each booking so far, by its number.
  fates: Map<Int, Text> = Map(),
  is_unseen: Bool = false,
  unseen_booking: Int? = none,
  // The bookings whose END had come when they were first seen.
  over: Set<Int> = Set(),
}

fn Model.text(self) -> Text { @line + @in_file.map(each => each.line).join("") }

fn Model.start_due(edit self) {
  for each in @to_come.filter(each => each.start <= @now).sorted_by(each => each.start) {
    @history.push(Edit {
      number: each.number,
      value: each.value,
      until: each.until,
      is_booked: true,
    })
  }

  @to_come.retain(each => @now < each.start)
}

// It changes the permanent value, and nothing else.
fn Model.add_then(edit self, value: Int) {
  (expiry, note) = @line.trim_end().cut(',')
  @line = "{expiry.cut_text(" then ").0} then {value}{note.map(rest => ",{rest}") else ""}\n"
  edit usual = @history.last_where(each => each.until is none) else panic("the first is permanent")
  usual.value = value
}

// No two edits by hand have the same value, so none is an extension.
fn Model.save(edit self, number: Int, line: LineChange, booking: BookingChange) {
  value = 100 + number
  match line {
    :keep => {}
    :set => {
      @line = "t = {value}\n"
      @history.push(Edit { number, value, until: none })
    }
    :override(hours, has_then) => {
      @line = "t = {value} # expires in {hours}h\n"
      @history.push(Edit { number, value, until: @now + hours })
      if has_then { @add_then(200 + number) }
    }
    :add_then => if @line.contains("expires") { @add_then(200 + number) }
  }

  match booking {
    :keep => {}
    :book(booked, hours, length) => {
      written = "# book in {hours}h to in {hours + length}h: t = {booked} # number {number}.\n"
      start = @now + hours
      @in_file.push(Booked { number, value: booked, start, until: start + length, line: written })
      @to_come.push(@in_file[@in_file.size - 1])
      @unseen_booking = number
    }
    :cancel(index) => if index < @in_file.size {
      cancelled = @in_file.remove(index).number
      @to_come.retain(each => each.number != cancelled)
      @history.retain(each => not (each.is_booked and each.number == cancelled))
      if not @over.has(cancelled) { @fates[cancelled] = "cancelled" }
    }
  }

  main_host().run_function(() => io.save("site/{@name}", @text()))
}

fn Model.fate(self, booking: Booked) -> Text {
  if booking.until <= @now { return "missed" }
  place = @history.find_where(each => each.is_booked and each.number == booking.number)
    else panic("its START has come")
  if @history[place..].any(each => each.until is none) { "ended" } else { "started" }
}

fn Model.run(edit self) {
  unseen = @unseen_booking.take()
  @over.extend(
    @in_file.filter(each => each.number == unseen and each.until <= @now).map(each => each.number)
  )
  over = @in_file.count(each => @over.has(each.number))
  expect once() == min(over, 1)
  @is_unseen = false
  due = @in_file.filter(each => each.start <= @now and not @over.has(each.number))
  for each in due { @fates[each.number] = @fate(each) }
  @in_file.retain(each => not due.has(each))

  @line = "{text(@name).cut('\n').0}\n"
  expect text(@name) == @text()
  newest = @history.last_where(each => @now < (each.until else Int.max_value()))
  expect @line.words().get(2)?.to_int() == newest?.value
  expect @line.contains("expires") == (newest?.until is not none)

  entries = log()
  expect entries.count(line => line.contains("t: booking ")) == @fates.size
  expect entries.count(line => line.contains("t: booked: ")) == @fates.size + @in_file.size - over
  for number, fate in @fates {
    expect entries.any(
      line => line.contains("booking {fate}") and line.ends_with("number {number}.")
    )
  }
}

fn check_story(steps: [Step]) {
  var model = Model {}
  model.run()
  for number, step in steps + [:run, :pass(3), :run, :pass(3), :pass(1)] {
    // Of several saves during downtime, lapse would only see the last.
    if step is :save(_, _) | :rename {
      if model.is_unseen { model.run() }
      model.is_unseen = true
    }

    match step {
      :save(line, booking) => model.save(number, line, booking)
      :pass(hours) => {
        model.now += hours
        move_clock(1h * hours)
      }
      :rename => {
        main_host().run_function(() => io.rename("site/{model.name}", "site/{number}.conf"))
        model.name = "{number}.conf"
      }
      :run => model.run()
    }

    model.start_due()
  }

  model.run()
}

test "the file and the log are as if each booking had started on time" (steps: Steps)
    with scenarios {
  set_time_limit(120s)
  with_new_site("t = 9\n", "a.conf", () => check_story(steps))
}
