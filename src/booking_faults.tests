// Starts that meet a save, a rename, a crash or a failing disk, through the real main. The machine
// starts just after 09:00 UTC on 2027-03-01.
import io
import sim
import tasks
import server/scenarios { main_host, move_clock, read_file, run_command, write_file }
import ./main

const bookings = "# book 10:00 to 14:00: t = 24\n# book 10:00 to 13:00: t = 25\n"
const booked = "t = 23 # expires 15:00\n{bookings}"
const started = "t = 25 # expires 2027-03-01 13:00\n"

// The scene begins at 11:00, when both bookings are due.
fn with_due_bookings(scene: fn()) {
  scenarios.run(main.main, autostart: false, files: [("site/a.conf", "t = 21\n")], () => {
    run_once()
    write_file("site/a.conf", booked)
    run_once()
    move_clock(2h)
    scene()
  })
}

fn run_once() { expect run_command("once site").exit_code == 0 }
fn text(name: Str = "a.conf") -> Text { read_file("site/{name}") else "" }
fn logged(words: Str) -> Int { text("shift.log").count(words) }

// Counts the entries that say what became of a booking, which leaves out any warning.
fn fates() -> Int { logged(": t: booking ") }

// The value after a run at each hour from 11:00 to 15:00.
fn hourly_values(name: Str = "a.conf") -> Text {
  var values = List<Text>()
  for _ in 11..=15 {
    run_once()
    values.push(text(name).words().get(2) else "")
    move_clock(1h)
  }

  values.join(" ")
}

const most_operations = 320

// Does something just before one of a run's file operations. Returns false if there were too few.
fn interrupt(action: concurrent fn()) -> Bool {
  operation = each(1..=most_operations)
  (_, done) =
    sim.pause_at_file_operation(operation, 1m, () => run_command("once site"), _ => action())
  if operation == most_operations { expect done is none }
  done is not none
}

test "whatever fails during a start, it's made and logged once, with all that's under it"
    with scenarios {
  set_time_limit(300s)
  with_due_bookings(() => {
    _ = simulate(() => run_command("once site"))
    expect hourly_values() == "25 25 24 23 21"
    expect logged("booking started") == 2 and fates() == 2 and logged("expired") == 3
  })
}

test "an edit after a crash is on top of the bookings, or cancels them if they hadn't started"
    with scenarios {
  set_time_limit(300s)
  with_due_bookings(() => {
    _ = simulate(only: [:crash], () => run_command("once site"))
    has_started = text() == started
    write_file("site/a.conf", "t = 26 # expires 12:00\n")
    expect hourly_values() == if has_started { "26 25 24 23 21" } else { "26 23 23 23 21" }
    expect logged(if has_started { "booking started" } else { "booking cancelled" }) == 2
    expect fates() == 2
  })
}

test "a permanent edit at any moment of a start stands" with scenarios {
  set_time_limit(120s)
  with_due_bookings(() => {
    rest = each("", bookings)
    if not interrupt(() => write_file("site/a.conf", "t = 20\n{rest}")) { return }
    expect hourly_values() == "20 20 20 20 20"
    expect fates() == 2
  })
}

test "an override at any moment of a start stays on top of the bookings" with scenarios {
  set_time_limit(120s)
  with_due_bookings(() => {
    is_saved = interrupt(() => {
      write_file("site/a.conf", "t = 26 # expires 12:00\n{text().cut('\n').1 else ""}")
    })

    if is_saved {
      expect hourly_values() == "26 25 24 23 21" and logged("booking started") == 2
    }
  })
}

test "bookings that are deleted at any moment of their start are cancelled" with scenarios {
  set_time_limit(120s)
  with_due_bookings(() => {
    is_saved = interrupt(() => write_file("site/a.conf", text().replace(bookings, "")))
    if not is_saved or text() == started { return }
    expect hourly_values() == "23 23 23 23 21"
    expect logged("booking cancelled") == 2 and fates() == 2
  })
}

test "a rename at any moment of a start costs no booking" with scenarios {
  set_time_limit(120s)
  with_due_bookings(() => {
    is_renamed =
      interrupt(() => main_host().run_function(() => io.rename("site/a.conf", "site/b.conf")))
    if not is_renamed { return }
    expect hourly_values("b.conf") == "25 25 24 23 21"
    expect logged("booking started") == 2 and fates() == 2
  })
}

test "two runs at once start a booking once" with scenarios {
  with_due_bookings(() => {
    _ = simulate(only: [], () => tasks.map_index(2, _ => run_command("once site")))
    expect text() == started and logged("booking started") == 2
  })
}

test "an expiry that's written just before START, and seen after it, isn't a later edit"
    with scenarios {
  set_time_limit(120s)
  scenarios.run(main.main, autostart: false, files: [("site/a.conf", "t = 21\n")], () => {
    run_once()
    write_file("site/a.conf", "t = 23 # expires 09:30\n{bookings}")
    run_once()
    move_clock(45m)
    if not interrupt(() => move_clock(75m)) { return }
    expect hourly_values() == "25 25 24 21 21"
  })
}
