// Starts that meet a crash, a power cut or a failing disk, through the real main.
import server/scenarios { move_clock, run_command }
import ./site { logged, run_once, text, with_site, write, write_and_run }

pub const bookings = "# book 10:00 to 14:00: t = 24\n# book 10:00 to 13:00: t = 25\n"
const booked = "t = 23 # expires 15:00\n{bookings}"
pub const started = "t = 25 # expires 2027-01-08 13:00\n"

// The scene begins at 11:00, when both bookings are due.
pub fn with_due_bookings(scene: fn()) {
  with_site("t = 21\n", () => {
    write_and_run(booked)
    move_clock(2h)
    scene()
  })
}

// Counts the entries that say what became of a booking, which leaves out any warning.
pub fn fates() -> Int { logged(": t: booking ") }

// The value after a run at each hour from 11:00 to 15:00.
pub fn hourly_values(name: Str = "hvac.conf") -> Text {
  var values = List<Text>()
  for _ in 11..=15 {
    run_once()
    values.push(text(name).words().get(2) else "")
    move_clock(1h)
  }

  values.join(" ")
}

test "whatever fails during a start, it's made and logged once, with all that's under it"
    with scenarios {
  set_time_limit(300s)
  with_due_bookings(() => {
    _ = simulate(() => run_command("once site"))
    expect hourly_values() == "25 25 24 23 21"
    expect logged("booking started") == 2 and fates() == 2 and logged("expired") == 3
  })
}

test "an edit after a crash is on top of the bookings, or cancels them if they hadn't started"
    with scenarios {
  set_time_limit(300s)
  with_due_bookings(() => {
    _ = simulate(only: [:crash], () => run_command("once site"))
    has_started = text() == started
    write("t = 26 # expires 12:00\n")
    expect hourly_values() == if has_started { "26 25 24 23 21" } else { "26 23 23 23 21" }
    expect logged(if has_started { "booking started" } else { "booking cancelled" }) == 2
    expect fates() == 2
  })
}
