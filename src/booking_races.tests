// Starts that race a save, a rename or another run, through the real main.
import tasks
import server/scenarios { move_clock, run_command }
import ./booking_faults { bookings, fates, hourly_values, started, with_due_bookings }
import ./site { interrupt, logged, rename, text, with_site, write, write_and_run }

test "a permanent edit at any moment of a start stands" with scenarios {
  set_time_limit(120s)
  with_due_bookings(() => {
    rest = each("", bookings)
    if not interrupt(() => write("t = 20\n{rest}")) { return }
    expect hourly_values() == "20 20 20 20 20"
    expect fates() == 2
  })
}

test "an override at any moment of a start stays on top of the bookings" with scenarios {
  set_time_limit(120s)
  with_due_bookings(() => {
    is_saved = interrupt(() => {
      write("t = 26 # expires 12:00\n{text().cut('\n').1 else ""}")
    })

    if is_saved {
      expect hourly_values() == "26 25 24 23 21" and logged("booking started") == 2
    }
  })
}

test "bookings that are deleted at any moment of their start are cancelled" with scenarios {
  set_time_limit(120s)
  with_due_bookings(() => {
    is_saved = interrupt(() => write(text().replace(bookings, "")))
    if not is_saved or text() == started { return }
    expect hourly_values() == "23 23 23 23 21"
    expect logged("booking cancelled") == 2 and fates() == 2
  })
}

test "a rename at any moment of a start costs no booking" with scenarios {
  set_time_limit(120s)
  with_due_bookings(() => {
    if not interrupt(() => rename("hvac.conf", "vent.conf")) { return }
    expect hourly_values("vent.conf") == "25 25 24 23 21"
    expect logged("booking started") == 2 and fates() == 2
  })
}

test "two runs at once start a booking once" with scenarios {
  with_due_bookings(() => {
    _ = simulate(only: [], () => tasks.map_index(2, _ => run_command("once site")))
    expect text() == started and logged("booking started") == 2
  })
}

test "an expiry that's written just before START, and seen after it, isn't a later edit"
    with scenarios {
  set_time_limit(120s)
  with_site("t = 21\n", () => {
    write_and_run("t = 23 # expires 09:30\n{bookings}")
    move_clock(45m)
    if not interrupt(() => move_clock(75m)) { return }
    expect hourly_values() == "25 25 24 21 21"
  })
}
