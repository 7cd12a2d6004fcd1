// Expiries that race a save, a rename or another run, through the real main.
import io
import tasks
import server/scenarios { main_host, move_clock, run_command, wait }
import ./encodings { utf16 }
import ./site { interrupt, logged, once, raw_bytes, rename, run_once, save, text, with_site, write }

test "a permanent edit at any moment of an expiry stands" with scenarios {
  set_time_limit(120s)
  with_site("t = 9\n", () => {
    save("t = 24 # expires 10:00\n")
    run_once()
    move_clock(2h)

    is_edited = interrupt(() => write("t = 22\n"))
    expected = if is_edited { "t = 22\n" } else { "t = 9\n" }
    expect text() == expected

    // It's also what a later override returns to.
    run_once()
    save("t = 25 # expires now\n")
    run_once()
    expect text() == expected
  })
}

test "a then at any moment of an expiry stands" with scenarios {
  set_time_limit(120s)
  with_site("t = 9\n", () => {
    save("t = 24 # expires 2027-01-08 10:00 then 19\n")
    run_once()
    move_clock(2h)

    if not interrupt(() => write("t = 24 # expires 2027-01-08 10:00 then 20\n")) { return }
    run_once()
    expect text() == "t = 20\n"
    expect logged("changed from 19 to 20") == 1
  })
}

test "a save as UTF-16 at any moment of an expiry keeps its bytes" with scenarios {
  set_time_limit(120s)
  with_site("t = 9\n", () => {
    save("t = 24 # expires 10:00\n")
    run_once()
    move_clock(2h)

    encoded = utf16("t = 24 # expires 10:00\n")
    if not interrupt(() => write(encoded)) { return }
    expect once() == 1
    expect raw_bytes() == encoded
  })
}

test "a line that's added for a while at any moment of another's removal is removed too"
    with scenarios {
  set_time_limit(120s)
  with_site("t = 9\n", () => {
    save("t = 9\nfan = on # expires 10:00\n")
    run_once()
    move_clock(2h)

    _ = interrupt(() => write("{text()}pump = on # expires 12:00\n"))
    move_clock(2h)
    run_once()
    expect text() == "t = 9\n"
  })
}

test "a rename at any moment of an expiry costs no value, and no entry in the log" with scenarios {
  set_time_limit(120s)
  with_site("t = 9\nfan = 1\n", () => {
    save("t = 9\nfan = 2 # expires {each("10:00", "12:00")}\n")
    run_once()
    save("t = 24 # expires 10:00\nfan = 3 # expires 10:00\n")
    run_once()
    move_clock(2h)

    is_renamed = interrupt(() => rename("hvac.conf", "vent.conf"))
    run_once()
    move_clock(2h)
    run_once()
    expect text(if is_renamed { "vent.conf" } else { "hvac.conf" }) == "t = 9\nfan = 1\n"
    expect logged("t: expired: 24") == 1 and logged("fan: expired: 3") == 1
  })
}

test "half a line isn't taken for a permanent edit, whenever the rest comes" with scenarios {
  set_time_limit(120s)
  with_site("t = 9\n", () => {
    _ = tasks.all(
      () => main_host().run_function(() => {
        file = io.open_to_write("site/hvac.conf")
        file.resize(0)
        file.add("t = 24")
        _ = tasks.sleep(10s)
        file.add(" # expires now\n")
      }),
      () => {
        wait(2s)
        interrupt(() => wait(20s))
      },
    )

    run_once()
    expect text() == "t = 9\n"
  })
}

test "two runs at once unwind and log an override once" with scenarios {
  with_site("t = 9\n", () => {
    save("t = 24 # expires now\n")
    _ = simulate(only: [], () => tasks.map_index(2, _ => run_command("once site")))
    expect text() == "t = 9\n"
    expect logged("back to 9") == 1
  })
}
