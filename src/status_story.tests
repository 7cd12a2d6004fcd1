// What `status` shows, and which problems are reported, through the real main.
import server/scenarios { CommandResult, run_command, wait }
import ./site {
  log, once, run_once, save, status, text, warnings, with_new_site, with_site, write, write_and_run,
}

test "status shows each stack, and says when one is overdue" with scenarios {
  with_new_site("t = 21\n", () => {
    expect run_command("status site").exit_code == 2
    run_once()
    unwatched = "No watcher is running, so this is as of the last run.\n"
    expect run_command("status site") == CommandResult { stdout: "No overrides.\n{unwatched}" }

    write_and_run("t = 24 # expires 12:00\n")
    write_and_run("t = 26 # expires 10:00\n")
    stack =
      "hvac.conf: t = 26 until 2027-01-08 10:00\n  over 24 until 2027-01-08 12:00\n  over 21\n"
    expect run_command("status site") == CommandResult { stdout: stack + unwatched }

    wait(2h)
    expect run_command("status site") == CommandResult {
      exit_code: 1,
      stdout: "{stack}ATTENTION hvac.conf: t: is overdue\n{unwatched}",
    }

    expect text() == "t = 26 # expires 10:00\n"
  })
}

test "what needs a person is logged once, and the line is left alone" with scenarios {
  with_site("t = 21\n", () => {
    (path, saved, warning) = each(
      ("hvac.conf", "t = 24 # expires tonight\n", "t: the expiry \"tonight\" can't be read"),
      ("hvac.conf", "t = 21\nt = 24 # expires now\n", "t: is on more than one line"),
      ("hvac.conf", "# expires now\nt = 24\n", "this expiry does nothing"),
      ("vent.conf", "t = 24 # expires 22:00\n", "t: the value underneath was never seen"),
      ("vent.conf", "t = 24 # expires now\n", "t: has expired, but"),
      (".lapse/conflict-1-hvac.conf", "t = 23\n", "is a save that collided"),
    )
    write(saved, path)
    for _ in 0..2 { expect once() == 1 }
    expect log().count(line => line.starts_with("ATTENTION {path}: {warning}")) == 1
    expect text(path) == saved
  })
}

test "a file's stray expiries are reported first, then its settings, and then its bookings"
    with scenarios {
  with_site(() => {
    write_and_run("temp = 21\n", "a.conf")
    saved = """
      zones = [
        "east",
        # book 18:00 to 22:00: temp = 25
      ]
      fan = 1
      fan = 2
      # expires 22:00
      temp = 24
      # book in 1h to in 2h: zones = []
      # book in 1h to in 2h: fan = 3
      """
    save("{saved}\n", "a.conf")
    expect once() == 1 and status() == 1
    expect warnings() == [
      "a.conf: this expiry does nothing, since it isn't on a name = value line: # expires 22:00",
      "a.conf: temp: the expiry is on the line above, so it won't be unwound. Move it onto this line, or delete it if the value is permanent",
      "a.conf: this booking can't be read. Write book START to END: name = value, with no expiry word, outside any value: # book 18:00 to 22:00: temp = 25",
      "a.conf: zones: the booking for in 1h to in 2h has to wait, since that value is on several lines",
      "a.conf: fan: the booking for in 1h to in 2h has to wait, since that name is on more than one line",
    ]
  })
}
