// An expiry that's on the line above its setting or has no comment mark, through the real main.
import server/scenarios { wait }
import ./site {
  at, expect_no_warning, expect_values, expect_warning, log, logged, run_once, save, save_temp,
  status, text, usual, value, with_new_site, with_site, with_watcher, write, write_and_run,
}

fn save_under_comment(line: Str) { save("[floor3]\n# expires 22:00\ntemp = {line}\n") }

test "moving the comment onto the line finds the values underneath" with scenarios {
  with_watcher(_ => {
    is_stacked = each(false, true)
    if is_stacked { save_temp("23 # expires 23:00") }
    save_under_comment("24")
    expect status() == 1
    at("10:00")
    save_temp("24 # expires 22:00")
    expect status() == 0 and value() == "24"
    expect_values([(22, if is_stacked { 23 } else { 21 }), (23, 21)])
    expect text() == usual
  })
}

test "deleting the comment makes the value permanent" with scenarios {
  with_watcher(_ => {
    if each(false, true) { save_temp("23 # expires 23:00") }
    save_under_comment("24")
    at("10:00")
    save_temp("24")
    expect status() == 0
    expect_values([(22, 24), (23, 24)])
    save_temp("26 # expires now")
    expect status() == 0 and value() == "24"
  })
}

test "a setting with an expiry of its own is unwound under the comment, and logged once"
    with scenarios {
  with_watcher(_ => {
    save_under_comment("24 # expires 22:00")
    expect status() == 1 and logged("ATTENTION") == 1 and logged("this expiry does nothing") == 1
    at("22:00")
    expect text() == "[floor3]\n# expires 22:00\ntemp = 21\n"
    expect logged("expired: 24 until 2027-01-08 22:00; back to 21") == 1
    at("23:00")
    save(usual)
    expect status() == 0 and logged("expired") == 1 and logged("set permanently") == 0
  })
}

test "a booking waits for the comment to go, and ends if that makes an edit permanent"
    with scenarios {
  with_watcher(_ => {
    booking = "# book 18:00 to 22:00: temp = 26"
    (line, first, last) = each(("21", "26", 21), ("24", "24", 24))
    save_under_comment("{line}\n{booking}")
    at("19:00")
    expect value() == line
    save_temp("{line}\n{booking}")
    expect status() == 0 and value() == first
    expect_values([(22, last)])
  })
}

const unmarked =
  "hvac.conf: t: the expiry isn't in a comment, so it won't be unwound. Put # or ; before it"

test "an expiry with the wrong mark or none is reported, and can be mended" with scenarios {
  with_site("t = 21\n", () => {
    line = each(
      "t = 24 // expires 22:00",
      "t = 24 expires 22:00",
      "t = 24 (expires 22:00)",
      "t = 24//expires 22:00",
      "t = 24 expires in 2h",
      "t = 24 expires at 22:00",
      "t = 24 // expires mon 06:00",
      "t = 24 (Expires: 10pm)",
      "t = 24 // board meeting, expires now",
    )
    write("{line}\n")
    expect_warning(unmarked)
    expect text() == "{line}\n"

    write_and_run("t = 24 # expires now\n")
    expect text() == "t = 21\n"
    expect_no_warning()
  })
}

test "an expiry with the wrong mark doesn't cost the override under it" with scenarios {
  with_site("t = 21\n", () => {
    write_and_run("t = 23 # expires in 1h\n")
    wait(10m)
    write("t = 24 // expires 22:00\n")
    expect_warning(unmarked)
    write_and_run("t = 24 # expires now\n")
    expect text().starts_with("t = 23 # expires 2027-01-08 10:00")
    wait(49m)
    run_once()
    expect text() != "t = 21\n"
    wait(1m)
    run_once()
    expect text() == "t = 21\n"
  })
}

test "a value that only mentions an expiry is permanent" with scenarios {
  with_new_site("t = 21\n", () => {
    if each(true, false) { run_once() }
    lines = [
      "url = http://bms/?expires=1",
      `msg = "Pass expires 22:00"`,
      "mode = expire",
      "policy = lock on expiry",
      `list = ["a expires 22:00"]`,
      "banner = Pass expires 22:00 # no expiry",
    ]
    write_and_run(lines.join("\n"))
    expect_no_warning()
    expect log().is_empty()
  })
}
