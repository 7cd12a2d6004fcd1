// Files that are saved as UTF-16, through the real main.
import server/scenarios { run_command, wait }
import ./encodings { utf16 }
import ./site {
  at, expect_no_warning, expect_warning, log, logged, once, raw_bytes, save, status, status_text,
  text, usual, warnings, with_new_site, with_site, write, write_and_run,
}

const is_utf16 = "is UTF-16, so nothing in it will be unwound. Save it as UTF-8"

test "a UTF-16 file is reported once it has an expiry, and is left alone" with scenarios {
  with_new_site("t = 21\n", () => {
    is_big_endian = each(true, false)
    write(utf16("t = 21\r\n", is_big_endian), "hvac.ini")
    expect_no_warning()
    expect log().is_empty()

    overridden = utf16("t = 24 ; expires now\r\n", is_big_endian)
    write(overridden, "hvac.ini")
    expect_warning("hvac.ini: {is_utf16}")
    expect raw_bytes("hvac.ini") == overridden
  })
}

test "a file that's saved as UTF-16 keeps its override, until it can be read again" with scenarios {
  with_site("t = 21\n", () => {
    overridden = "t = 24 # expires in 1h\n"
    write_and_run(overridden)
    encoded = utf16(each(overridden, "t = 22\n"), each(true, false))
    write(encoded)
    expect_warning("hvac.conf: {is_utf16}")
    wait(2h)
    expect once() == 1
    expect raw_bytes() == encoded

    (last_save, expected, entry) = each(
      (overridden, "t = 21\n", "hvac.conf: t: expired: 24 until"),
      ("t = 22\n", "t = 22\n", "hvac.conf: t: set permanently to 22"),
    )
    write_and_run(last_save)
    expect text() == expected
    expect_no_warning()
    expect log() is [_, _, last] and last.starts_with(entry)
  })
}

test "a booking in a UTF-16 file is reported, and starts once that's saved as UTF-8"
    with scenarios {
  with_site(() => {
    booking = "# book 18:00 to 22:00: temp = 24 # board meeting\n"
    started = "[floor3]\ntemp = 24 # expires 2027-01-08 22:00, board meeting\n"
    (is_remembered, contents) = each(
      (false, usual + booking),
      (false, booking),
      (false, "; book 6pm: temp = 24\r\n"),
      (true, usual + booking),
      (true, usual),
    )
    if is_remembered { save(usual + booking) }
    expect once() == 0
    encoded = utf16(contents, each(true, false))
    write(encoded)
    for clock in ["09:30", "19:00"] {
      at(clock)
      expect once() == 1 and run_command("status site").exit_code == 1
    }

    expect logged("ATTENTION hvac.conf: is UTF-16") == 1
    expect raw_bytes() == encoded
    save(usual + booking)
    expect once() == 0 and text() == if is_remembered { started } else { usual + booking }
  })
}

test "a file with an override and a booking keeps both as UTF-16, and gets one warning"
    with scenarios {
  with_site(() => {
    write_and_run("temp = 21\n", "a.conf")
    write_and_run("temp = 23 # expires 23:00\n# book 18:00 to 22:00: temp = 24\n", "a.conf")
    write(utf16("temp = 21\n"), "a.conf")
    expect once() == 1 and status() == 1
    expect status_text().lines()[..3] == [
      "a.conf: temp = 23 until 2027-01-08 23:00",
      "  over 21",
      "a.conf: temp: booked: 24 from 2027-01-08 18:00 until 2027-01-08 22:00",
    ]
    expect warnings()
      == ["a.conf: is UTF-16, so nothing in it will be started or unwound. Save it as UTF-8"]
  })
}
