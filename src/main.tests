// The commands, through the real main.
import file_details
import server/scenarios {
  CommandResult, count_writes_containing, main_host, move_clock, run_command, wait,
}
import ./encodings { utf16 }
import ./site {
  expect_no_warning, expect_warning, log, raw_bytes, rename, run_once, save, text, with_new_site,
  with_site, write, write_and_run,
}

test "each run unwinds what has expired" with scenarios {
  with_site("t = 21\n", () => {
    write_and_run("t = 24 # expires 12:00\n")
    write_and_run("t = 26 # expires in 1h\n")
    wait(2h)
    run_once()
    expect text() == "t = 24 # expires 2027-01-08 12:00\n"
    wait(1h)
    run_once()
    expect text() == "t = 21\n"
  })
}

test "after downtime, no expired value is ever written" with scenarios {
  with_site("t = 21\n", () => {
    write_and_run("t = 24 # expires 12:00\n")
    write_and_run("t = 26 # expires 10:00\n")
    wait(5h)
    before = count_writes_containing("t = 24")
    run_once()
    expect text() == "t = 21\n" and count_writes_containing("t = 24") == before
  })
}

test "a permanent edit during downtime stands" with scenarios {
  with_site("t = 21\n", () => {
    write_and_run("t = 24 # expires 12:00\n")
    write(each("t = 22\n", "t = 24\n"))
    edited = text()
    wait(5h)
    run_once()
    expect text() == edited
  })
}

test "an override made during downtime counts from its save" with scenarios {
  with_site("t = 21\n", () => {
    write(each("t = 24 # expires 12:00\n", "t = 24 # expires in 3h\n"))
    wait(5h)
    run_once()
    expect text() == "t = 21\n"
  })
}

test "only settings files are changed, and they needn't be UTF-8" with scenarios {
  with_new_site("t = 21\n", () => {
    (path, options, is_changed) = each(
      ("east/vent.ini", "", true),
      ("vent.txt", "--suffix .txt", true),
      ("vent.txt", "", false),
      ("vent.conf~", "", false),
      (".git/vent.conf", "", false),
    )
    permanent = concat(["t = 21 # ", [0xb0], "C\n"])
    for contents in [permanent, copy "t = 24 # expires now\n".bytes] {
      write(contents, path)
      expect run_command("once site {options}").exit_code == 0
    }

    expect (raw_bytes(path) == permanent) == is_changed
  })
}

test "a damaged ledger is refused, and not overwritten" with scenarios {
  with_new_site("t = 21\n", () => {
    write("nonsense", ".lapse/state")
    result = run_command("once site")
    expect result.exit_code == 2 and result.stderr.contains("is damaged")
    expect text(".lapse/state") == "nonsense"
  })
}

test "a missing folder is reported" with scenarios {
  with_new_site("t = 21\n", () => {
    expect run_command("once x")
      == CommandResult { exit_code: 2, stderr: "lapse: \"x\": no such file or folder\n" }
  })
}

test "the shift log tells the story" with scenarios {
  with_site("t = 21\n", () => {
    write_and_run("t = 24 # expires 12:00, Ann\n")
    write_and_run("t = 24 # expires 13:00, Ann\n")
    write_and_run("t = 25 # expires 10:00\n")
    write_and_run("t = 26 # expires 10:30\n")
    wait(2h)
    run_once()
    write_and_run("t = 22\n")
    expect text("shift.log").starts_with("2027-01-08 09:00:")
    expect log() == [
      "hvac.conf: t: overridden: 24 until 2027-01-08 12:00, over 21  # expires 12:00, Ann",
      "hvac.conf: t: rescheduled: 24 until 2027-01-08 13:00, and no longer until 2027-01-08 12:00",
      "hvac.conf: t: overridden: 25 until 2027-01-08 10:00, over 24 until 2027-01-08 13:00  # expires 10:00",
      "hvac.conf: t: overridden: 26 until 2027-01-08 10:30, over 25 until 2027-01-08 10:00  # expires 10:30",
      "hvac.conf: t: expired under a newer override: 25 until 2027-01-08 10:00",
      "hvac.conf: t: expired: 26 until 2027-01-08 10:30; back to 24 until 2027-01-08 13:00",
      "hvac.conf: t: set permanently to 22, which ends 24 until 2027-01-08 13:00",
    ]
  })
}

test "a value can't put control characters in the log" with scenarios {
  with_site("t = 21\n", () => {
    write_and_run("t = \u{1b}[2J\r24 # expires 12:00\n")
    expect log() is [line] and line.chars.all(c => not c.is_unsafe_to_print())
  })
}

test "a log that can't be written holds up no expiry, and catches up" with scenarios {
  with_site("t = 21\n", () => {
    write_and_run("t = 24 # expires 10:00\n")
    main_host().edit_disk(disk => { disk.denied = ["site/shift.log"] })
    wait(2h)
    expect site.once() == 2 and text() == "t = 21\n"
    main_host().edit_disk(disk => { disk.denied = [] })
    run_once()
    expect log().count(line => line.contains("back to 21")) == 1
  })
}

test "whatever fails during an expiry, it's made and logged once" with scenarios {
  with_site("t = 21\n", () => {
    write_and_run("t = 24 # expires 12:00\n")
    write_and_run("t = 26 # expires 10:00\n")
    move_clock(2h)
    _ = simulate(() => run_command("once site"))
    run_once()
    expect text() == "t = 24 # expires 2027-01-08 12:00\n"
    move_clock(2h)
    run_once()
    expect text() == "t = 21\n"
    expect log().count(line => line.contains("overridden")) == 2
    expect log().count(line => line.ends_with("back to 24 until 2027-01-08 12:00")) == 1
    expect log().count(line => line.ends_with("back to 21")) == 1
  })
}

test "whatever fails as a then is first seen, it's kept and logged once" with scenarios {
  set_time_limit(120s)
  with_site("t = 21\n", () => {
    write_and_run("t = 23 # expires 12:00 then 19\n")
    write("t = 26 # expires 10:00 then 20\n")
    move_clock(2h)
    _ = simulate(() => run_command("once site"))
    run_once()
    expect text() == "t = 23 # expires 2027-01-08 12:00\n"
    move_clock(2h)
    run_once()
    expect text() == "t = 20\n"
    expect log().filter(line => line.contains("permanent")) == [
      "hvac.conf: t: permanent value changed from 21 to 19",
      "hvac.conf: t: permanent value changed from 19 to 20",
    ]
  })
}

test "an entry that a failing disk left unsynced in the log survives a power cut" with scenarios {
  with_site("t = 21\n", () => {
    write_and_run("t = 24 # expires 12:00\n")
    write_and_run("t = 26 # expires 10:00\n")
    move_clock(2h)

    // The log's sync fails, and so does cutting the entry off. The power goes after the next run.
    result = simulate(
      replay: "error(Disk.sync_yielding, 17, failed(other)), error(Disk.size, 3, failed(other)), late_power_loss(after_failed_sync, 1)",
      () => run_command("once site"),
    )
    expect result.exit_code == 2 and result.stderr.contains("shift.log")
    run_once()
    expect log().count(line => line.ends_with("back to 24 until 2027-01-08 12:00")) == 1
  })
}

test "whatever fails as two files' edits are first seen, each is unwound and logged once"
    with scenarios {
  set_time_limit(120s)
  with_new_site("t = 21\n", () => {
    write("t = 18\n", "vent.conf")
    run_once()
    write("t = 24 # expires now\nfan = 1\n")
    write("t = 25 # expires now\n", "vent.conf")
    move_clock(2h)
    _ = simulate(() => run_command("once site"))
    run_once()
    expect text() == "t = 21\nfan = 1\n" and text("vent.conf") == "t = 18\n"
    expect log().count(line => line.ends_with("back to 21")) == 1
    expect log().count(line => line.ends_with("back to 18")) == 1
  })
}

test "the log isn't public, and may be rotated" with scenarios {
  with_site("t = 21\n", () => {
    write_and_run("t = 24 # expires 10:00\n")
    rename("shift.log", "shift.log.1")
    wait(2h)
    run_once()
    expect log() == ["hvac.conf: t: expired: 24 until 2027-01-08 10:00; back to 21"]
    expect main_host().run_function(() => file_details.metadata("site/shift.log", true)?.mode)
      == 0o640

    // It's no settings file, whatever the suffix.
    expect run_command("once site --suffix .conf --suffix .log").exit_code == 0
    write("t = 1 # expires now\n", "shift.log")
    expect run_command("once site --suffix .conf --suffix .log").exit_code == 0
    expect text("shift.log") == "t = 1 # expires now\n"
  })
}

test "a file that's renamed over another ends that one's overrides, and the log says so"
    with scenarios {
  with_new_site("t = 21\n", () => {
    write("t = 18\n", "vent.conf")
    run_once()
    write_and_run("t = 24 # expires 10:00\n")
    rename("vent.conf", "hvac.conf")
    wait(2h)
    run_once()
    expect text() == "t = 18\n"
    expect log()[1..] == ["hvac.conf: replaced by vent.conf, which ends the overrides that it had"]
  })
}

test "a file with an override can be replaced by another, time after time" with scenarios {
  with_new_site("t = 21\n", () => {
    for value in [18, 19, 20] {
      write("t = {value}\n", "vent.conf")
      run_once()
      write_and_run("t = 24 # expires 10:00\n")
      rename("vent.conf", "hvac.conf")
      run_once()
    }

    expect log().count(line => line.starts_with("hvac.conf: replaced by vent.conf")) == 3
    write_and_run("t = 24 # expires now\n")
    expect text() == "t = 20\n"
  })
}

test "a file that's dated in the future doesn't make an override last longer" with scenarios {
  with_site("t = 21\n", () => {
    move_clock(100h)
    save("t = 24 # expires in 1h\n")
    move_clock(-100h)
    run_once()
    wait(2h)
    run_once()
    expect text() == "t = 21\n"
  })
}

test "someone else's file is only read once it has been still for a second" with scenarios {
  with_site("t = 21\n", () => {
    write("t = 24")
    main_host().edit_disk(disk => { disk.user = 1000 })
    expect run_command("once site").stderr.contains("hvac.conf: is still being written")
    write("t = 24 # expires now\n")
    wait(1s)
    run_once()
    expect text() == "t = 21\n"
  })
}

test "a symbolic link is reported, and isn't followed" with scenarios {
  with_new_site("t = 21\n", () => {
    write("t = 18\n", "vent.txt")
    main_host().run_function(() => file_details.make_symlink("vent.txt", "site/vent.conf"))
    expect run_command("once site").stderr.contains("ATTENTION vent.conf: is a link")
    write("t = 24 # expires now\n", "vent.txt")
    expect site.once() == 1
    expect text("vent.txt") == "t = 24 # expires now\n"
  })
}

test "what needs a person is logged once, and the line is left alone" with scenarios {
  with_site("t = 21\n", () => {
    (path, saved, warning) = each(
      ("hvac.conf", "t = 24 # expires tonight\n", "t: the expiry \"tonight\" can't be read"),
      ("hvac.conf", "t = 21\nt = 24 # expires now\n", "t: is on more than one line"),
      ("hvac.conf", "# expires now\nt = 24\n", "this expiry does nothing"),
      ("vent.conf", "t = 24 # expires 22:00\n", "t: the value underneath was never seen"),
      ("vent.conf", "t = 24 # expires now\n", "t: has expired, but"),
      (".lapse/conflict-1-hvac.conf", "t = 23\n", "is a save that collided"),
    )
    write(saved, path)
    for _ in 0..2 { expect site.once() == 1 }
    expect log().count(line => line.starts_with("ATTENTION {path}: {warning}")) == 1
    expect text(path) == saved
  })
}

test "a missing file is reported, and unwound when it comes back" with scenarios {
  with_site("t = 21\n", () => {
    write_and_run("t = 24 # expires 10:00\n")
    rename("hvac.conf", "hvac.off")
    expect run_command("once site").stderr.contains("ATTENTION hvac.conf: is missing")
    wait(2h)
    run_once()
    rename("hvac.off", "vent.conf")
    run_once()
    expect text("vent.conf") == "t = 21\n"
  })
}

test "a file that can't be read holds up no other" with scenarios {
  with_new_site("t = 21\n", () => {
    write("", "0.conf")
    run_once()
    write("t = 24 # expires now\n")
    main_host().edit_disk(disk => { disk.denied = ["site/0.conf"] })
    expect run_command("once site").stderr.contains("ATTENTION 0.conf: can't be read")
    expect text() == "t = 21\n"
  })
}

test "status shows each stack, and says when one is overdue" with scenarios {
  with_new_site("t = 21\n", () => {
    expect run_command("status site").exit_code == 2
    run_once()
    unwatched = "No watcher is running, so this is as of the last run.\n"
    expect run_command("status site") == CommandResult { stdout: "No overrides.\n{unwatched}" }

    write_and_run("t = 24 # expires 12:00\n")
    write_and_run("t = 26 # expires 10:00\n")
    stack =
      "hvac.conf: t = 26 until 2027-01-08 10:00\n  over 24 until 2027-01-08 12:00\n  over 21\n"
    expect run_command("status site") == CommandResult { stdout: stack + unwatched }

    wait(2h)
    expect run_command("status site") == CommandResult {
      exit_code: 1,
      stdout: "{stack}ATTENTION hvac.conf: t: is overdue\n{unwatched}",
    }

    expect text() == "t = 26 # expires 10:00\n"
  })
}

test "a permanent edit stands, even if its comment says that it has no expiry" with scenarios {
  with_site("t = 21\n", () => {
    write_and_run("t = 24 # expires 22:00\n")
    write("t = 22 # permanent, no expiry\n")
    _ = run_command("once site")
    write_and_run("t = 26 # expires now\n")
    expect text() == "t = 22 # permanent, no expiry\n"
  })
}

const unmarked =
  "hvac.conf: t: the expiry isn't in a comment, so it won't be unwound. Put # or ; before it"

test "an expiry with the wrong mark or none is reported, and can be mended" with scenarios {
  with_site("t = 21\n", () => {
    line = each(
      "t = 24 // expires 22:00",
      "t = 24 expires 22:00",
      "t = 24 (expires 22:00)",
      "t = 24//expires 22:00",
      "t = 24 expires in 2h",
      "t = 24 expires at 22:00",
      "t = 24 // expires mon 06:00",
      "t = 24 (Expires: 10pm)",
      "t = 24 // board meeting, expires now",
    )
    write("{line}\n")
    expect_warning(unmarked)
    expect text() == "{line}\n"

    write_and_run("t = 24 # expires now\n")
    expect text() == "t = 21\n"
    expect_no_warning()
  })
}

test "an expiry with the wrong mark doesn't cost the override under it" with scenarios {
  with_site("t = 21\n", () => {
    write_and_run("t = 23 # expires in 1h\n")
    wait(10m)
    write("t = 24 // expires 22:00\n")
    expect_warning(unmarked)
    write_and_run("t = 24 # expires now\n")
    expect text().starts_with("t = 23 # expires 2027-01-08 10:00")
    wait(49m)
    run_once()
    expect text() != "t = 21\n"
    wait(1m)
    run_once()
    expect text() == "t = 21\n"
  })
}

test "a value that only mentions an expiry is permanent" with scenarios {
  with_new_site("t = 21\n", () => {
    if each(true, false) { run_once() }
    lines = [
      "url = http://bms/?expires=1",
      `msg = "Pass expires 22:00"`,
      "mode = expire",
      "policy = lock on expiry",
      `list = ["a expires 22:00"]`,
      "banner = Pass expires 22:00 # no expiry",
    ]
    write_and_run(lines.join("\n"))
    expect_no_warning()
    expect log().is_empty()
  })
}

const is_utf16 = "is UTF-16, so nothing in it will be unwound. Save it as UTF-8"

test "a UTF-16 file is reported once it has an expiry, and is left alone" with scenarios {
  with_new_site("t = 21\n", () => {
    is_big_endian = each(true, false)
    write(utf16("t = 21\r\n", is_big_endian), "hvac.ini")
    expect_no_warning()
    expect log().is_empty()

    overridden = utf16("t = 24 ; expires now\r\n", is_big_endian)
    write(overridden, "hvac.ini")
    expect_warning("hvac.ini: {is_utf16}")
    expect raw_bytes("hvac.ini") == overridden
  })
}

test "a file that's saved as UTF-16 keeps its override, until it can be read again" with scenarios {
  with_site("t = 21\n", () => {
    overridden = "t = 24 # expires in 1h\n"
    write_and_run(overridden)
    encoded = utf16(each(overridden, "t = 22\n"), each(true, false))
    write(encoded)
    expect_warning("hvac.conf: {is_utf16}")
    wait(2h)
    expect site.once() == 1
    expect raw_bytes() == encoded

    (last_save, expected, entry) = each(
      (overridden, "t = 21\n", "hvac.conf: t: expired: 24 until"),
      ("t = 22\n", "t = 22\n", "hvac.conf: t: set permanently to 22"),
    )
    write_and_run(last_save)
    expect text() == expected
    expect_no_warning()
    expect log() is [_, _, last] and last.starts_with(entry)
  })
}
