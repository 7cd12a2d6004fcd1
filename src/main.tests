// These tests run the real main on a simulated machine, just after 09:00 UTC on 2027-03-01.
import file_details
import server/scenarios {
  CommandResult, count_writes_containing, main_host, read_file, run_command, wait, write_file,
}
import ./encodings { utf16 }

fn with_site(scene: fn()) {
  scenarios.run(main, autostart: false, files: [("site/a.conf", "t = 21\n")], scene)
}

fn run_once() { expect run_command("once site").exit_code == 0 }

// Saves a.conf, and has it noticed.
fn save_and_note(text: Str) {
  write_file("site/a.conf", text)
  run_once()
}

test "each run unwinds what has expired" with scenarios {
  with_site(() => {
    run_once()
    save_and_note("t = 24 # expires 12:00\n")
    save_and_note("t = 26 # expires in 1h\n")
    wait(2h)
    run_once()
    expect read_file("site/a.conf") == "t = 24 # expires 2027-03-01 12:00\n"
    wait(1h)
    run_once()
    expect read_file("site/a.conf") == "t = 21\n"
  })
}

test "after downtime, no expired value is ever written" with scenarios {
  with_site(() => {
    run_once()
    save_and_note("t = 24 # expires 12:00\n")
    save_and_note("t = 26 # expires 10:00\n")
    wait(5h)
    before = count_writes_containing("t = 24")
    run_once()
    expect read_file("site/a.conf") == "t = 21\n" and count_writes_containing("t = 24") == before
  })
}

test "a permanent edit during downtime stands" with scenarios {
  with_site(() => {
    run_once()
    save_and_note("t = 24 # expires 12:00\n")
    write_file("site/a.conf", each("t = 22\n", "t = 24\n"))
    edited = read_file("site/a.conf")
    wait(5h)
    run_once()
    expect read_file("site/a.conf") == edited
  })
}

test "an override made during downtime counts from its save" with scenarios {
  with_site(() => {
    run_once()
    write_file("site/a.conf", each("t = 24 # expires 12:00\n", "t = 24 # expires in 3h\n"))
    wait(5h)
    run_once()
    expect read_file("site/a.conf") == "t = 21\n"
  })
}

test "only settings files are changed, and they needn't be UTF-8" with scenarios {
  with_site(() => {
    (path, options, is_changed) = each(
      ("east/b.ini", "", true),
      ("b.txt", "--suffix .txt", true),
      ("b.txt", "", false),
      ("b.conf~", "", false),
      (".git/b.conf", "", false),
    )
    permanent = concat(["t = 21 # ", [0xb0], "C\n"])
    for contents in [permanent, copy "t = 24 # expires now\n".bytes] {
      write_file("site/{path}", contents)
      expect run_command("once site {options}").exit_code == 0
    }

    expect (scenarios.read_file_bytes("site/{path}") == permanent) == is_changed
  })
}

test "a damaged ledger is refused, and not overwritten" with scenarios {
  with_site(() => {
    write_file("site/.lapse/state", "nonsense")
    result = run_command("once site")
    expect result.exit_code == 2 and result.stderr.contains("is damaged")
    expect read_file("site/.lapse/state") == "nonsense"
  })
}

test "a missing folder is reported" with scenarios {
  with_site(() => {
    expect run_command("once x")
      == CommandResult { exit_code: 2, stderr: "lapse: \"x\": no such file or folder\n" }
  })
}

// The shift log's entries, without their times.
fn logged() -> List<Text> {
  (read_file("site/shift.log") else "").lines().map(line => copy line.slice(21, line.size) else "")
}

test "the shift log tells the story" with scenarios {
  with_site(() => {
    run_once()
    save_and_note("t = 24 # expires 12:00, Ann\n")
    save_and_note("t = 24 # expires 13:00, Ann\n")
    save_and_note("t = 25 # expires 10:00\n")
    save_and_note("t = 26 # expires 10:30\n")
    wait(2h)
    run_once()
    save_and_note("t = 22\n")
    expect (read_file("site/shift.log") else "").starts_with("2027-03-01 09:00:")
    expect logged() == [
      "a.conf: t: overridden: 24 until 2027-03-01 12:00, over 21  # expires 12:00, Ann",
      "a.conf: t: rescheduled: 24 until 2027-03-01 13:00, and no longer until 2027-03-01 12:00",
      "a.conf: t: overridden: 25 until 2027-03-01 10:00, over 24 until 2027-03-01 13:00  # expires 10:00",
      "a.conf: t: overridden: 26 until 2027-03-01 10:30, over 25 until 2027-03-01 10:00  # expires 10:30",
      "a.conf: t: expired under a newer override: 25 until 2027-03-01 10:00",
      "a.conf: t: expired: 26 until 2027-03-01 10:30; back to 24 until 2027-03-01 13:00",
      "a.conf: t: set permanently to 22, which ends 24 until 2027-03-01 13:00",
    ]
  })
}

test "a value can't put control characters in the log" with scenarios {
  with_site(() => {
    run_once()
    save_and_note("t = \u{1b}[2J\r24 # expires 12:00\n")
    expect logged() is [line] and line.chars.all(c => not c.is_unsafe_to_print())
  })
}

test "a log that can't be written holds up no expiry, and catches up" with scenarios {
  with_site(() => {
    run_once()
    save_and_note("t = 24 # expires 10:00\n")
    main_host().edit_disk(disk => { disk.denied = ["site/shift.log"] })
    wait(2h)
    expect run_command("once site").exit_code == 2 and read_file("site/a.conf") == "t = 21\n"
    main_host().edit_disk(disk => { disk.denied = [] })
    run_once()
    expect logged().count(line => line.contains("back to 21")) == 1
  })
}

test "whatever fails during an expiry, it's made and logged once" with scenarios {
  with_site(() => {
    run_once()
    save_and_note("t = 24 # expires 12:00\n")
    save_and_note("t = 26 # expires 10:00\n")
    scenarios.move_clock(2h)
    _ = simulate(() => run_command("once site"))
    run_once()
    expect read_file("site/a.conf") == "t = 24 # expires 2027-03-01 12:00\n"
    scenarios.move_clock(2h)
    run_once()
    expect read_file("site/a.conf") == "t = 21\n"
    expect logged().count(line => line.contains("overridden")) == 2
    expect logged().count(line => line.ends_with("back to 24 until 2027-03-01 12:00")) == 1
    expect logged().count(line => line.ends_with("back to 21")) == 1
  })
}

test "whatever fails as a then is first seen, it's kept and logged once" with scenarios {
  set_time_limit(120s)
  with_site(() => {
    run_once()
    save_and_note("t = 23 # expires 12:00 then 19\n")
    write_file("site/a.conf", "t = 26 # expires 10:00 then 20\n")
    scenarios.move_clock(2h)
    _ = simulate(() => run_command("once site"))
    run_once()
    expect read_file("site/a.conf") == "t = 23 # expires 2027-03-01 12:00\n"
    scenarios.move_clock(2h)
    run_once()
    expect read_file("site/a.conf") == "t = 20\n"
    expect logged().filter(line => line.contains("permanent")) == [
      "a.conf: t: permanent value changed from 21 to 19",
      "a.conf: t: permanent value changed from 19 to 20",
    ]
  })
}

test "an entry that a failing disk left unsynced in the log survives a power cut" with scenarios {
  with_site(() => {
    run_once()
    save_and_note("t = 24 # expires 12:00\n")
    save_and_note("t = 26 # expires 10:00\n")
    scenarios.move_clock(2h)

    // The log's sync fails, and so does cutting the entry off. The power goes after the next run.
    result = simulate(
      replay: "error(Disk.sync_yielding, 17, failed(other)), error(Disk.size, 3, failed(other)), late_power_loss(after_failed_sync, 1)",
      () => run_command("once site"),
    )
    expect result.exit_code == 2 and result.stderr.contains("shift.log")
    run_once()
    expect logged().count(line => line.ends_with("back to 24 until 2027-03-01 12:00")) == 1
  })
}

test "whatever fails as two files' edits are first seen, each is unwound and logged once"
    with scenarios {
  set_time_limit(120s)
  with_site(() => {
    write_file("site/b.conf", "t = 18\n")
    run_once()
    write_file("site/a.conf", "t = 24 # expires now\nfan = 1\n")
    write_file("site/b.conf", "t = 25 # expires now\n")
    scenarios.move_clock(2h)
    _ = simulate(() => run_command("once site"))
    run_once()
    expect read_file("site/a.conf") == "t = 21\nfan = 1\n"
      and read_file("site/b.conf") == "t = 18\n"
    expect logged().count(line => line.ends_with("back to 21")) == 1
    expect logged().count(line => line.ends_with("back to 18")) == 1
  })
}

test "the log isn't public, and may be rotated" with scenarios {
  with_site(() => {
    run_once()
    save_and_note("t = 24 # expires 10:00\n")
    main_host().run_function(() => io.rename("site/shift.log", "site/shift.log.1"))
    wait(2h)
    run_once()
    expect logged() == ["a.conf: t: expired: 24 until 2027-03-01 10:00; back to 21"]
    expect main_host().run_function(() => file_details.metadata("site/shift.log", true)?.mode)
      == 0o640

    // It's no settings file, whatever the suffix.
    expect run_command("once site --suffix .conf --suffix .log").exit_code == 0
    write_file("site/shift.log", "t = 1 # expires now\n")
    expect run_command("once site --suffix .conf --suffix .log").exit_code == 0
    expect read_file("site/shift.log") == "t = 1 # expires now\n"
  })
}

test "a file that's renamed over another ends that one's overrides, and the log says so"
    with scenarios {
  with_site(() => {
    write_file("site/b.conf", "t = 18\n")
    run_once()
    save_and_note("t = 24 # expires 10:00\n")
    main_host().run_function(() => io.rename("site/b.conf", "site/a.conf"))
    wait(2h)
    run_once()
    expect read_file("site/a.conf") == "t = 18\n"
    expect logged()[1..] == ["a.conf: replaced by b.conf, which ends the overrides that it had"]
  })
}

test "a file with an override can be replaced by another, time after time" with scenarios {
  with_site(() => {
    for value in [18, 19, 20] {
      write_file("site/b.conf", "t = {value}\n")
      run_once()
      save_and_note("t = 24 # expires 10:00\n")
      main_host().run_function(() => io.rename("site/b.conf", "site/a.conf"))
      run_once()
    }

    expect logged().count(line => line.starts_with("a.conf: replaced by b.conf")) == 3
    save_and_note("t = 24 # expires now\n")
    expect read_file("site/a.conf") == "t = 20\n"
  })
}

test "a file that's dated in the future doesn't make an override last longer" with scenarios {
  with_site(() => {
    run_once()
    scenarios.move_clock(100h)
    main_host().run_function(() => io.save("site/a.conf", "t = 24 # expires in 1h\n"))
    scenarios.move_clock(-100h)
    run_once()
    wait(2h)
    run_once()
    expect read_file("site/a.conf") == "t = 21\n"
  })
}

test "someone else's file is only read once it has been still for a second" with scenarios {
  with_site(() => {
    run_once()
    write_file("site/a.conf", "t = 24")
    main_host().edit_disk(disk => { disk.user = 1000 })
    expect run_command("once site").stderr.contains("a.conf: is still being written")
    write_file("site/a.conf", "t = 24 # expires now\n")
    wait(1s)
    run_once()
    expect read_file("site/a.conf") == "t = 21\n"
  })
}

test "a symbolic link is reported, and isn't followed" with scenarios {
  with_site(() => {
    write_file("site/b.txt", "t = 18\n")
    main_host().run_function(() => file_details.make_symlink("b.txt", "site/b.conf"))
    expect run_command("once site").stderr.contains("ATTENTION b.conf: is a link")
    write_file("site/b.txt", "t = 24 # expires now\n")
    expect run_command("once site").exit_code == 1
    expect read_file("site/b.txt") == "t = 24 # expires now\n"
  })
}

test "what needs a person is logged once, and the line is left alone" with scenarios {
  with_site(() => {
    run_once()
    (path, text, warning) = each(
      ("a.conf", "t = 24 # expires tonight\n", "t: the expiry \"tonight\" can't be read"),
      ("a.conf", "t = 21\nt = 24 # expires now\n", "t: is on more than one line"),
      ("a.conf", "# expires now\nt = 24\n", "this expiry does nothing"),
      ("b.conf", "t = 24 # expires 22:00\n", "t: the value underneath was never seen"),
      ("b.conf", "t = 24 # expires now\n", "t: has expired, but"),
      (".lapse/conflict-1-a.conf", "t = 23\n", "is a save that collided"),
    )
    write_file("site/{path}", text)
    for _ in 0..2 { expect run_command("once site").exit_code == 1 }
    expect logged().count(line => line.starts_with("ATTENTION {path}: {warning}")) == 1
    expect read_file("site/{path}") == text
  })
}

test "a missing file is reported, and unwound when it comes back" with scenarios {
  with_site(() => {
    run_once()
    save_and_note("t = 24 # expires 10:00\n")
    main_host().run_function(() => io.rename("site/a.conf", "site/a.off"))
    expect run_command("once site").stderr.contains("ATTENTION a.conf: is missing")
    wait(2h)
    run_once()
    main_host().run_function(() => io.rename("site/a.off", "site/b.conf"))
    run_once()
    expect read_file("site/b.conf") == "t = 21\n"
  })
}

test "a file that can't be read holds up no other" with scenarios {
  with_site(() => {
    write_file("site/0.conf", "")
    run_once()
    write_file("site/a.conf", "t = 24 # expires now\n")
    main_host().edit_disk(disk => { disk.denied = ["site/0.conf"] })
    expect run_command("once site").stderr.contains("ATTENTION 0.conf: can't be read")
    expect read_file("site/a.conf") == "t = 21\n"
  })
}

test "status shows each stack, and says when one is overdue" with scenarios {
  with_site(() => {
    expect run_command("status site").exit_code == 2
    run_once()
    unwatched = "No watcher is running, so this is as of the last run.\n"
    expect run_command("status site") == CommandResult { stdout: "No overrides.\n{unwatched}" }

    save_and_note("t = 24 # expires 12:00\n")
    save_and_note("t = 26 # expires 10:00\n")
    stack = "a.conf: t = 26 until 2027-03-01 10:00\n  over 24 until 2027-03-01 12:00\n  over 21\n"
    expect run_command("status site") == CommandResult { stdout: stack + unwatched }

    wait(2h)
    expect run_command("status site") == CommandResult {
      exit_code: 1,
      stdout: "{stack}ATTENTION a.conf: t: is overdue\n{unwatched}",
    }

    expect read_file("site/a.conf") == "t = 26 # expires 10:00\n"
  })
}

test "a permanent edit stands, even if its comment says that it has no expiry" with scenarios {
  with_site(() => {
    run_once()
    save_and_note("t = 24 # expires 22:00\n")
    write_file("site/a.conf", "t = 22 # permanent, no expiry\n")
    _ = run_command("once site")
    save_and_note("t = 26 # expires now\n")
    expect read_file("site/a.conf") == "t = 22 # permanent, no expiry\n"
  })
}

// Checks that `once` and `status` both give just this warning.
fn expect_warning(warning: Str) {
  expect run_command("once site").exit_code == 1
  result = run_command("status site")
  expect result.exit_code == 1 and result.stdout.count("ATTENTION") == 1
  expect result.stdout.contains("ATTENTION {warning}")
  expect logged().count(line => line.starts_with("ATTENTION {warning}")) == 1
}

fn expect_no_warning() {
  run_once()
  expect run_command("status site").exit_code == 0
}

const unmarked =
  "a.conf: t: the expiry isn't in a comment, so it won't be unwound. Put # or ; before it"

test "an expiry with the wrong mark or none is reported, and can be mended" with scenarios {
  with_site(() => {
    run_once()
    line = each(
      "t = 24 // expires 22:00",
      "t = 24 expires 22:00",
      "t = 24 (expires 22:00)",
      "t = 24//expires 22:00",
      "t = 24 expires in 2h",
      "t = 24 expires at 22:00",
      "t = 24 // expires mon 06:00",
      "t = 24 (Expires: 10pm)",
      "t = 24 // board meeting, expires now",
    )
    write_file("site/a.conf", "{line}\n")
    expect_warning(unmarked)
    expect read_file("site/a.conf") == "{line}\n"

    save_and_note("t = 24 # expires now\n")
    expect read_file("site/a.conf") == "t = 21\n"
    expect_no_warning()
  })
}

test "an expiry with the wrong mark doesn't cost the override under it" with scenarios {
  with_site(() => {
    run_once()
    save_and_note("t = 23 # expires in 1h\n")
    wait(10m)
    write_file("site/a.conf", "t = 24 // expires 22:00\n")
    expect_warning(unmarked)
    save_and_note("t = 24 # expires now\n")
    expect (read_file("site/a.conf") else "").starts_with("t = 23 # expires 2027-03-01 10:00")
    wait(49m)
    run_once()
    expect read_file("site/a.conf") != "t = 21\n"
    wait(1m)
    run_once()
    expect read_file("site/a.conf") == "t = 21\n"
  })
}

test "a value that only mentions an expiry is permanent" with scenarios {
  with_site(() => {
    if each(true, false) { run_once() }
    lines = [
      "url = http://bms/?expires=1",
      `msg = "Pass expires 22:00"`,
      "mode = expire",
      "policy = lock on expiry",
      `list = ["a expires 22:00"]`,
      "banner = Pass expires 22:00 # no expiry",
    ]
    save_and_note(lines.join("\n"))
    expect_no_warning()
    expect logged().is_empty()
  })
}

const is_utf16 = "is UTF-16, so nothing in it will be unwound. Save it as UTF-8"

test "a UTF-16 file is reported once it has an expiry, and is left alone" with scenarios {
  with_site(() => {
    is_big_endian = each(true, false)
    write_file("site/a.ini", utf16("t = 21\r\n", is_big_endian))
    expect_no_warning()
    expect logged().is_empty()

    overridden = utf16("t = 24 ; expires now\r\n", is_big_endian)
    write_file("site/a.ini", overridden)
    expect_warning("a.ini: {is_utf16}")
    expect scenarios.read_file_bytes("site/a.ini") == overridden
  })
}

test "a file that's saved as UTF-16 keeps its override, until it can be read again" with scenarios {
  with_site(() => {
    run_once()
    text = "t = 24 # expires in 1h\n"
    save_and_note(text)
    encoded = utf16(each(text, "t = 22\n"), each(true, false))
    write_file("site/a.conf", encoded)
    expect_warning("a.conf: {is_utf16}")
    wait(2h)
    expect run_command("once site").exit_code == 1
    expect scenarios.read_file_bytes("site/a.conf") == encoded

    (last_save, expected, entry) = each(
      (text, "t = 21\n", "a.conf: t: expired: 24 until"),
      ("t = 22\n", "t = 22\n", "a.conf: t: set permanently to 22"),
    )
    save_and_note(last_save)
    expect read_file("site/a.conf") == expected
    expect_no_warning()
    expect logged() is [_, _, last] and last.starts_with(entry)
  })
}
