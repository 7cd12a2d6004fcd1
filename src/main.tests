// These tests run the real main on a simulated machine, just after 09:00 UTC on 2027-03-01.
import server/scenarios {
  CommandResult, count_writes_containing, main_host, read_file, run_command, wait, write_file,
}

fn with_site(scene: fn()) {
  scenarios.run(main, autostart: false, files: [("site/a.conf", "t = 21\n")], scene)
}

fn run_once() { expect run_command("once site").exit_code == 0 }

// Saves a.conf, and has it noticed.
fn save_and_note(text: Str) {
  write_file("site/a.conf", text)
  run_once()
}

test "each run unwinds what has expired" with scenarios {
  with_site(() => {
    run_once()
    save_and_note("t = 24 # expires 12:00\n")
    save_and_note("t = 26 # expires in 1h\n")
    wait(2h)
    run_once()
    expect read_file("site/a.conf") == "t = 24 # expires 2027-03-01 12:00\n"
    wait(1h)
    run_once()
    expect read_file("site/a.conf") == "t = 21\n"
  })
}

test "after downtime, no expired value is ever written" with scenarios {
  with_site(() => {
    run_once()
    save_and_note("t = 24 # expires 12:00\n")
    save_and_note("t = 26 # expires 10:00\n")
    wait(5h)
    before = count_writes_containing("t = 24")
    run_once()
    expect read_file("site/a.conf") == "t = 21\n" and count_writes_containing("t = 24") == before
  })
}

test "a permanent edit during downtime stands" with scenarios {
  with_site(() => {
    run_once()
    save_and_note("t = 24 # expires 12:00\n")
    write_file("site/a.conf", each("t = 22\n", "t = 24\n"))
    edited = read_file("site/a.conf")
    wait(5h)
    run_once()
    expect read_file("site/a.conf") == edited
  })
}

test "an override made during downtime counts from its save" with scenarios {
  with_site(() => {
    run_once()
    write_file("site/a.conf", each("t = 24 # expires 12:00\n", "t = 24 # expires in 3h\n"))
    wait(5h)
    run_once()
    expect read_file("site/a.conf") == "t = 21\n"
  })
}

test "only settings files are changed, and they needn't be UTF-8" with scenarios {
  with_site(() => {
    (path, options, is_changed) = each(
      ("east/b.ini", "", true),
      ("b.txt", "--suffix .txt", true),
      ("b.txt", "", false),
      ("b.conf~", "", false),
      (".git/b.conf", "", false),
    )
    permanent = concat(["t = 21 # ", [0xb0], "C\n"])
    for contents in [permanent, copy "t = 24 # expires now\n".bytes] {
      write_file("site/{path}", contents)
      expect run_command("once site {options}").exit_code == 0
    }

    expect (scenarios.read_file_bytes("site/{path}") == permanent) == is_changed
  })
}

test "a damaged ledger is refused, and not overwritten" with scenarios {
  with_site(() => {
    write_file("site/.lapse/state", "nonsense")
    result = run_command("once site")
    expect result.exit_code == 2 and result.stderr.contains("is damaged")
    expect read_file("site/.lapse/state") == "nonsense"
  })
}

test "a missing folder is reported" with scenarios {
  with_site(() => {
    expect run_command("once x")
      == CommandResult { exit_code: 2, stderr: "lapse: \"x\": no such file or folder\n" }
  })
}
