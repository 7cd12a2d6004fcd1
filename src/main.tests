// Which files the commands read, and what they do if they can't, through the real main.
import file_details
import server/scenarios { CommandResult, main_host, run_command, wait }
import ./site { raw_bytes, run_once, text, with_new_site, with_site, write }

test "only settings files are changed, and they needn't be UTF-8" with scenarios {
  with_new_site("t = 21\n", () => {
    (path, options, is_changed) = each(
      ("east/vent.ini", "", true),
      ("vent.txt", "--suffix .txt", true),
      ("vent.txt", "", false),
      ("vent.conf~", "", false),
      (".git/vent.conf", "", false),
    )
    permanent = concat(["t = 21 # ", [0xb0], "C\n"])
    for contents in [permanent, copy "t = 24 # expires now\n".bytes] {
      write(contents, path)
      expect run_command("once site {options}").exit_code == 0
    }

    expect (raw_bytes(path) == permanent) == is_changed
  })
}

test "a damaged ledger is refused, and not overwritten" with scenarios {
  with_new_site("t = 21\n", () => {
    write("nonsense", ".lapse/state")
    result = run_command("once site")
    expect result.exit_code == 2 and result.stderr.contains("is damaged")
    expect text(".lapse/state") == "nonsense"
  })
}

test "a missing folder is reported" with scenarios {
  with_new_site("t = 21\n", () => {
    expect run_command("once x")
      == CommandResult { exit_code: 2, stderr: "lapse: \"x\": no such file or folder\n" }
  })
}

test "someone else's file is only read once it has been still for a second" with scenarios {
  with_site("t = 21\n", () => {
    write("t = 24")
    main_host().edit_disk(disk => { disk.user = 1000 })
    expect run_command("once site").stderr.contains("hvac.conf: is still being written")
    write("t = 24 # expires now\n")
    wait(1s)
    run_once()
    expect text() == "t = 21\n"
  })
}

test "a symbolic link is reported, and isn't followed" with scenarios {
  with_new_site("t = 21\n", () => {
    write("t = 18\n", "vent.txt")
    main_host().run_function(() => file_details.make_symlink("vent.txt", "site/vent.conf"))
    expect run_command("once site").stderr.contains("ATTENTION vent.conf: is a link")
    write("t = 24 # expires now\n", "vent.txt")
    expect site.once() == 1
    expect text("vent.txt") == "t = 24 # expires now\n"
  })
}

test "a file that can't be read holds up no other" with scenarios {
  with_new_site("t = 21\n", () => {
    write("", "0.conf")
    run_once()
    write("t = 24 # expires now\n")
    main_host().edit_disk(disk => { disk.denied = ["site/0.conf"] })
    expect run_command("once site").stderr.contains("ATTENTION 0.conf: can't be read")
    expect text() == "t = 21\n"
  })
}
