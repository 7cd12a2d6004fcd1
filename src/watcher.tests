// These tests run `lapse watch` on a simulated machine, just after 09:00 UTC on 2027-03-01.
import server/scenarios {
  HostProcess, becomes_true, consistently, main_host, move_clock, read_file, run_command,
  set_disk_fault, start_command, wait,
}
import ./main

fn with_watcher(scene: fn(HostProcess)) {
  scenarios.run(main.main, autostart: false, files: [("site/east/a.conf", "t = 21\n")], () => {
    process = start_command("watch site")
    wait(1s)
    scene(process)
  })
}

// Saves as most editors do, by a rename.
fn save(text: Str, path: Path = "site/east/a.conf") {
  main_host().run_function(() => io.save(path, text))
  wait(1s)
}

fn shows(text: Str, path: Str = "site/east/a.conf") -> Bool { read_file(path) == text }

test "each override is unwound on time, and not before" with scenarios {
  with_watcher(_ => {
    save("t = 24 # expires 09:00:40\n")
    save("t = 26 # expires in 10s\n")
    save("t = 26 # expires in 20s\n")
    expect consistently(18.5s, () => shows("t = 26 # expires in 20s\n"))
    expect becomes_true(1s, () => shows("t = 24 # expires 2027-03-01 09:00:40\n"))
    expect consistently(15s, () => not shows("t = 21\n"))
    expect becomes_true(3s, () => shows("t = 21\n"))
  })
}

test "what's remembered is saved again if it's removed" with scenarios {
  with_watcher(process => {
    save("t = 24 # expires 22:00\n")
    main_host().run_function(() => io.remove_tree("site/.lapse"))
    wait(31s)
    process.signal(:kill)
    move_clock(14h)
    expect run_command("once site").exit_code == 0 and shows("t = 21\n")
  })
}

test "a clock that's set forward is noticed" with scenarios {
  with_watcher(_ => {
    save("t = 24 # expires 22:00\n")
    move_clock(14h)
    expect becomes_true(2s, () => shows("t = 21\n"))
  })
}

test "a rename and a first override that come together are followed" with scenarios {
  with_watcher(_ => {
    main_host().run_function(() => {
      io.rename("site/east", "site/west")
      io.rename("site/west/a.conf", "site/west/b.conf")
      io.save("site/west/b.conf", "t = 24 # expires in 5s\n")
    })

    expect becomes_true(6s, () => shows("t = 21\n", "site/west/b.conf"))
  })
}

test "a reported rename is followed, however much else the save changes" with scenarios {
  with_watcher(_ => {
    main_host().run_function(() => {
      io.rename("site/east/a.conf", "site/east/b.conf")
      io.rename("site/east", "site/west")
      io.save("site/west/b.conf", "t = 24 # expires in 5s\nfan = on\n")
    })

    expect becomes_true(6s, () => shows("t = 21\nfan = on\n", "site/west/b.conf"))
  })
}

test "half a line isn't taken for a permanent edit" with scenarios {
  with_watcher(_ => {
    main_host().run_function(() => {
      file = io.open_to_write("site/east/a.conf")
      file.resize(0)
      file.add("t = 24")
      _ = tasks.sleep(10s)
      file.add(" # expires in 5s\n")
    })

    expect becomes_true(7s, () => shows("t = 21\n"))
  })
}

test "edits are followed while the disk is failing, and unwound once it works" with scenarios {
  with_watcher(process => {
    main_host().edit_disk(disk => { disk.denied = ["site/.lapse"] })
    save("t = 22\n")
    save("t = 24 # expires in 5s\n")
    wait(1m)
    main_host().edit_disk(disk => { disk.denied = [] })
    expect becomes_true(31s, () => shows("t = 22\n"))
    expect process.stderr().count("denied") == 1
  })
}

test "a full disk only delays an expiry" with scenarios {
  with_watcher(_ => {
    save("t = 24 # expires in 5s\n")
    set_disk_fault(:full)
    wait(10s)
    set_disk_fault(:ok)
    expect becomes_true(31s, () => shows("t = 21\n"))
  })
}

test "a second copy is refused, and SIGTERM stops the first" with scenarios {
  with_watcher(process => {
    second = run_command(each("watch site", "once site"))
    expect second.exit_code == 2 and second.stderr.contains("another lapse")
    process.signal(:term)
    expect process.wait_for_exit(1s) == 143
  })
}

test "it stops if its folder is moved" with scenarios {
  with_watcher(process => {
    main_host().run_function(() => io.rename("site", "elsewhere"))
    expect process.wait_for_exit(2s) == 2
  })
}

test "an expiry waits for a file that's open for writing, and says so" with scenarios {
  with_watcher(process => {
    save("t = 24 # expires in 5s\n")
    main_host().run_function(() => {
      file = io.open_to_write("site/east/a.conf")
      _ = tasks.sleep(10s)
      file.write_at(file.size(), "fan = on\n")
    })

    expect becomes_true(1s, () => shows("t = 21\nfan = on\n"))
    expect process.stderr().count("the file can't be changed: it's in use") == 1
  })
}

test "a save that moves the old file aside for a moment raises no warning" with scenarios {
  with_watcher(process => {
    save("t = 24 # expires in 5s\n")
    main_host().run_function(() => io.rename("site/east/a.conf", "site/east/a.conf~"))
    wait(1s)
    save("t = 25 # expires in 5s\n")
    expect becomes_true(5s, () => shows("t = 21\n"))
    expect not process.stderr().contains("ATTENTION")
  })
}

test "status works beside the watcher, and shows a warning until it's dealt with" with scenarios {
  with_watcher(_ => {
    save("t = 24 # expires soon\n")
    wait(3s)
    result = run_command("status site")
    expect result.exit_code == 1 and result.stdout.contains("ATTENTION east/a.conf: t: the expiry")
    save("t = 24\n")
    expect run_command("status site") == scenarios.CommandResult { stdout: "No overrides.\n" }
  })
}

test "a draft whose name was used before doesn't undo a permanent edit" with scenarios {
  with_watcher(process => {
    (draft, target): (Path, Path) = ("site/east/new.conf", "site/east/a.conf")
    save("t = 21\nfan = 1\n")
    if each(true, false) {
      save("t = 24 # expires 22:00\nfan = 1\n", draft)
      main_host().run_function(() => io.rename(draft, target))
    } else {
      save("t = 21\nfan = 1\n", draft)
      main_host().run_function(() => io.remove(draft))
    }

    wait(5s)
    save("t = 21\nfan = 2\n")
    main_host().run_function(() => {
      io.save(draft, "t = 21\nfan = 3 # expires now\n")
      io.rename(draft, target)
    })

    wait(1s)
    expect read_file("site/east/a.conf") == "t = 21\nfan = 2\n"
    expect not process.stderr().contains("is missing")
  })
}

test "files that trade names or move up one, and are saved straight away, keep their values"
    with scenarios {
  with_watcher(_ => {
    save("t = 18\n", "site/east/b.conf")
    save("t = 24 # expires 22:00\n")
    save("t = 25 # expires 22:00\n", "site/east/b.conf")
    (aside, name) = each(("c.conf", "c.conf"), ("c.conf", "a.conf"), ("aside", "a.conf"))
    main_host().run_function(() => {
      io.rename("site/east/b.conf", "site/east/{aside}")
      io.rename("site/east/a.conf", "site/east/b.conf")
      if name != aside { io.rename("site/east/{aside}", "site/east/{name}") }
      io.save("site/east/b.conf", "t = 24 # expires now\n", durable: false)
      io.save("site/east/{name}", "t = 25 # expires now\n", durable: false)
    })

    wait(1s)
    expect read_file("site/east/b.conf") == "t = 21\n"
    expect read_file("site/east/{name}") == "t = 18\n"
  })
}

test "another file's writes neither cut a save in two nor hold it up" with scenarios {
  with_watcher(process => {
    main_host().run_function(() => {
      for number in 0..40 {
        if number == 0 { io.save("site/east/a.conf", "t = 24\n", durable: false) }
        if number == 3 {
          io.save("site/east/a.conf", "t = 24 # expires 22:00\n", durable: false)
        }

        io.save("site/east/readings.csv", "{number}", durable: false)
        _ = tasks.sleep(5ms)
      }
    })

    expect process.stderr().contains("overridden: 24 until 2027-03-01 22:00, over 21")
  })
}

fn rename(from: Path, to: Path) { main_host().run_function(() => io.rename(from, to)) }

fn logged(text: Str) -> Int { (read_file("site/shift.log") else "").count(text) }

test "a deleted draft doesn't undo a permanent edit, however slowly its name is used again"
    with scenarios {
  with_watcher(process => {
    draft: Path = "site/east/new.conf"
    save("t = 42\n", draft)
    main_host().run_function(() => io.remove(draft))
    save("t = 22\n")
    wait(2m)
    save("t = 24 # expires in 1h\n", draft)
    wait(9s)

    // The watcher keeps running, or is restarted before the rename or after it.
    restart = each("never", "before", "after")
    if restart != "never" { process.signal(:kill) }
    var restarted = List<HostProcess>()
    if restart == "before" { restarted.push(start_command("watch site")) }
    wait(1s)
    rename(draft, "site/east/a.conf")
    if restart == "after" { restarted.push(start_command("watch site")) }

    wait(1h - 13s)
    expect shows("t = 24 # expires in 1h\n")
    wait(3s)
    expect read_file("site/east/a.conf") == "t = 22\n"
    expect logged("expired") == 1 and logged("back to 22") == 1
  })
}

test "a file that leaves, and returns with a new override, keeps its value" with scenarios {
  with_watcher(_ => {
    rename("site/east/a.conf", "a.conf")
    wait(2m)
    save("t = 24 # expires in 1h\n", "a.conf")
    rename("a.conf", "site/east/a.conf")
    wait(1h)
    expect read_file("site/east/a.conf") == "t = 21\n"
  })
}
