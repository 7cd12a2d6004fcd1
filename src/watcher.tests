// `lapse watch`, through the real main. That includes the renames and drafts that it takes a
// running watcher to see.
import io
import tasks
import server/scenarios {
  CommandResult, HostProcess, becomes_true, consistently, main_host, move_clock, run_command,
  set_disk_fault, start_command, wait,
}
import ./site { logged, once, remove, rename, save, start_watcher, text, with_new_site }

const floor = "east/a.conf"

// The file is in a subfolder, and the watcher is the first to see it.
fn with_floor_watched(scene: fn(HostProcess)) {
  with_new_site("t = 21\n", floor, () => scene(start_watcher()))
}

test "each override is unwound on time, and not before" with scenarios {
  with_floor_watched(_ => {
    save("t = 24 # expires 09:00:42\n", floor)
    save("t = 26 # expires in 10s\n", floor)
    save("t = 26 # expires in 20s\n", floor)
    expect consistently(18.5s, () => text(floor) == "t = 26 # expires in 20s\n")
    expect becomes_true(1s, () => text(floor) == "t = 24 # expires 2027-01-08 09:00:42\n")
    expect consistently(15s, () => text(floor) != "t = 21\n")
    expect becomes_true(3s, () => text(floor) == "t = 21\n")
  })
}

test "what's remembered is saved again if it's removed" with scenarios {
  with_floor_watched(process => {
    save("t = 24 # expires 22:00\n", floor)
    main_host().run_function(() => io.remove_tree("site/.lapse"))
    wait(31s)
    process.signal(:kill)
    move_clock(14h)
    expect once() == 0 and text(floor) == "t = 21\n"
  })
}

test "a clock that's set forward is noticed" with scenarios {
  with_floor_watched(_ => {
    save("t = 24 # expires 22:00\n", floor)
    move_clock(14h)
    expect becomes_true(2s, () => text(floor) == "t = 21\n")
  })
}

test "a rename and a first override that come together are followed" with scenarios {
  with_floor_watched(_ => {
    main_host().run_function(() => {
      io.rename("site/east", "site/west")
      io.rename("site/west/a.conf", "site/west/b.conf")
      io.save("site/west/b.conf", "t = 24 # expires in 5s\n")
    })

    expect becomes_true(6s, () => text("west/b.conf") == "t = 21\n")
  })
}

test "a reported rename is followed, however much else the save changes" with scenarios {
  with_floor_watched(_ => {
    main_host().run_function(() => {
      io.rename("site/east/a.conf", "site/east/b.conf")
      io.rename("site/east", "site/west")
      io.save("site/west/b.conf", "t = 24 # expires in 5s\nfan = on\n")
    })

    expect becomes_true(6s, () => text("west/b.conf") == "t = 21\nfan = on\n")
  })
}

test "half a line isn't taken for a permanent edit" with scenarios {
  with_floor_watched(_ => {
    main_host().run_function(() => {
      file = io.open_to_write("site/east/a.conf")
      file.resize(0)
      file.add("t = 24")
      _ = tasks.sleep(10s)
      file.add(" # expires in 5s\n")
    })

    expect becomes_true(7s, () => text(floor) == "t = 21\n")
  })
}

test "edits are followed while the disk is failing, and unwound once it works" with scenarios {
  with_floor_watched(process => {
    main_host().edit_disk(disk => { disk.denied = ["site/.lapse"] })
    save("t = 22\n", floor)
    save("t = 24 # expires in 5s\n", floor)
    wait(1m)
    main_host().edit_disk(disk => { disk.denied = [] })
    expect becomes_true(31s, () => text(floor) == "t = 22\n")
    expect process.stderr().count("denied") == 1
  })
}

test "a full disk only delays an expiry" with scenarios {
  with_floor_watched(_ => {
    save("t = 24 # expires in 5s\n", floor)
    set_disk_fault(:full)
    wait(10s)
    set_disk_fault(:ok)
    expect becomes_true(31s, () => text(floor) == "t = 21\n")
  })
}

test "a second copy is refused, and SIGTERM stops the first" with scenarios {
  with_floor_watched(process => {
    second = run_command(each("watch site", "once site"))
    expect second.exit_code == 2 and second.stderr.contains("another lapse")
    process.signal(:term)
    expect process.wait_for_exit(1s) == 143
  })
}

test "it stops if its folder is moved" with scenarios {
  with_floor_watched(process => {
    main_host().run_function(() => io.rename("site", "elsewhere"))
    expect process.wait_for_exit(2s) == 2
  })
}

test "an expiry waits for a file that's open for writing, and says so" with scenarios {
  with_floor_watched(process => {
    save("t = 24 # expires in 5s\n", floor)
    main_host().run_function(() => {
      file = io.open_to_write("site/east/a.conf")
      _ = tasks.sleep(10s)
      file.write_at(file.size(), "fan = on\n")
    })

    expect becomes_true(1s, () => text(floor) == "t = 21\nfan = on\n")
    expect process.stderr().count("the file can't be changed: it's in use") == 1
  })
}

test "a save that moves the old file aside for a moment raises no warning" with scenarios {
  with_floor_watched(process => {
    save("t = 24 # expires in 5s\n", floor)
    rename(floor, "east/a.conf~")
    save("t = 25 # expires in 5s\n", floor)
    expect becomes_true(5s, () => text(floor) == "t = 21\n")
    expect not process.stderr().contains("ATTENTION")
  })
}

test "status works beside the watcher, and shows a warning until it's dealt with" with scenarios {
  with_floor_watched(_ => {
    save("t = 24 # expires soon\n", floor)
    wait(3s)
    result = run_command("status site")
    expect result.exit_code == 1 and result.stdout.contains("ATTENTION east/a.conf: t: the expiry")
    save("t = 24\n", floor)
    expect run_command("status site") == CommandResult { stdout: "No overrides.\n" }
  })
}

test "a draft whose name was used before doesn't undo a permanent edit" with scenarios {
  with_floor_watched(process => {
    draft = "east/new.conf"
    save("t = 21\nfan = 1\n", floor)
    if each(true, false) {
      save("t = 24 # expires 22:00\nfan = 1\n", draft)
      rename(draft, floor)
    } else {
      save("t = 21\nfan = 1\n", draft)
      remove(draft)
    }

    wait(5s)
    save("t = 21\nfan = 2\n", floor)
    main_host().run_function(() => {
      io.save("site/east/new.conf", "t = 21\nfan = 3 # expires now\n")
      io.rename("site/east/new.conf", "site/east/a.conf")
    })

    wait(1s)
    expect text(floor) == "t = 21\nfan = 2\n"
    expect not process.stderr().contains("is missing")
  })
}

test "files that trade names or move up one, and are saved straight away, keep their values"
    with scenarios {
  with_floor_watched(_ => {
    save("t = 18\n", "east/b.conf")
    save("t = 24 # expires 22:00\n", floor)
    save("t = 25 # expires 22:00\n", "east/b.conf")
    (aside, name) = each(("c.conf", "c.conf"), ("c.conf", "a.conf"), ("aside", "a.conf"))
    main_host().run_function(() => {
      io.rename("site/east/b.conf", "site/east/{aside}")
      io.rename("site/east/a.conf", "site/east/b.conf")
      if name != aside { io.rename("site/east/{aside}", "site/east/{name}") }
      io.save("site/east/b.conf", "t = 24 # expires now\n", durable: false)
      io.save("site/east/{name}", "t = 25 # expires now\n", durable: false)
    })

    wait(1s)
    expect text("east/b.conf") == "t = 21\n"
    expect text("east/{name}") == "t = 18\n"
  })
}

test "another file's writes neither cut a save in two nor hold it up" with scenarios {
  with_floor_watched(process => {
    main_host().run_function(() => {
      for number in 0..40 {
        if number == 0 { io.save("site/east/a.conf", "t = 24\n", durable: false) }
        if number == 3 {
          io.save("site/east/a.conf", "t = 24 # expires 22:00\n", durable: false)
        }

        io.save("site/east/readings.csv", "{number}", durable: false)
        _ = tasks.sleep(5ms)
      }
    })

    expect process.stderr().contains("overridden: 24 until 2027-01-08 22:00, over 21")
  })
}

test "a deleted draft doesn't undo a permanent edit, however slowly its name is used again"
    with scenarios {
  with_floor_watched(process => {
    draft = "east/new.conf"
    save("t = 42\n", draft)
    remove(draft)
    save("t = 22\n", floor)
    wait(2m)
    save("t = 24 # expires in 1h\n", draft)
    wait(9s)

    // The watcher keeps running, or is restarted before the rename or after it.
    restart = each("never", "before", "after")
    if restart != "never" { process.signal(:kill) }
    var restarted = List<HostProcess>()
    if restart == "before" { restarted.push(start_command("watch site")) }
    wait(1s)
    rename(draft, floor)
    if restart == "after" { restarted.push(start_command("watch site")) }

    wait(1h - 14s)
    expect text(floor) == "t = 24 # expires in 1h\n"
    wait(3s)
    expect text(floor) == "t = 22\n"
    expect logged("expired") == 1 and logged("back to 22") == 1
  })
}

test "a file that leaves, and returns with a new override, keeps its value" with scenarios {
  with_floor_watched(_ => {
    main_host().run_function(() => io.rename("site/east/a.conf", "away.conf"))
    wait(2m)
    main_host().run_function(() => io.save("away.conf", "t = 24 # expires in 1h\n"))
    wait(1s)
    main_host().run_function(() => io.rename("away.conf", "site/east/a.conf"))
    wait(1h)
    expect text(floor) == "t = 21\n"
  })
}
