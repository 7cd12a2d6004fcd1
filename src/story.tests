// Whole stories, through the real main: engineers who act at the same time as the watcher. The
// machine starts just after 09:00 UTC on 2027-03-01.
import io
import sim
import tasks
import server/scenarios { main_host, move_clock, read_file, run_command, wait, write_file }
import ./encodings { utf16 }
import ./main

fn with_site(scene: fn()) {
  scenarios.run(main.main, autostart: false, files: [("site/a.conf", "t = 9\n")], scene)
}

fn save(path: Str, text: Str) { main_host().run_function(() => io.save("site/{path}", text)) }

fn run_once() { expect run_command("once site").exit_code == 0 }

const most_operations = 250

test "a permanent edit at any moment of an expiry stands" with scenarios {
  set_time_limit(120s)
  with_site(() => {
    run_once()
    save("a.conf", "t = 24 # expires 10:00\n")
    run_once()
    move_clock(2h)

    operation = each(1..=most_operations)
    (_, edited) = sim.pause_at_file_operation(
      operation,
      1m,
      () => run_command("once site"),
      _ => write_file("site/a.conf", "t = 22\n"),
    )
    if operation == most_operations { expect edited is none }
    expected = if edited is none { "t = 9\n" } else { "t = 22\n" }
    expect read_file("site/a.conf") == expected

    // It's also what a later override returns to.
    run_once()
    save("a.conf", "t = 25 # expires now\n")
    run_once()
    expect read_file("site/a.conf") == expected
  })
}

test "a then at any moment of an expiry stands" with scenarios {
  set_time_limit(120s)
  with_site(() => {
    run_once()
    save("a.conf", "t = 24 # expires 2027-03-01 10:00 then 19\n")
    run_once()
    move_clock(2h)

    (_, edited) = sim.pause_at_file_operation(
      each(1..=most_operations),
      1m,
      () => run_command("once site"),
      _ => write_file("site/a.conf", "t = 24 # expires 2027-03-01 10:00 then 20\n"),
    )
    if edited is none { return }
    run_once()
    expect read_file("site/a.conf") == "t = 20\n"
    expect (read_file("site/shift.log") else "").count("changed from 19 to 20") == 1
  })
}

test "a save as UTF-16 at any moment of an expiry keeps its bytes" with scenarios {
  set_time_limit(120s)
  with_site(() => {
    run_once()
    save("a.conf", "t = 24 # expires 10:00\n")
    run_once()
    move_clock(2h)

    (operation, encoded) = (each(1..=most_operations), utf16("t = 24 # expires 10:00\n"))
    (_, saved) = sim.pause_at_file_operation(
      operation,
      1m,
      () => run_command("once site"),
      _ => write_file("site/a.conf", encoded),
    )
    if saved is none { return }
    expect run_command("once site").exit_code == 1
    expect scenarios.read_file_bytes("site/a.conf") == encoded
  })
}

test "a line that's added for a while at any moment of another's removal is removed too"
    with scenarios {
  set_time_limit(120s)
  with_site(() => {
    run_once()
    save("a.conf", "t = 9\nfan = on # expires 10:00\n")
    run_once()
    move_clock(2h)

    operation = each(1..=most_operations)
    _ = sim.pause_at_file_operation(
      operation,
      1m,
      () => run_command("once site"),
      _ => {
        write_file("site/a.conf", "{read_file("site/a.conf") else ""}pump = on # expires 12:00\n")
      },
    )

    move_clock(2h)
    run_once()
    expect read_file("site/a.conf") == "t = 9\n"
  })
}

test "a rename at any moment of an expiry costs no value, and no entry in the log" with scenarios {
  set_time_limit(120s)
  with_site(() => {
    save("a.conf", "t = 9\nfan = 1\n")
    run_once()
    save("a.conf", "t = 9\nfan = 2 # expires {each("10:00", "12:00")}\n")
    run_once()
    save("a.conf", "t = 24 # expires 10:00\nfan = 3 # expires 10:00\n")
    run_once()
    move_clock(2h)

    operation = each(1..=most_operations)
    (_, renamed) = sim.pause_at_file_operation(
      operation,
      1m,
      () => run_command("once site"),
      _ => main_host().run_function(() => io.rename("site/a.conf", "site/b.conf")),
    )
    if operation == most_operations { expect renamed is none }

    run_once()
    move_clock(2h)
    run_once()
    expect read_file(if renamed is none { "site/a.conf" } else { "site/b.conf" })
      == "t = 9\nfan = 1\n"
    log = read_file("site/shift.log") else ""
    expect log.count("t: expired: 24") == 1 and log.count("fan: expired: 3") == 1
  })
}

test "half a line isn't taken for a permanent edit, whenever the rest comes" with scenarios {
  set_time_limit(120s)
  with_site(() => {
    run_once()
    operation = each(1..=most_operations)
    _ = tasks.all(
      () => main_host().run_function(() => {
        file = io.open_to_write("site/a.conf")
        file.resize(0)
        file.add("t = 24")
        _ = tasks.sleep(10s)
        file.add(" # expires now\n")
      }),
      () => {
        wait(2s)
        sim.pause_at_file_operation(operation, 1m, () => run_command("once site"), _ => wait(20s))
      },
    )

    run_once()
    expect read_file("site/a.conf") == "t = 9\n"
  })
}

test "two runs at once unwind and log an override once" with scenarios {
  with_site(() => {
    run_once()
    save("a.conf", "t = 24 # expires now\n")
    _ = simulate(only: [], () => tasks.map_index(2, _ => run_command("once site")))
    expect read_file("site/a.conf") == "t = 9\n"
    expect (read_file("site/shift.log") else "").count("back to 9") == 1
  })
}
