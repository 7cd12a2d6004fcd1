// Whole stories, through the real main: engineers who act at the same time as the watcher, and a
// watcher that crashes. The machine starts just after 09:00 UTC on 2027-03-01.
import io
import sim
import tasks
import time
import server/scenarios {
  kill, main_host, move_clock, power_loss, read_file, run_command, start_command, wait, write_file,
}
import ./main

fn with_site(scene: fn()) {
  scenarios.run(main.main, autostart: false, files: [("site/a.conf", "t = 9\n")], scene)
}

fn save(path: Str, text: Str) { main_host().run_function(() => io.save("site/{path}", text)) }

fn run_once() { expect run_command("once site").exit_code == 0 }

const most_operations = 250

test "a permanent edit at any moment of an expiry stands" with scenarios {
  set_time_limit(120s)
  with_site(() => {
    run_once()
    save("a.conf", "t = 24 # expires 10:00\n")
    run_once()
    move_clock(2h)

    operation = each(1..=most_operations)
    (_, edited) = sim.pause_at_file_operation(
      operation,
      1m,
      () => run_command("once site"),
      _ => write_file("site/a.conf", "t = 22\n"),
    )
    if operation == most_operations { expect edited is none }
    expected = if edited is none { "t = 9\n" } else { "t = 22\n" }
    expect read_file("site/a.conf") == expected

    // It's also what a later override returns to.
    run_once()
    save("a.conf", "t = 25 # expires now\n")
    run_once()
    expect read_file("site/a.conf") == expected
  })
}

test "a line that's added for a while at any moment of another's removal is removed too"
    with scenarios {
  set_time_limit(120s)
  with_site(() => {
    run_once()
    save("a.conf", "t = 9\nfan = on # expires 10:00\n")
    run_once()
    move_clock(2h)

    operation = each(1..=most_operations)
    _ = sim.pause_at_file_operation(
      operation,
      1m,
      () => run_command("once site"),
      _ => {
        write_file("site/a.conf", "{read_file("site/a.conf") else ""}pump = on # expires 12:00\n")
      },
    )

    move_clock(2h)
    run_once()
    expect read_file("site/a.conf") == "t = 9\n"
  })
}

test "a rename at any moment of an expiry costs no value, and no entry in the log" with scenarios {
  set_time_limit(120s)
  with_site(() => {
    save("a.conf", "t = 9\nfan = 1\n")
    run_once()
    save("a.conf", "t = 9\nfan = 2 # expires {each("10:00", "12:00")}\n")
    run_once()
    save("a.conf", "t = 24 # expires 10:00\nfan = 3 # expires 10:00\n")
    run_once()
    move_clock(2h)

    operation = each(1..=most_operations)
    (_, renamed) = sim.pause_at_file_operation(
      operation,
      1m,
      () => run_command("once site"),
      _ => main_host().run_function(() => io.rename("site/a.conf", "site/b.conf")),
    )
    if operation == most_operations { expect renamed is none }

    run_once()
    move_clock(2h)
    run_once()
    expect read_file(if renamed is none { "site/a.conf" } else { "site/b.conf" })
      == "t = 9\nfan = 1\n"
    log = read_file("site/shift.log") else ""
    expect log.count("t: expired: 24") == 1 and log.count("fan: expired: 3") == 1
  })
}

test "two runs at once unwind and log an override once" with scenarios {
  with_site(() => {
    run_once()
    save("a.conf", "t = 24 # expires now\n")
    _ = simulate(only: [], () => tasks.map_index(2, _ => run_command("once site")))
    expect read_file("site/a.conf") == "t = 9\n"
    expect (read_file("site/shift.log") else "").count("back to 9") == 1
  })
}

type Few = Int where 0 <= it <= 2
type Hours = Int where 1 <= it <= 4

type Step =
  | set(Few)
  | override(Few, Hours)
  | pass(Hours)
  | rename
  | crash_for(Hours, cuts_power: Bool)

type Steps = List<Step> where it.size <= 16

// An edit as the spec describes it. A permanent one has no end.
data Edit { value: Int, until: Int? }

fn newest_in_force(history: [Edit], now: Int) -> Int {
  history.find_last_where(each => (each.until else Int.max_value()) > now)
    else panic("the first is permanent")
}

fn line_for(it: Edit) -> Text {
  until = it.until else return "t = {it.value}\n"
  nine_o_clock = Moment.from_seconds(1_803_891_600)
  "t = {it.value} # expires {time.format(nine_o_clock + 1h * until)}\n"
}

test "the file has the newest edit in force, through saves, renames and crashes" (steps: Steps)
    with scenarios {
  set_time_limit(120s)
  with_site(() => {
    var history: List<Edit> = [Edit { value: 9, until: none }], now = 0, path = "a.conf"
    var watcher = start_command("watch site")
    wait(1s)
    for number, step in steps {
      match step {
        :set(value) => {
          history.push(Edit { value, until: none })
          save(path, line_for(history[history.size - 1]))
        }
        :override(value, hours) => {
          next = Edit { value, until: now + hours }
          shown = newest_in_force(history, now)
          is_extension = history[shown].value == value and history[shown].until is not none
          if is_extension { history[shown] = next } else { history.push(next) }
          save(path, line_for(next))
        }
        :pass(hours) => {
          now += hours
          move_clock(1h * hours)
        }
        :rename => {
          main_host().run_function(() => io.rename("site/{path}", "site/{number}.conf"))
          path = "{number}.conf"
        }
        :crash_for(hours, cuts_power) => {
          if cuts_power { power_loss() } else { watcher.signal(:kill) }
          now += hours
          move_clock(1h * hours)
          watcher = start_command("watch site")
        }
      }

      wait(2s)
      expect read_file("site/{path}") == line_for(history[newest_in_force(history, now)])
    }
  })
}
