// A folder with hvac.conf in it, for stories that begin on Friday 2027-01-08 at 09:00 UTC.
import io
import time
import server/scenarios {
  HostProcess, main_host, move_clock, read_file, run_command, start_command, wait, write_file,
}
import ./main

pub const usual = "[floor3]\ntemp = 21\n"

// Sets the clock to a time like "18:00" on the 8th, or "09T06:00", and gives a watcher time to act.
pub fn at(clock: Str) {
  day = if clock.contains("T") { "" } else { "08T" }
  moment = time.parse("2027-01-{day}{clock}:00Z") else panic("it's a time")
  move_clock(moment - main_host().run_function(() => Clock.now()))
  wait(2s)
}

pub fn save(text: Str, name: Str = "hvac.conf") {
  main_host().run_function(() => io.save("site/{name}", text))
  wait(1s)
}

pub fn with_site(scene: fn()) {
  scenarios.run(main.main, autostart: false, () => {
    at("09:00")
    write_file("site/hvac.conf", usual)
    expect once() == 0
    scene()
  })
}

pub fn with_watcher(scene: fn(HostProcess)) {
  with_site(() => {
    watcher = start_command("watch site")
    wait(1s)
    scene(watcher)
  })
}

pub fn once() -> Int { run_command("once site").exit_code }
pub fn text(name: Str = "hvac.conf") -> Text { read_file("site/{name}") else "" }
pub fn logged(words: Str) -> Int { text("shift.log").count(words) }

// Saves a file, and has `once` see it and find nothing wrong.
pub fn save_and_run(text: Str, name: Str = "hvac.conf") {
  save(text, name)
  expect once() == 0
}

// The shift log's entries, without their times.
pub fn log() -> List<Text> {
  text("shift.log").lines().map(line => copy line.slice(21, line.size) else "")
}

// The same, without the setting's name either.
pub fn entries() -> List<Text> {
  text("shift.log").lines().map(line => copy line.cut_text("temp: ").1 else line)
}

pub fn rename(from: Str, to: Str) {
  main_host().run_function(() => io.rename("site/{from}", "site/{to}"))
  wait(1s)
}

pub fn value() -> Text { copy text().cut_text("temp = ").1?.words().first() else "" }

// Checks the value a minute before each of those hours on the 8th, and then on the hour.
pub fn expect_values(changes: [(Int, Int)]) {
  for (hour, expected) in changes {
    before = value()
    at("{(hour - 1).zero_pad(2)}:59")
    expect value() == before
    at("{hour.zero_pad(2)}:00")
    expect value() == "{expected}"
  }
}

// Returns the exit code of `status`, once a watcher has had time to report any problem.
pub fn status() -> Int {
  wait(3s)
  run_command("status site").exit_code
}

pub fn status_text() -> Text { run_command("status site").stdout }

// What `status` says needs attention, in order.
pub fn warnings() -> List<Text> {
  status_text().lines().filter_map(line => line.strip_prefix("ATTENTION ").map(rest => copy rest))
}
