// Helpers for the tests that run the real main on a simulated machine. Each story has a folder
// called site, and begins on Friday 2027-01-08 at 09:00 UTC. A file is hvac.conf unless it's named.
import io
import sim
import time
import server/scenarios {
  HostProcess, main_host, move_clock, read_file, read_file_bytes, run_command, start_command, wait,
  write_file,
}
import ./main

pub const usual = "[floor3]\ntemp = 21\n"

// Begins with one file, which lapse has yet to see.
pub fn with_new_site(
  contents: Str = usual,
  name: Str = "hvac.conf",
  clock: Str = "09:00",
  scene: fn(),
) {
  scenarios.run(main.main, autostart: false, () => {
    at(clock)
    write(contents, name)
    scene()
  })
}

// Begins with one file, which lapse has seen.
pub fn with_site(contents: Str = usual, scene: fn()) {
  with_new_site(contents, () => {
    run_once()
    scene()
  })
}

pub fn with_watcher(scene: fn(HostProcess)) { with_site(() => scene(start_watcher())) }

// Sets the clock to a time like "18:00" on the 8th, "09T06:00" or "03-01T09:00", and gives a
// watcher time to act.
pub fn at(clock: Str) {
  day = "2027-01-08T09:00".first_bytes(16 - clock.size)
  moment = time.parse("{day}{clock}:00Z") else panic("it's a time")
  move_clock(moment - main_host().run_function(() => Clock.now()))
  wait(2s)
}

// What people do

fn path_of(name: Str) -> Path {
  folder: Path = "site"
  folder.inside(name) else panic("it's in the site")
}

// Saves as most editors do, by a rename, and gives a watcher time to see it.
pub fn save(text: Str, name: Str = "hvac.conf") {
  main_host().run_function(() => io.save(path_of(name), text))
  wait(1s)
}

pub fn save_temp(line: Str) { save("[floor3]\ntemp = {line}\n") }

// Changes a file in no time at all, as a save in the middle of a run has to.
pub fn write(contents: [u8], name: Str = "hvac.conf") { write_file("site/{name}", contents) }

pub fn write_and_run(text: Str, name: Str = "hvac.conf") {
  write(text, name)
  run_once()
}

pub fn rename(from: Str, to: Str) {
  main_host().run_function(() => io.rename(path_of(from), path_of(to)))
  wait(1s)
}

pub fn remove(name: Str) {
  main_host().run_function(() => io.remove(path_of(name)))
  wait(1s)
}

// Running lapse

pub fn once() -> Int { run_command("once site").exit_code }
pub fn run_once() { expect once() == 0 }

pub fn start_watcher() -> HostProcess {
  watcher = start_command("watch site")
  wait(1s)
  watcher
}

const most_operations = 320

// Runs `once`, and does something just before one of its file operations. The test is run for each
// of them. Returns false if there were too few, so that nothing was done.
pub fn interrupt(action: concurrent fn()) -> Bool {
  operation = each(1..=most_operations)
  (_, done) = sim.pause_at_file_operation(operation, 1m, () => once(), _ => action())
  if operation == most_operations { expect done is none }
  done is not none
}

// What the files hold

pub fn text(name: Str = "hvac.conf") -> Text { read_file("site/{name}") else "" }
pub fn raw_bytes(name: Str = "hvac.conf") -> List<u8>? { read_file_bytes("site/{name}") }
pub fn value() -> Text { copy text().cut_text("temp = ").1?.words().first() else "" }

// Checks the value a minute before each of those hours on the 8th, and then on the hour.
pub fn expect_values(changes: [(Int, Int)]) {
  for (hour, expected) in changes {
    before = value()
    at("{(hour - 1).zero_pad(2)}:59")
    expect value() == before
    at("{hour.zero_pad(2)}:00")
    expect value() == "{expected}"
  }
}

// What the shift log says

// Its entries, without their times.
pub fn log() -> List<Text> {
  text("shift.log").lines().map(line => copy line.slice(21, line.size) else "")
}

// The same, without the names of temp and its file.
pub fn entries() -> List<Text> { log().map(line => copy line.cut_text("temp: ").1 else line) }

// Counts the times that it has those words.
pub fn logged(words: Str) -> Int { text("shift.log").count(words) }

// What status says

// Returns its exit code, once a watcher has had time to report any problem.
pub fn status() -> Int {
  wait(3s)
  run_command("status site").exit_code
}

pub fn status_text() -> Text { run_command("status site").stdout }

// What needs attention, in order.
pub fn warnings() -> List<Text> {
  status_text().lines().filter_map(line => line.strip_prefix("ATTENTION ").map(rest => copy rest))
}

// Checks that `once` and `status` both give just one warning, which starts like this.
pub fn expect_warning(warning: Str) {
  expect once() == 1
  result = run_command("status site")
  expect result.exit_code == 1 and result.stdout.count("ATTENTION") == 1
  expect result.stdout.contains("ATTENTION {warning}")
  expect log().count(line => line.starts_with("ATTENTION {warning}")) == 1
}

pub fn expect_no_warning() {
  run_once()
  expect run_command("status site").exit_code == 0
}
