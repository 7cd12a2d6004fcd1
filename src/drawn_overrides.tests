// Drawn stories, through the real main and beside a plain model of NOTES.md. Engineers edit and
// rename two files of two settings each, whether or not the watcher is running.
//
// Times are hours since 09:00 UTC on 2027-03-01, which is just before the machine starts.
import io
import time
import server/scenarios {
  main_host, move_clock, power_loss, read_file, start_command, wait, write_file,
}
import zone { Zone }
import ./main

type Which = Int where 0 <= it <= 1
type Few = Int where 0 <= it <= 2
type Hours = Int where 0 <= it <= 4

type Step =
  | set(file: Which, setting: Which, value: Few)
  | override(file: Which, setting: Which, value: Few, Hours, has_date: Bool, then: Few?)
  | pass(Hours)
  | rename(file: Which, moves_folder: Bool)
  | crash_or_start(cuts_power: Bool)

type Steps = List<Step> where it.size <= 24

// An edit as the spec describes it. A permanent one has no end.
data Edit { value: Int, until: Int?, text: Text, restored_text: Text, then: Int? = none }

fn moment(hour: Int) -> Moment { Moment.from_seconds(1_803_891_600) + 1h * hour }
fn date(hour: Int) -> Text { Zone.new_utc().format("%Y-%m-%d %H:%M", moment(hour)) }

fn permanent(value: Int) -> Edit {
  Edit { value, until: none, text: "{value} ; usual", restored_text: "{value} ; usual" }
}

fn then_words(then: Int?) -> Text { then.map(value => " then {value}") else "" }

fn override(value: Int, until: Int, has_date: Bool, then: Int?) -> Edit {
  written = if has_date { time.format(moment(until)) } else { "{(9 + until) % 24}:00" }
  Edit {
    value,
    until,
    text: "{value} # expires {written}{then_words(then)}",
    restored_text: "{value} # expires {if has_date { written } else { date(until) }}{then_words(then)}",
    then,
  }
}

fn Edit.is_over(self, now: Int) -> Bool { @until is some(end) and end <= now }

// `known` has the edits that the watcher has seen and that haven't ended, oldest first. `ends` says
// what became of the others, and of the permanent values that a `then` has changed.
data Setting { label: Text, line: Edit, known: List<Edit> = [], ends: List<Text> = [] }

fn Setting.is_edited(self) -> Bool { @known.last()?.text != @line.text }

// Ends the known edits from `first` on.
fn Setting.end_from(edit self, first: Size, how: Str) {
  for each in @known.split_off(first) { @note_end(each, how) }
}

fn Setting.note_end(edit self, ended: Edit, how: Str) {
  if ended.until is some(end) { @ends.push("{@label} {how} {ended.value} until {date(end)}") }
}

fn Setting.see(edit self, saved: Int, now: Int) {
  if not @is_edited() {
    @line = @known[@known.size - 1]
    return
  }

  // A time of day is the next one after the file's latest save.
  while @line.text != @line.restored_text and @line.until is some(end) and end <= saved {
    @line = override(@line.value, end + 24, has_date: false, then: @line.then)
  }

  // Typing what an expiry would have written counts as that expiry.
  if @known.find_last_where(each => @restored(each).text == @line.text) is some(index)
      and @known[index + 1..].all(each => each.is_over(now)) {
    @end_from(index + 1, "expired")
    _ = @known.pop()
  } else if @line.until is none {
    @end_from(0, "ended")
  } else if @known.last() is some(shown)
      and shown.until is not none
      and shown.value == @line.value {
    _ = @known.pop()
  }

  @known.push(@line)
  if @line.then is some(value) and @usual() != value {
    @ends.push("{@label} changed from {@usual().map(was => "{was}") else "(unknown)"} to {value}")
    if @usual() is none {
      @known.insert(0, Edit { value, until: none, text: "", restored_text: "" })
    }

    text = "{value}{if @known[0].text.contains(";") { " ; usual" } else { "" }}"
    @known[0] = Edit { value, until: none, text, restored_text: text }
  }
}

fn Setting.usual(self) -> Int? { @known.first_where(each => each.until is none)?.value }

// An edit as an expiry brings it back.
fn Setting.restored(self, it: Edit) -> Edit {
  if it.then == @usual() { return Edit { ..it, text: it.restored_text } }
  text = it.restored_text.cut_text(" then ").0
  Edit { ..it, text, restored_text: text, then: none }
}

fn Setting.unwind(edit self, now: Int) {
  // If nothing is known under it, the line stays.
  if @line.is_over(now) and @known.find_last_where(each => not each.is_over(now)) is some(newest) {
    @end_from(newest + 1, "expired")
    @known[newest] = @restored(@known[newest])
    @line = @known[newest]
  }

  shown = @known.pop() else panic("the line has been seen")
  for each in @known.filter(each => each.is_over(now)) { @note_end(each, "expired") }
  @known.retain(each => not each.is_over(now))
  @known.push(shown)
}

data File {
  floor: Int,
  folder: Text,
  name: Text = "a.conf",
  settings: List<Setting>,
  saves: Int = 0,
  saved: Int = 0,
  // These say what has happened since the watcher last looked.
  is_saved: Bool = false,
  is_renamed: Bool = false,
}

const names: List<Text> = ["t", "fan"]

fn File.new(floor: Int) -> File {
  settings = [0, 1].map(index => Setting {
    label: "[floor{floor}] {names[index]}",
    line: permanent(2 * floor + index),
  })

  File { floor, folder: "floor{floor}", settings }
}

fn File.path(self) -> Text { "site/{@folder}/{@name}" }

fn File.text(self) -> Text {
  lines = [0, 1].map(index => "{names[index]} = {@settings[index].line.text}\n")
  "# save {@saves}\n[floor{@floor}]\n{lines.join("\n")}"
}

// Every other save is in place, and the rest are by a rename.
fn File.save(edit self, setting: Which, take line: Edit, now: Int) {
  @settings[setting].line = line
  @saves += 1
  @saved = now
  @is_saved = true
  main_host().run_function(() => {
    if @saves % 2 == 1 { return io.save("site/{@folder}/{@name}", @text()) }
    file = io.open_to_write("site/{@folder}/{@name}")
    file.resize(0)
    file.add(@text())
    file.sync()
  })
}

fn File.rename(edit self, moves_folder: Bool, number: Int) {
  if moves_folder {
    main_host().run_function(() => io.rename("site/{@folder}", "site/wing{number}"))
    @folder = "wing{number}"
  } else {
    main_host()
      .run_function(() => io.rename("site/{@folder}/{@name}", "site/{@folder}/{number}.conf"))
    @name = "{number}.conf"
  }

  @is_renamed = true
}

// The simulated disk keeps no birth times, so a file that's renamed and saved unseen is only known
// by its lines.
fn File.is_recognized(self) -> Bool {
  if not (@is_renamed and @is_saved) { return true }
  (overridden, others) = (
    @settings.filter(each => each.line.until is not none),
    @settings.filter(each => each.line.until is none),
  )
  overridden.any(each => not each.is_edited())
    or (not overridden.is_empty()
      and others.all(each => each.known.last()?.value == each.line.value))
}

fn File.look(edit self, now: Int) {
  is_recognized = @is_recognized()
  for edit setting in @settings {
    if not is_recognized { setting.known.clear() }
    setting.see(@saved, now)
    setting.unwind(now)
  }

  @is_saved = false
  @is_renamed = false
}

// Each end of an override or of a permanent value in the shift log, in the form of `Setting.ends`.
fn logged_ends() -> List<Text> {
  var ends = List<Text>()
  for entry in (read_file("site/shift.log") else "").lines() {
    [_, label, what, ..] = entry.split_text(": ").list() else continue
    if what.strip_prefix("permanent value ") is some(change) { ends.push("{label} {change}") }
    (how, list) = if what.starts_with("expired") {
      ("expired", entry.cut_text("{what}: ").1)
    } else {
      ("ended", what.cut_text("which ends ").1)
    }

    for each in (list else continue).cut(';').0.split_text(" and ") {
      ends.push("{label} {how} {each}")
    }
  }

  ends.sorted()
}

fn check_story(steps: [Step]) {
  var files: List<File> = [File.new(0), File.new(1)], now = 0
  for file in files { write_file(file.path(), file.text()) }
  var watcher: scenarios.HostProcess? = start_command("watch site")

  // The watcher sees the files first, and is running again for the last step.
  for number, step in [Step.pass(0)] + steps + [:pass(0)] {
    match step {
      :set(file, setting, value) => files[file].save(setting, permanent(value), now)
      :override(file, setting, value, hours, has_date, then) =>
        files[file].save(setting, override(value, now + hours, has_date, then), now)
      :pass(hours) => {
        now += hours
        move_clock(1h * hours)
      }
      :rename(file, moves_folder) => files[file].rename(moves_folder, number)
      :crash_or_start(cuts_power) => if watcher.take() is some(process) {
        if cuts_power { power_loss() } else { process.signal(:kill) }
        move_clock(2m)  // A file that had just gone isn't recent any more.
      } else {
        watcher = start_command("watch site")
      }
    }

    if number > steps.size and watcher is none { watcher = start_command("watch site") }
    wait(2s)
    for edit file in files {
      if watcher is not none { file.look(now) }
      expect read_file(file.path()) == file.text()
    }

    expect logged_ends()
      == files.flat_map(file => file.settings.flat_map(each => each.ends)).sorted()
  }
}

test "the files and the log agree with the model, through saves, renames and downtime" (
  steps: Steps,
) with scenarios {
  set_time_limit(120s)
  scenarios.run(main.main, autostart: false, () => check_story(steps))
}
