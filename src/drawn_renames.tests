// Drawn edits, drafts and renames in a folder of three floors' files. No two edits have the same
// value, so one that ends up under the wrong line can't pass for the right one.
import zone { Zone }
import ./ledger { Ledger }
import ./lines { Key }
import ./memory { Memory }
import ./origins { Move }
import ./scan { Identity, Sighting }

type Floor = Int where 0 <= it <= 2
type Which = Int where 0 <= it <= 1

// How an edit gets into its file. A draft has a name that's watched, and is renamed into place.
type Route =
  | in_place
  | new_file
  | quick_draft(has_name_of_copy: Bool)
  | seen_draft(has_name_of_copy: Bool, Seen)

type Seen = whole | empty_and_then_whole | only_empty

type Kind = permanent | override | override_with_then

type Step =
  | change(Floor, setting: Which, Kind, Route)
  | rename(Floor, name: Name)  // Any file that has that name is replaced.
  | copy_and_remove(Floor)
  | leave_and_return(Floor)
  // Renames to names that are free at the time, and then a save of every file, all in one look.
  | shuffle(List<(Floor, Name)>)

type Name = a | b | c | d

// `permanent` is none if the file came with the line already overridden, until it's given a `then`.
data Line {
  name: Text,
  permanent: Int?,
  overrides: List<Int> = [],
  came_overridden: Bool = false,
  has_then: Bool = false,
}

fn Line.text(self) -> Text {
  then = if @has_then and @permanent is some(value) { " then {value}" } else { "" }
  if @overrides.last() is some(top) { return "{@name} = {top} # expires 2999-01-01 00:00{then}\n" }
  "{@name} = {@permanent else panic("a line has some value")}\n"
}

data File { path: Text, birth: Int, lines: List<Line> }

fn File.text(self) -> Text { @lines.map(line => line.text()).join("") }

fn sighting(path: Str, birth: Int, text: Str) -> Sighting {
  identity = Identity { inode: birth, created: birth, size: text.size, modified: Moment.epoch() }
  Sighting { path, identity, contents: text.bytes }
}

data Site {
  files: List<File>,
  book: Ledger = Ledger {},
  moves: List<Move> = [],
  now: Moment = Moment.epoch(),
  last_number: Int = 100,
}

fn Site.new() -> Site {
  files = [0, 1, 2].map(floor => {
    fan = if floor == 0 {
      Line { name: "fan", permanent: none, overrides: [10], came_overridden: true }
    } else {
      Line { name: "fan", permanent: 10 + floor }
    }

    File {
      path: "{Name.all[floor]}.conf",
      birth: floor,
      lines: [Line { name: "t", permanent: 20 + floor }, fan],
    }
  })

  Site { files }
}

fn Site.new_number(edit self) -> Int {
  @last_number += 1
  @last_number
}

fn Site.look(edit self, others: [Sighting]) {
  sightings = @files.map(file => sighting(file.path, file.birth, file.text())) + others
  _ = @book.see(sightings, replace(edit @moves, []), @now, Zone.new_utc())
}

fn draft_name(has_name_of_copy: Bool) -> Text {
  if has_name_of_copy { "copy.conf" } else { "new.conf" }
}

fn Site.change(edit self, at: Size, setting: Which, kind: Kind, route: Route) {
  var file = @files[at]
  value = @new_number()
  if kind is :permanent {
    file.lines[setting] = Line { name: file.lines[setting].name, permanent: value }
  } else {
    file.lines[setting].overrides.push(value)
    file.lines[setting].has_then = kind is :override_with_then
    if kind is :override_with_then { file.lines[setting].permanent = @new_number() }
  }

  if route is not :in_place { file.birth = @new_number() }
  match route {
    :in_place | :new_file => {}
    :quick_draft(has_name_of_copy) =>
      @moves.push(Move { from: draft_name(has_name_of_copy), to: file.path })
    :seen_draft(has_name_of_copy, seen) => {
      draft = draft_name(has_name_of_copy)
      if seen is not :whole { @look([sighting(draft, file.birth, "")]) }
      if seen is not :only_empty { @look([sighting(draft, file.birth, file.text())]) }
      @moves.push(Move { from: draft, to: file.path })
    }
  }

  @files[at] = file
}

fn Site.rename(edit self, at: Size, path: Str) {
  if @files[at].path == path { return }
  var file = @files.remove(at)
  @moves.push(Move { from: file.path, to: path })
  file.path = path
  if @files.find_where(other => other.path == path) is some(other) {
    replaced = @files.remove(other)

    // If nothing is known under any of its overrides but what they say, it can't be told from a
    // draft.
    if file.lines.all(
      line => line.permanent is none
        or line.overrides.is_empty()
        or (line.came_overridden and line.has_then)
    ) {
      for index, edit line in file.lines {
        if not line.came_overridden { continue }
        if not line.has_then { line.permanent = replaced.lines[index].permanent }
        line.came_overridden = replaced.lines[index].came_overridden
        line.overrides = replaced.lines[index].overrides + line.overrides.last_items(1)
      }
    }
  }

  @files.push(file)
}

fn Site.take_step(edit self, step: Step) {
  match step {
    :change(floor, setting, kind, route) => @change(floor % @files.size, setting, kind, route)
    :rename(floor, name) => @rename(floor % @files.size, "{name}.conf")
    :copy_and_remove(floor) =>
      @look([sighting("copy.conf", @new_number(), @files[floor % @files.size].text())])
    :leave_and_return(floor) => {
      file = @files.remove(floor % @files.size)
      @look([])
      @now += 2m
      @files.push(file)
    }
    :shuffle(renames) => {
      for (floor, name) in renames {
        path = "{name}.conf"
        if @files.all(file => file.path != path) { @rename(floor % @files.size, path) }
      }

      for at in 0..@files.size { @change(at, 0, kind: :override, route: :new_file) }
    }
  }
}

fn number(value: [u8]) -> Int { value.to_int() else panic("each value is a number") }

fn Site.check(edit self) {
  @look([])
  for file in @files {
    for line in file.lines {
      key = Key { section: [], name: line.name.bytes }
      entry = @book.files[file.path].memory.entries.get(key) else {
        expect line.overrides.is_empty()
        continue
      }

      expect entry.stack.base is not :absent
      expect line == Line {
        ..line,
        permanent: if entry.stack.base is :line(under) { number(under.value) } else { none },
        overrides: entry.stack.overrides.map(each => number(each.value)),
      }
    }
  }

  expect not @book.problems(@now).any(problem => problem.starts_with("new.conf"))
  @now += 2m
}

test "each line has its own values underneath, however its file is saved or renamed" (
  steps: List<Step>,
) {
  var site = Site.new()
  site.check()
  for step in steps {
    site.take_step(step)
    site.check()
  }
}

// These are few, so that a draft often has the same lines as another file.
table Version | text: Str {
  empty       | ""
  usual       | "t = 21\nfan = 1\n"
  changed     | "t = 42\nfan = 1\n"
  overridden  | "t = 24 # expires in 1h\nfan = 1\n"
  stacked     | "t = 26 # expires in 2h\nfan = 1\n"
  other_line  | "t = 21\nfan = 3 # expires in 1h\n"
  unclear     | "t = 24 # expires soon\n"
}

// What can happen to a draft between two looks. Only a save comes with new contents.
type DraftStep = save(Version, is_in_place: Bool) | be_written | take_name(is_reused: Bool)

// Returns what's remembered of a.conf, once a draft has been renamed over it. Two minutes before
// that draft was begun, another was deleted, which had been saved as new.conf with `deleted`.
fn after_draft(
  target: [Version],
  deleted: [Version],
  starts_as_new_conf: Bool,
  steps: [DraftStep],
) -> Memory {
  var site = Site { files: [] }, a = sighting("a.conf", 1, Version.usual.text)
  for version in target {
    site.look([a])
    a = sighting("a.conf", 1, version.text)
  }

  // An exact copy under another name would be the deleted file come back (NOTES.md).
  note = if starts_as_new_conf { "" } else { "# old\n" }
  for version in deleted {
    site.look([a, sighting("new.conf", 2, "{version.text}{note}")])
  }

  site.look([a])
  site.now += 2m

  var path = if starts_as_new_conf { "new.conf" } else { "other.conf" }, birth = 3, text = ""
  for step in steps {
    match step {
      :save(version, is_in_place) => {
        text = version.text
        if not is_in_place { birth = site.new_number() }
      }
      :be_written => {}
      :take_name(is_reused) => path = if is_reused { "new.conf" } else { "other.conf" }
    }

    draft = sighting(path, birth, text)
    site.look([a, if step is :be_written { Sighting { ..draft, contents: none } } else { draft }])
  }

  site.moves.push(Move { from: path, to: "a.conf" })
  site.look([sighting("a.conf", birth, text)])
  site.book.files["a.conf"].memory
}

test "a deleted draft has no say in what's under the overrides that a later one brings" (
  target: List<Version>,
  deleted: List<Version>,
  starts_as_new_conf: Bool,
  steps: List<DraftStep>,
) {
  expect after_draft(target, deleted, starts_as_new_conf, steps)
    == after_draft(target, [], starts_as_new_conf, steps)
}
