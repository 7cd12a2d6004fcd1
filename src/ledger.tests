// Drawn edits, drafts and renames in a folder of three floors' files. No two edits have the same
// value, so one that ends up under the wrong line can't pass for the right one.
import ./lines { Key }

type Floor = Int where 0 <= it <= 2
type Which = Int where 0 <= it <= 1

// How an edit gets into its file. A draft has a name that's watched, and is renamed into place. One
// that's seen never has the removed copy's name, since it would be that copy come back (NOTES.md).
type Route =
  | in_place
  | new_file
  | quick_draft(has_name_of_copy: Bool)
  | seen_draft(starts_empty: Bool)

type Step =
  | change(Floor, setting: Which, is_permanent: Bool, Route)
  | rename(Floor, name: Name)  // Any file that has that name is replaced.
  | copy_and_remove(Floor)
  // Renames to names that are free at the time, and then a save of every file, all in one look.
  | shuffle(List<(Floor, Name)>)

type Name = a | b | c | d

// `permanent` is none if the file came with the line already overridden.
data Line { name: Text, permanent: Int?, overrides: List<Int> = [] }

fn Line.text(self) -> Text {
  if @overrides.last() is some(top) { return "{@name} = {top} # expires 2999-01-01 00:00\n" }
  "{@name} = {@permanent else panic("a line has some value")}\n"
}

data File { path: Text, birth: Int, lines: List<Line> }

fn File.text(self) -> Text { @lines.map(line => line.text()).join("") }

fn sighting(path: Str, birth: Int, text: Str) -> Sighting {
  identity = Identity { inode: birth, created: birth, size: text.size, modified: Moment.epoch() }
  Sighting { path, identity, contents: text.bytes }
}

data Site {
  files: List<File>,
  book: Ledger = Ledger {},
  moves: List<Move> = [],
  now: Moment = Moment.epoch(),
  last_number: Int = 100,
}

fn Site.new() -> Site {
  files = [0, 1, 2].map(floor => {
    fan = if floor == 0 {
      Line { name: "fan", permanent: none, overrides: [10] }
    } else {
      Line { name: "fan", permanent: 10 + floor }
    }

    File {
      path: "{Name.all[floor]}.conf",
      birth: floor,
      lines: [Line { name: "t", permanent: 20 + floor }, fan],
    }
  })

  Site { files }
}

fn Site.new_number(edit self) -> Int {
  @last_number += 1
  @last_number
}

fn Site.look(edit self, others: [Sighting]) {
  sightings = @files.map(file => sighting(file.path, file.birth, file.text())) + others
  _ = @book.see(sightings, replace(edit @moves, []), @now, Zone.new_utc())
}

fn Site.change(edit self, at: Size, setting: Which, is_permanent: Bool, route: Route) {
  var file = @files[at]
  value = @new_number()
  if is_permanent {
    file.lines[setting] = Line { name: file.lines[setting].name, permanent: value }
  } else {
    file.lines[setting].overrides.push(value)
  }

  if route is not :in_place { file.birth = @new_number() }
  match route {
    :in_place | :new_file => {}
    :quick_draft(has_name_of_copy) => @moves.push(Move {
      from: if has_name_of_copy { "copy.conf" } else { "new.conf" },
      to: file.path,
    })
    :seen_draft(starts_empty) => {
      if starts_empty { @look([sighting("new.conf", file.birth, "")]) }
      @look([sighting("new.conf", file.birth, file.text())])
      @moves.push(Move { from: "new.conf", to: file.path })
    }
  }

  @files[at] = file
}

fn Site.rename(edit self, at: Size, path: Str) {
  if @files[at].path == path { return }
  var file = @files.remove(at)
  @moves.push(Move { from: file.path, to: path })
  file.path = path
  if @files.find_where(other => other.path == path) is some(other) {
    replaced = @files.remove(other)

    // If nothing is known under any of its overrides, it can't be told from a draft.
    if file.lines.all(line => line.permanent is none or line.overrides.is_empty()) {
      for index, edit line in file.lines {
        if line.permanent is not none { continue }
        line.permanent = replaced.lines[index].permanent
        line.overrides = replaced.lines[index].overrides + line.overrides.last_items(1)
      }
    }
  }

  @files.push(file)
}

fn Site.take_step(edit self, step: Step) {
  match step {
    :change(floor, setting, is_permanent, route) =>
      @change(floor % @files.size, setting, is_permanent, route)
    :rename(floor, name) => @rename(floor % @files.size, "{name}.conf")
    :copy_and_remove(floor) =>
      @look([sighting("copy.conf", @new_number(), @files[floor % @files.size].text())])
    :shuffle(renames) => {
      for (floor, name) in renames {
        path = "{name}.conf"
        if @files.all(file => file.path != path) { @rename(floor % @files.size, path) }
      }

      for at in 0..@files.size { @change(at, 0, is_permanent: false, route: :new_file) }
    }
  }
}

fn number(value: [u8]) -> Int { value.to_int() else panic("each value is a number") }

fn Site.check(edit self) {
  @look([])
  for file in @files {
    for line in file.lines {
      key = Key { section: [], name: line.name.bytes }
      entry = @book.files[file.path].memory.entries.get(key) else {
        expect line.overrides.is_empty()
        continue
      }

      expect entry.stack.base is not :absent
      expect line == Line {
        name: line.name,
        permanent: if entry.stack.base is :line(under) { number(under.value) } else { none },
        overrides: entry.stack.overrides.map(each => number(each.value)),
      }
    }
  }

  expect not @book.problems(@now).any(problem => problem.starts_with("new.conf"))
  @now += 2m
}

test "each line has its own values underneath, however its file is saved or renamed" (
  steps: List<Step>,
) {
  var site = Site.new()
  site.check()
  for step in steps {
    site.take_step(step)
    site.check()
  }
}
