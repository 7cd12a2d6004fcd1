import zone { Zone }
import ./ledger { Ledger }
import ./scan { Identity }

const overridden = "t = 24 # expires in 1h\n"

// Each `birth` is a different file, even if it has an earlier one's inode.
fn file(path: Str, inode: Int, birth: Int?, contents: Str = overridden) -> Sighting {
  identity = Identity { inode, created: birth, size: contents.size, modified: Moment.epoch() }
  Sighting { path, identity, contents: contents.bytes }
}

// Starts with the same override over 21 in a.conf and over 18 in b.conf. Returns each file as it
// would be unwound after those looks at the folder.
fn unwound_after(
  looks: [List<Sighting>],
  keeps_births: Bool = true,
  interval: Duration = 0s,
) -> List<Text> {
  (a, b): (Int?, Int?) = if keeps_births { (1, 2) } else { (none, none) }
  start: List<List<Sighting>> = [
    [file("a.conf", 1, a, "t = 21\n"), file("b.conf", 2, b, "t = 18\n")],
    [file("a.conf", 1, a), file("b.conf", 2, b)],
  ]
  var book = Ledger {}
  for number, look in start + looks {
    _ = book.see(look, [], Moment.epoch() + interval * number, Zone.new_utc())
  }

  book.files
    .filter_map((path, tracked) => {
      if tracked.presence is not :here { return none }
      "{path}: {(tracked.memory.unwound(Moment.epoch() + 9h) else "left".bytes).utf8_lossy().trim()}"
    })
    .sorted()
}

test "two files trade names" {
  expect unwound_after([[file("a.conf", 2, 2), file("b.conf", 1, 1)]])
    == ["a.conf: t = 18", "b.conf: t = 21"]
  expect unwound_after([[file("a.conf", 2, none), file("b.conf", 1, none)]], keeps_births: false)
    == ["a.conf: t = 18", "b.conf: t = 21"]
}

test "a save that reuses another file's inode isn't a rename" {
  keeps_births = each(true, false)
  (third, fourth): (Int?, Int?) = if keeps_births { (3, 4) } else { (none, none) }
  saved = [file("a.conf", 3, third), file("b.conf", 1, fourth, "t = 25 # expires in 90m\n")]
  expect unwound_after([saved], keeps_births) == ["a.conf: t = 21", "b.conf: t = 18"]
}

test "a file is renamed over another" {
  expect unwound_after([[file("b.conf", 1, 1)]]) == ["b.conf: t = 21"]
}

test "two files trade names, and are seen halfway" {
  looks: List<List<Sighting>> = [
    [file("a.conf", 2, 2)],
    [file("a.conf", 2, 2), file("b.conf", 1, 1)],
  ]
  expect unwound_after(looks) == ["a.conf: t = 18", "b.conf: t = 21"]
}

test "a file is renamed while it's being written" {
  busy = Sighting { ..file("c.conf", 1, 1), contents: none }
  expect unwound_after([[busy], [file("c.conf", 1, 1)]]) == ["c.conf: t = 21"]
}

test "files leave the folder and come back" {
  expect unwound_after([[], [file("b.conf", 3, 3), file("c.conf", 1, 1)]])
    == ["b.conf: t = 18", "c.conf: t = 21"]
}

test "a file is renamed and saved between two looks" {
  look = [file("b.conf", 2, 2), file("c.conf", 3, 3, "{overridden}fan = on\n")]
  expect unwound_after([look]) == ["b.conf: t = 18", "c.conf: t = 21\nfan = on"]
}

test "a file is renamed and its override changed, perhaps with a look that finds neither name" {
  b = file("b.conf", 2, 2, "{overridden}fan = on\n")
  renamed = [b, file("c.conf", 3, 3, "t = 24 # expires now\n")]
  var looks: List<List<Sighting>> = [[b, file("a.conf", 1, 1)], renamed]
  if each(true, false) { looks.insert(1, [b]) }
  expect unwound_after(looks) == ["b.conf: t = 18\nfan = on", "c.conf: t = 21"]
}

test "a new file doesn't take the values of a different one that has gone" {
  looks: List<List<Sighting>> = [
    [file("a.conf", 1, 1, "{overridden}floor = 3\n")],
    [file("c.conf", 3, 3, "t = 25 # expires now\n{each("floor = 4", "wing = 3")}\n")],
  ]
  expect unwound_after(looks) == ["c.conf: left"]
}

test "files are moved by copying, and told apart by their names or not at all" {
  expect unwound_after([[file("x/a.conf", 3, 3), file("x/b.conf", 4, 4)]])
    == ["x/a.conf: t = 21", "x/b.conf: t = 18"]
  expect unwound_after([[file("c.conf", 3, 3), file("d.conf", 4, 4)]])
    == ["c.conf: left", "d.conf: left"]
}

test "a copy is unwound too" {
  a = file("a.conf", 1, 1, "{overridden}fan = on")
  looks: List<List<Sighting>> = [[a], [a, file("c.conf", 3, 3, "{overridden}fan = on")]]
  expect unwound_after(looks) == ["a.conf: t = 21\nfan = on", "c.conf: t = 21\nfan = on"]
}

test "a draft is seen, and then renamed into place" {
  b = file("b.conf", 2, 2)
  draft = file("new.conf", 3, 3, "t = 26 # expires in 2h\n")
  looks: List<List<Sighting>> = [
    [file("a.conf", 1, 1), b, draft],
    [Sighting { ..draft, path: "a.conf" }, b],
  ]
  expect unwound_after(looks) == ["a.conf: t = 21", "b.conf: t = 18"]
}

test "a draft that's first seen empty doesn't make its lines look added" {
  (a, b) = (file("a.conf", 1, 1), file("b.conf", 2, 2))
  draft = file("new.conf", 3, 3, "t = 26 # expires in 2h\n")
  looks: List<List<Sighting>> = [
    [a, b, file("new.conf", 3, 3, "")],
    [a, b, draft],
    [Sighting { ..draft, path: "a.conf" }, b],
  ]
  expect unwound_after(looks) == ["a.conf: t = 21", "b.conf: t = 18"]
}

test "a draft that's only seen empty doesn't make its lines look added" {
  b = file("b.conf", 2, 2)
  looks: List<List<Sighting>> = [
    [file("a.conf", 1, 1), b, file("new.conf", 3, 3, "")],
    [file("a.conf", 3, 3, "t = 26 # expires in 2h\n"), b],
  ]
  expect unwound_after(looks) == ["a.conf: t = 21", "b.conf: t = 18"]
}

test "a file that's renamed over another keeps its values, though one is unknown" {
  unknown = "fan = on # expires in 99h"
  c = file("c.conf", 3, 3, "{overridden}{unknown}")
  looks: List<List<Sighting>> = [
    [file("a.conf", 1, 1), file("c.conf", 3, 3, "t = 5\n{unknown}")],
    [file("a.conf", 1, 1), c],
    [Sighting { ..c, path: "a.conf" }],
  ]
  expect unwound_after(looks) == ["a.conf: t = 5\n{unknown}"]
}

test "a file that went long ago doesn't undo a permanent edit to the one that has just gone" {
  // Both renames come with a save. The first is a permanent edit, so the file looks like a new one.
  (path, text) =
    each(("a.conf", "t = 25 # expires now\n"), ("a.conf", overridden), ("d.conf", overridden))
  looks: List<List<Sighting>> = [
    [file("a.conf", 1, 1)],
    [file("c.conf", 3, 3, "t = 22\n")],
    [file(path, 4, 4, text)],
  ]
  expect unwound_after(looks, interval: 2m) == ["{path}: t = 22"]
}

test "a file that went long ago is still itself, if no other has just gone" {
  (path, text) =
    each(("a.conf", "t = 25 # expires now\n"), ("a.conf", overridden), ("a/a.conf", overridden))
  b = file("b.conf", 2, 2)
  looks: List<List<Sighting>> = [[b], [b, file(path, 3, 3, text)]]
  expect unwound_after(looks, interval: 2m) == ["{path}: t = 21", "b.conf: t = 18"]
}

test "a file that returns, and is renamed over another, keeps its values unless it has a new override" {
  (text, expected) = each(
    (overridden, "t = 21"),
    ("t = 24 # expires in 90m\n", "t = 21"),
    ("{overridden}fan = on\n", "t = 21\nfan = on"),
    ("t = 25 # expires in 90m\n", "t = 18"),
  )
  (b, back) = (file("b.conf", 2, 2), file("a.conf", 1, 1, text))
  looks: List<List<Sighting>> = [[b], [b, back], [Sighting { ..back, path: "b.conf" }]]
  expect unwound_after(looks, interval: 2m) == ["b.conf: {expected}"]
}

test "a file that returns with a new override keeps its values through a rename to a free name" {
  (b, back) = (file("b.conf", 2, 2), file("a.conf", 1, 1, "t = 25 # expires in 90m\n"))
  name = each("b.conf", "c.conf")
  looks: List<List<Sighting>> = [[b], [back], [Sighting { ..back, path: name }]]
  expect unwound_after(looks, interval: 2m) == ["{name}: t = 21"]
}

test "a name that's used again within a minute is still its file's" {
  (b, back) = (file("b.conf", 2, 2), file("a.conf", 3, 3, "t = 25 # expires in 90m\n"))
  (interval, expected) = each((59s, "t = 21"), (61s, "t = 18"))
  looks: List<List<Sighting>> = [[b], [b, back], [Sighting { ..back, path: "b.conf" }]]
  expect unwound_after(looks, interval: interval) == ["b.conf: {expected}"]
}

fn utf16_file(path: Str, birth: Int) -> Sighting {
  Sighting { ..file(path, birth, birth), contents: none, encoding: :utf16(true) }
}

test "a file that's renamed and saved as UTF-16 between two looks is known once it can be read" {
  b = file("b.conf", 2, 2)
  looks: List<List<Sighting>> = [[b, utf16_file("c.conf", 3)], [b, file("c.conf", 3, 3)]]
  expect unwound_after(looks) == ["b.conf: t = 18", "c.conf: t = 21"]
}

test "a UTF-16 draft is a save of the file that it's renamed over" {
  (a, b) = (file("a.conf", 1, 1), file("b.conf", 2, 2))
  looks: List<List<Sighting>> = [
    [a, b, utf16_file("new.conf", 3)],
    [utf16_file("a.conf", 3), b],
    [file("a.conf", 4, 4), b],
  ]
  expect unwound_after(looks) == ["a.conf: t = 21", "b.conf: t = 18"]
}

test "a UTF-16 file doesn't take the values of one that it trades names with" {
  looks: List<List<Sighting>> = [
    [file("a.conf", 1, 1), utf16_file("c.conf", 3)],
    [utf16_file("a.conf", 3), file("c.conf", 1, 1)],
    [file("a.conf", 3, 3, "t = 26 # expires in 2h\n"), file("c.conf", 1, 1)],
  ]
  expect unwound_after(looks) == ["a.conf: left", "c.conf: t = 21"]
}

test "a save of the same size that reuses another file's inode isn't a rename" {
  reused = file("b.conf", 1, none)
  later = Sighting {
    ..reused,
    identity: Identity { ..reused.identity, modified: Moment.epoch() + 1ms },
  }

  expect unwound_after([[file("a.conf", 3, none), later]], keeps_births: false)
    == ["a.conf: t = 21", "b.conf: t = 18"]
}

test "a file with an unknown value doesn't take the values of one whose name it's given" {
  (b, new) = (file("b.conf", 2, 2), file("new.conf", 3, 3, "t = 26 # expires in 2h\n"))
  looks: List<List<Sighting>> = [
    [file("a.conf", 1, 1), b, new],
    [file("c.conf", 1, 1), b, Sighting { ..new, path: "a.conf" }],
  ]
  expect unwound_after(looks) == ["a.conf: left", "b.conf: t = 18", "c.conf: t = 21"]
}

test "a reported rename only counts for a whole name, and for a file that isn't still there" {
  expect Move { from: "east", to: "west" }.new_path("east2/a.conf") is none

  var book = Ledger {}
  _ = book.see([file("a.conf", 1, 1), file("b.conf", 2, 2)], [], Moment.epoch(), Zone.new_utc())
  saved = [file("a.conf", 1, 1), file("b.conf", 3, 3)]
  found = find(book.files, saved, [Move { from: "a.conf", to: "b.conf" }], Moment.epoch())
  expect found.get("b.conf")?.path == "b.conf"
}
