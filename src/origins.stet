// Works out which remembered file each file in the folder continues.
//
// Neither names nor inodes are enough. A rename keeps the inode and changes the name, most editors
// do the opposite at every save, and the inode that one save frees is often taken by the next.
import ./bookings
import ./drafts
import ./ledger { Tracked }
import ./lines { Request, Setting }
import ./memory { Memory }
import ./scan { Sighting }

// A look in the middle of a rename can miss a file under both names, so it may turn up a bit later.
const rename_grace = 1m

// A rename of a file or a folder that the system reported.
pub data Move { from: Text, to: Text }

pub data Origins {
  // Maps each file's path to its path in `known`, and leaves out the files that are new. Two files
  // have the same origin if one is a copy of the other.
  by_path: Map<Text, Text>,
  // The known files that have been renamed into place, and turned out to be saves of another.
  drafts: Set<Text>,
  // The paths of the other files that have been renamed over one.
  renamed_over: Set<Text>,
  // `Tracked.as_new`, for each file that has just been given a name that was long gone.
  as_new: Map<Text, Memory>,
}

pub fn find(
  known: Map<Text, Tracked>,
  sightings: [Sighting],
  moves: [Move],
  now: Moment,
) -> Origins {
  var origins = by_identity(known, sightings), used_drafts = Set<Text>()
  var renamed_over = Set<Text>(), as_new = Map<Text, Memory>()

  // A file that was saved since the last look has a new identity, but its renames may be known.
  identified = Set.of(origins.values())
  renamed = after_moves(known, moves, now)
  for sighting in sightings {
    origin = renamed.get(sighting.path) else continue
    if not origins.has(sighting.path) and not identified.has(origin) {
      origins[sighting.path] = origin
    }
  }

  present = Set.of(origins.values() + sightings.map(sighting => sighting.path))
  moved = Set.of(origins.values())
  gone = just_gone(known, present, now)
  for sighting in sightings {
    path = sighting.path

    // A file that has been UTF-16 ever since it came may turn out to be an exact copy of another.
    is_unread = known.get(path) is some(file) and file.memory.contents is none
    if is_unread
        and (origins.get(path) else path) == path
        and by_contents(known, gone, sighting, now) is some(origin)
        and known[origin].memory.contents == sighting.contents {
      origins[path] = origin
    } else if origins.get(path) is some(origin) {
      if known.get(path) is some(replaced) and not moved.has(path) {
        is_over = is_recent(replaced, now)
        brought = if is_over { known[origin].as_draft() } else { known[origin].memory }
        if drafts.is_save_of(replaced.memory, brought, sighting.contents) {
          if not is_over { as_new[path] = known[origin].as_draft() }
          used_drafts.add(origin)
          origins[path] = path
        } else if is_over {
          renamed_over.add(path)
        }
      }
    } else if known.get(path) is some(file) and is_recent(file, now) {
      origins[path] = path
    } else if by_contents(known, gone, sighting, now) is some(origin)
        and (gone.has(origin) or not known.has(path)) {
      origins[path] = origin
    } else if known.has(path) {
      origins[path] = path
    }

    if origins.get(path) == path
        and not as_new.has(path)
        and may_be_new_draft(known[path], sighting, now) {
      original = by_contents(known, gone, sighting, now)
      as_new[path] = original.map(origin => known[origin].as_draft()) else Memory.new()
    }
  }

  Origins { by_path: origins, drafts: used_drafts, renamed_over, as_new }
}

// Whether a file has come under the name of `earlier` long after that went, and hasn't been read
// since. It's only sure to be no draft if it's the very same file, with no new override.
fn may_be_new_draft(earlier: Tracked, sighting: Sighting, now: Moment) -> Bool {
  if is_recent(earlier, now) {
    return earlier.as_new is some(fresh) and fresh.contents is none
  }

  if earlier.identity == sighting.identity { return false }
  contents = sighting.contents else return true
  not earlier.identity.is_same_file(sighting.identity)
    or drafts.has_new_override(contents, earlier.memory)
}

fn by_identity(known: Map<Text, Tracked>, sightings: [Sighting]) -> Map<Text, Text> {
  by_inode = known.keys().group_by(path => known[path].identity.inode)
  var origins = Map<Text, Text>()
  for sighting in sightings {
    candidates = by_inode.get(sighting.identity.inode) else continue
    same = candidates.filter(path => known[path].identity.is_same_file(sighting.identity))
    if same.has(sighting.path) {
      origins[sighting.path] = sighting.path
    } else if same.first() is some(origin) {
      origins[sighting.path] = origin
    }
  }

  origins
}

// Maps each new path that those renames lead to, to the path that its file has in `known`.
fn after_moves(known: Map<Text, Tracked>, moves: [Move], now: Moment) -> Map<Text, Text> {
  recent = known.keys().filter(path => is_recent(known[path], now))
  var origins = Map.of(recent, path => (path, path))
  for move in moves {
    moving = origins.filter_map((path, _) => move.new_path(path).map(to => (copy path, to)))
    for (from, to) in moving {
      origin = origins.swap_remove(from) else panic("it has just been listed")

      // If the file was already missing, its name may have been used again, as a draft's is.
      if known[origin].presence is :here or not origins.has(to) { origins[to] = origin }
    }
  }

  origins.retain((path, origin) => path != origin)
  origins
}

// Returns none if the rename isn't of that file, or of a folder above it.
fn Move.new_path(self, path: Str) -> Text? {
  rest = try path.strip_prefix(@from)
  if rest.is_empty() or rest.starts_with("/") { @to + rest } else { none }
}

// Whether the file was there at the last look, or not long before. One that went earlier may have
// lived on under another name, so what's remembered of it gives way to a recent one.
fn is_recent(file: Tracked, now: Moment) -> Bool {
  match file.presence {
    :here => true
    :missing(since) => now - since < rename_grace
    :replaced => false
  }
}

// A file that has only just gone. The watcher may have replaced it with `unwound`, and not seen
// that before it was renamed.
data Gone { settings: List<Setting>, booked: Set<Request>, unwound: List<u8>? }

fn just_gone(known: Map<Text, Tracked>, present: Set<Text>, now: Moment) -> Map<Text, Gone> {
  var gone = Map<Text, Gone>()
  for path, file in known {
    if is_recent(file, now) and not present.has(path) {
      parsed = lines.parse(file.memory.contents else [])
      gone[path] = Gone {
        settings: parsed.settings,
        booked: bookings.outlines(parsed.bookings),
        unwound: file.memory.unwound(now),
      }
    }
  }

  gone
}

// Recognizes a copy, or a file that was both renamed and saved since the last look. Files for
// different floors look much alike, so this gives up on a tie.
fn by_contents(
  known: Map<Text, Tracked>,
  gone: Map<Text, Gone>,
  sighting: Sighting,
  now: Moment,
) -> Text? {
  contents = try sighting.contents
  parsed = lines.parse(contents)
  settings = parsed.settings
  booked = bookings.outlines(parsed.bookings)
  overrides = settings.filter(setting => not setting.is_permanent())
  if overrides.is_empty()
      and booked.is_empty()
      and not gone.any((_, file) => file.unwound == contents) {
    return none
  }

  var candidates = known.keys().filter(path => {
    if path == sighting.path { return false }
    if gone.get(path) is some(file) and file.unwound == contents { return true }
    if overrides.is_empty() { return false }
    if known[path].memory.holds(contents) { return true }
    earlier = gone.get(path) else return false
    differs_only_by_overrides(earlier.settings, settings)
      or overrides.any(line => shows(known[path].memory, line))
  })

  // Bookings only decide if overrides don't, since a tie would cost the values underneath.
  if candidates.is_empty() and not booked.is_empty() {
    candidates = known.keys().filter(path => {
      path != sighting.path
        and (known[path].memory.holds(contents)
          or (gone.get(path) is some(file) and file.booked.has_any(booked)))
    })
  }

  if candidates.any(path => gone.has(path)) {
    candidates.retain(path => is_recent(known[path], now))
  }

  prefer(edit candidates, path => known[path].memory.holds(contents))
  prefer(edit candidates, path => gone.has(path))
  prefer(edit candidates, path => file_name(path) == file_name(sighting.path))

  first = try candidates.first()
  if candidates.all(path => known[path].memory == known[first].memory) { first } else { none }
}

// Whether this very line was the override on top.
fn shows(earlier: Memory, line: Setting) -> Bool {
  earlier.entries.get(line.key)?.stack.overrides.last()?.text == line.text
}

fn differs_only_by_overrides(earlier: [Setting], later: [Setting]) -> Bool {
  if earlier.size != later.size { return false }
  for index, setting in later {
    if setting.key != earlier[index].key { return false }
    if setting.is_permanent() and setting.value != earlier[index].value { return false }
  }

  true
}

fn prefer(edit candidates: List<Text>, is_better: fn(Str) -> Bool) {
  if candidates.any(path => is_better(path)) { candidates.retain(path => is_better(path)) }
}

fn file_name(path: Str) -> Str { path.cut_last('/').1 else path }
