// Works out which remembered file each file in the folder continues.
//
// Neither names nor inodes are enough. A rename keeps the inode and changes the name, most editors
// do the opposite at every save, and the inode that one save frees is often taken by the next.
import ./bookings
import ./drafts
import ./lines { Request, Setting }
import ./memory { Memory }
import ./scan { Sighting }
import ./tracked { Tracked }

// A look in the middle of a rename can miss a file under both names, so it may turn up a bit later.
const rename_grace = 1m

// A rename of a file or a folder that the system reported.
pub data Move { from: Text, to: Text }

// The known file that a file continues. Two files have the same one if one is a copy of the other.
pub data Origin {
  path: Text,
  arrival: Arrival = :plain,
  // The known file that has been renamed into place, if that turned out to be a save of this one.
  draft: Text? = none,
}

// How a file came by its name, where that changes what's remembered of it.
pub type Arrival =
  | plain
  | over_another                    // It replaced a file that was there, or had only just gone.
  | under_old_name(as_new: Memory)  // The name was long gone, so it may yet prove to be a draft.

// Maps each file's path to its origin, and leaves out the files that are new.
pub fn find(
  known: Map<Text, Tracked>,
  sightings: [Sighting],
  moves: [Move],
  now: Moment,
) -> Map<Text, Origin> {
  traced = by_identity_or_moves(known, sightings, moves, now)
  present = Set.of(traced.values() + sightings.map(sighting => sighting.path))
  gone = just_gone(known, present, now)
  evidence = Evidence { known, still_there: Set.of(traced.values()), traced, gone, now }

  var origins = Map<Text, Origin>()
  for sighting in sightings {
    var origin = evidence.origin_of(sighting) else continue
    if origin.path == sighting.path
        and origin.arrival is :plain
        and may_be_new_draft(known[origin.path], sighting, now) {
      origin.arrival = :under_old_name(evidence.as_new(sighting))
    }

    origins[sighting.path] = origin
  }

  origins
}

// What one look at the folder shows of the files that were known before it.
data Evidence {
  known: read Map<Text, Tracked>,
  traced: Map<Text, Text>,  // the known path of each file whose identity or renames give it
  still_there: Set<Text>,   // those known paths
  gone: Map<Text, Gone>,
  now: Moment,
}

// Tries the surest signs first.
fn Evidence.origin_of(self, sighting: Sighting) -> Origin? {
  path = sighting.path
  traced = @traced.get(path)
  if traced is some(from) and from != path { return @after_rename(from, sighting) }

  // Nothing is known of a file that has never been read, so its identity and its name say little.
  if @original_of_unread(sighting) is some(original) { return Origin { path: original } }

  // It's the very same file, or was saved by a rename, which keeps only the name.
  if traced is not none or (@known.get(path) is some(file) and is_recent(file, @now)) {
    return Origin { path }
  }

  // It's a copy, or was renamed and saved unseen. If its name is one that's long gone, only a file
  // that has just gone is a better match.
  if @by_contents(sighting) is some(original) and (@gone.has(original) or not @known.has(path)) {
    return Origin { path: original }
  }

  // A file that's long gone has come back, or else this one is new.
  if @known.has(path) { Origin { path } } else { none }
}

// Returns the origin of the file that was called `from`.
fn Evidence.after_rename(self, from: Str, sighting: Sighting) -> Origin {
  path = sighting.path

  // It replaces nothing if the name was free, or if the file that had it has been renamed too.
  replaced = @known.get(path) else return Origin { path: from }
  if @still_there.has(path) { return Origin { path: from } }

  file = @known[from]
  if is_recent(replaced, @now) {
    if drafts.is_save_of(replaced.memory, file.as_draft(), sighting.contents) {
      return Origin { path, draft: from }
    }

    return Origin { path: from, arrival: :over_another }
  }

  // The name is long gone. This may be a save of that file, or a draft that's still on its way.
  if drafts.is_save_of(replaced.memory, file.memory, sighting.contents) {
    return Origin { path, arrival: :under_old_name(file.as_draft()), draft: from }
  }

  Origin { path: from }
}

// A file that has been UTF-16 ever since it came may turn out to be an exact copy of another.
fn Evidence.original_of_unread(self, sighting: Sighting) -> Text? {
  file = try @known.get(sighting.path)
  if file.memory.contents is not none { return none }
  original = try @by_contents(sighting)
  if @known[original].memory.contents == sighting.contents { original } else { none }
}

// What would be remembered of a file, had its name never been used before.
fn Evidence.as_new(self, sighting: Sighting) -> Memory {
  original = @by_contents(sighting) else return Memory.new()
  @known[original].as_draft()
}

// Whether a file has come under the name of `earlier` long after that went, and hasn't been read
// since. It's only sure to be no draft if it's the very same file, with no new override.
fn may_be_new_draft(earlier: Tracked, sighting: Sighting, now: Moment) -> Bool {
  if is_recent(earlier, now) {
    return earlier.as_new is some(fresh) and fresh.contents is none
  }

  if earlier.identity == sighting.identity { return false }
  contents = sighting.contents else return true
  not earlier.identity.is_same_file(sighting.identity)
    or drafts.has_new_override(contents, earlier.memory)
}

// Maps each file's path to its path in `known`, where that doesn't have to be guessed.
fn by_identity_or_moves(
  known: Map<Text, Tracked>,
  sightings: [Sighting],
  moves: [Move],
  now: Moment,
) -> Map<Text, Text> {
  var origins = by_identity(known, sightings)

  // A file that was saved since the last look has a new identity, but its renames may be known.
  identified = Set.of(origins.values())
  renamed = after_moves(known, moves, now)
  for sighting in sightings {
    origin = renamed.get(sighting.path) else continue
    if not origins.has(sighting.path) and not identified.has(origin) {
      origins[sighting.path] = origin
    }
  }

  origins
}

fn by_identity(known: Map<Text, Tracked>, sightings: [Sighting]) -> Map<Text, Text> {
  by_inode = known.keys().group_by(path => known[path].identity.inode)
  var origins = Map<Text, Text>()
  for sighting in sightings {
    candidates = by_inode.get(sighting.identity.inode) else continue
    same = candidates.filter(path => known[path].identity.is_same_file(sighting.identity))
    if same.has(sighting.path) {
      origins[sighting.path] = sighting.path
    } else if same.first() is some(origin) {
      origins[sighting.path] = origin
    }
  }

  origins
}

// Maps each new path that those renames lead to, to the path that its file has in `known`.
fn after_moves(known: Map<Text, Tracked>, moves: [Move], now: Moment) -> Map<Text, Text> {
  recent = known.keys().filter(path => is_recent(known[path], now))
  var origins = Map.of(recent, path => (path, path))
  for move in moves {
    moving = origins.filter_map((path, _) => move.new_path(path).map(to => (copy path, to)))
    for (from, to) in moving {
      origin = origins.swap_remove(from) else panic("it has just been listed")

      // If the file was already missing, its name may have been used again, as a draft's is.
      if known[origin].presence is :here or not origins.has(to) { origins[to] = origin }
    }
  }

  origins.retain((path, origin) => path != origin)
  origins
}

// Returns none if the rename isn't of that file, or of a folder above it.
fn Move.new_path(self, path: Str) -> Text? {
  rest = try path.strip_prefix(@from)
  if rest.is_empty() or rest.starts_with("/") { @to + rest } else { none }
}

// Whether the file was there at the last look, or not long before. One that went earlier may have
// lived on under another name, so what's remembered of it gives way to a recent one.
fn is_recent(file: Tracked, now: Moment) -> Bool {
  match file.presence {
    :here => true
    :missing(since) => now - since < rename_grace
    :replaced => false
  }
}

// A file that has only just gone. The watcher may have replaced it with `unwound`, and not seen
// that before it was renamed.
data Gone { settings: List<Setting>, booked: Set<Request>, unwound: List<u8>? }

fn just_gone(known: Map<Text, Tracked>, present: Set<Text>, now: Moment) -> Map<Text, Gone> {
  var gone = Map<Text, Gone>()
  for path, file in known {
    if is_recent(file, now) and not present.has(path) {
      parsed = lines.parse(file.memory.contents else [])
      gone[path] = Gone {
        settings: parsed.settings,
        booked: bookings.outlines(parsed.bookings),
        unwound: file.memory.unwound(now),
      }
    }
  }

  gone
}

// Recognizes a copy, or a file that was both renamed and saved since the last look. Files for
// different floors look much alike, so this gives up on a tie.
fn Evidence.by_contents(self, sighting: Sighting) -> Text? {
  contents = try sighting.contents
  parsed = lines.parse(contents)
  settings = parsed.settings
  booked = bookings.outlines(parsed.bookings)
  overrides = settings.filter(setting => not setting.is_permanent())
  if overrides.is_empty()
      and booked.is_empty()
      and not @gone.any((_, file) => file.unwound == contents) {
    return none
  }

  var candidates = @known.keys().filter(path => {
    if path == sighting.path { return false }
    if @gone.get(path) is some(file) and file.unwound == contents { return true }
    if overrides.is_empty() { return false }
    if @known[path].memory.holds(contents) { return true }
    earlier = @gone.get(path) else return false
    differs_only_by_overrides(earlier.settings, settings)
      or overrides.any(line => shows(@known[path].memory, line))
  })

  // Bookings only decide if overrides don't, since a tie would cost the values underneath.
  if candidates.is_empty() and not booked.is_empty() {
    candidates = @known.keys().filter(path => {
      path != sighting.path
        and (@known[path].memory.holds(contents)
          or (@gone.get(path) is some(file) and file.booked.has_any(booked)))
    })
  }

  if candidates.any(path => @gone.has(path)) {
    candidates.retain(path => is_recent(@known[path], @now))
  }

  prefer(edit candidates, path => @known[path].memory.holds(contents))
  prefer(edit candidates, path => @gone.has(path))
  prefer(edit candidates, path => file_name(path) == file_name(sighting.path))

  first = try candidates.first()
  if candidates.all(path => @known[path].memory == @known[first].memory) { first } else { none }
}

// Whether this very line was the override on top.
fn shows(earlier: Memory, line: Setting) -> Bool {
  earlier.entries.get(line.key)?.stack.overrides.last()?.text == line.text
}

fn differs_only_by_overrides(earlier: [Setting], later: [Setting]) -> Bool {
  if earlier.size != later.size { return false }
  for index, setting in later {
    if setting.key != earlier[index].key { return false }
    if setting.is_permanent() and setting.value != earlier[index].value { return false }
  }

  true
}

fn prefer(edit candidates: List<Text>, is_better: fn(Str) -> Bool) {
  if candidates.any(path => is_better(path)) { candidates.retain(path => is_better(path)) }
}

fn file_name(path: Str) -> Str { path.cut_last('/').1 else path }
