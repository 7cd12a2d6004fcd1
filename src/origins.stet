// Works out which remembered file each file in the folder continues.
//
// Neither names nor inodes are enough. A rename keeps the inode and changes the name, most editors
// do the opposite at every save, and the inode that one save frees is often taken by the next.
import ./ledger { Tracked }
import ./lines
import ./scan { Sighting }

// A rename of a file or a folder that the system reported.
pub data Move { from: Text, to: Text }

// Maps each file's path to its path in `known`, and leaves out the files that are new. Two files
// have the same origin if one is a copy of the other.
pub fn find(known: Map<Text, Tracked>, sightings: [Sighting], moves: [Move]) -> Map<Text, Text> {
  var origins = by_identity(known, sightings)
  present = Set.of(origins.values() + sightings.map(sighting => sighting.path))
  moved = Set.of(origins.values())
  for sighting in sightings {
    path = sighting.path
    if origins.get(path) is some(origin) {
      // A draft that was seen before it was renamed into place knows less than the file it
      // replaced.
      if known.has(path) and not moved.has(path) and known[origin].memory.has_unknown_base() {
        origins[path] = path
      }
    } else if before_moves(path, moves) is some(origin)
        and known.has(origin)
        and not present.has(origin) {
      origins[path] = origin
    } else if known.has(path) {
      origins[path] = path
    } else if by_contents(known, present, sighting) is some(origin) {
      origins[path] = origin
    }
  }

  origins
}

fn by_identity(known: Map<Text, Tracked>, sightings: [Sighting]) -> Map<Text, Text> {
  by_inode = known.keys().group_by(path => known[path].identity.inode)
  var origins = Map<Text, Text>()
  for sighting in sightings {
    candidates = by_inode.get(sighting.identity.inode) else continue
    same = candidates.filter(path => known[path].identity.is_same_file(sighting.identity))
    if same.has(sighting.path) {
      origins[sighting.path] = sighting.path
    } else if same.first() is some(origin) {
      origins[sighting.path] = origin
    }
  }

  origins
}

// Returns the path that a file had before those renames, if they changed it.
fn before_moves(path: Str, moves: [Move]) -> Text? {
  var earlier = copy path
  for move in reverse moves {
    if earlier.strip_prefix(move.to) is some(rest) and (rest.is_empty() or rest.starts_with("/")) {
      earlier = move.from + rest
    }
  }

  if earlier == path { none } else { earlier }
}

// Recognizes a copy, or a file that was both renamed and saved since the last look. Files for
// different floors look much alike, so this goes only by overrides, and gives up on a tie.
fn by_contents(known: Map<Text, Tracked>, present: Set<Text>, sighting: Sighting) -> Text? {
  contents = try sighting.contents
  overrides = lines.parse(contents).settings.filter(setting => setting.expiry is not none)
  if overrides.is_empty() { return none }

  var candidates = known.keys().filter(path => {
    file = known[path]
    has_just_gone = not present.has(path) and file.presence is :here
    file.memory.holds(contents)
      or (has_just_gone and overrides.any(line => file.memory.shows(line)))
  })

  prefer(edit candidates, path => not present.has(path) and known[path].presence is :here)
  prefer(edit candidates, path => known[path].memory.holds(contents))
  prefer(edit candidates, path => file_name(path) == file_name(sighting.path))

  first = try candidates.first()
  if candidates.all(path => known[path].memory == known[first].memory) { first } else { none }
}

fn prefer(edit candidates: List<Text>, is_better: fn(Str) -> Bool) {
  if candidates.any(path => is_better(path)) { candidates.retain(path => is_better(path)) }
}

fn file_name(path: Str) -> Str { path.cut_last('/').1 else path }
