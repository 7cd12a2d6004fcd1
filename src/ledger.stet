// All that the watcher remembers between runs.
import bytes { Bytes }
import io
import zone { Zone }
import ./memory { Event, Memory, Times }
import ./own_files { Damaged }
import ./scan { Sighting }
import ./wording

// A missing file stays in the ledger, since it may come back.
pub data Tracked { memory: Memory, is_missing: Bool = false }

pub data Ledger {
  files: Map<Text, Tracked> = Map(),
  unlogged: List<Text> = [],  // entries that may not be in the shift log yet
}

pub Ledger is Bytes { is_saved = true }

// Returns none if the folder has never been watched.
pub fn load(root: io.Folder) -> Ledger? {
  saved = try own_files.read(root, own_files.state)
  bytes.try_decode<Ledger>(saved) else fail Damaged { path: root.name_of(own_files.state) }
}

pub fn Ledger.has_seen(self, path: Str, contents: [u8]) -> Bool {
  @files.get(path) is some(file) and file.memory.holds(contents)
}

// Brings the ledger up to date with all the settings files that there are now, and returns the
// news.
pub fn Ledger.see(edit self, sightings: [Sighting], now: Moment, local: Zone) -> List<Text> {
  var news = List<Text>()
  for _, edit file in @files { file.is_missing = true }
  for sighting in sightings {
    edit file = @files.get_or_insert(sighting.path, Tracked { memory: Memory.new() })
    file.is_missing = false
    contents = sighting.contents else continue
    var events = List<Event>()
    if not file.memory.holds(contents) {
      events = file.memory.see(contents, Times { saved: min(sighting.modified, now), now, local })
    }

    events.append(file.memory.drop_hidden(now))
    for event in events {
      news.push("{sighting.path}: {wording.describe(event, local)}")
    }
  }

  news
}
