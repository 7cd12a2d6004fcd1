// All that the watcher remembers between runs.
must only panic explicitly

import bytes { Bytes }
import io
import zone { Zone }
import ./attention
import ./bookings { Notice }
import ./origins { Move }
import ./own_files { Damaged }
import ./scan { Sighting }
import ./swap { Note }
import ./tracked { Tracked }
import ./wording

pub data Ledger {
  files: Map<Text, Tracked> = Map(),
  unlogged: List<Text> = [],  // entries that may not be in the shift log yet
  warnings: List<Text> = [],  // the problems that have been logged, and haven't gone away
}

pub Ledger is Bytes { is_saved = true }

// What's saved is read back as it was.
claim every book: Ledger { bytes.try_decode<Ledger>(bytes.encode(book)) == book }

// Returns none if the folder has never been watched.
pub fn load(root: io.Folder) -> Ledger? {
  saved = try own_files.read(root, own_files.state)
  bytes.try_decode<Ledger>(saved) else fail Damaged { path: root.name_of(own_files.state) }
}

pub fn Ledger.has_seen(self, path: Str, contents: [u8]) -> Bool {
  @files.get(path) is some(file) and file.memory.holds(contents)
}

// Returns the next time at which an override ends, or a booking starts or ends.
pub fn Ledger.next_due(self, after: Moment) -> Moment? {
  // A watcher that sleeps until then misses no expiry, START or END, and doesn't spin.
  claim every _, file in @files { file.memory.is_in_time(result, after) }
  claim if result is some(moment) { after < moment }

  @files.filter_map((_, file) => file.memory.next_due(after)).min()
}

// Returns what a person has to look at, in the files as they were last seen.
pub fn Ledger.problems(self, now: Moment) -> List<Text> {
  var found = List<Text>()
  for path, file in @files { found.append(attention.in_file(path, file, now)) }
  found
}

// Brings what an older lapse remembered up to date, and returns the news.
pub fn Ledger.reread(edit self, now: Moment, local: Zone) -> List<Text> {
  var news = List<Text>()
  for path, edit file in @files {
    news.append(wording.news_entries(path, file.reread(now, local), local))
  }

  news
}

// Records the watcher's own writes, from their receipts, and returns the news.
pub fn Ledger.see_writes(edit self, receipts: [Note], local: Zone) -> List<Text> {
  var news = List<Text>()
  for Note { path, expected, replacement, prepared } in receipts {
    now = prepared else panic("only a note with a time is kept as a receipt")
    edit file = @files.get(path) else continue
    news.append(
      wording.news_entries(path, file.see_write(expected, replacement, now, local), local)
    )
  }

  news
}

// Brings the ledger up to date with all the settings files that there are now, and returns the
// news.
pub fn Ledger.see(
  edit self,
  sightings: [Sighting],
  moves: [Move],
  now: Moment,
  local: Zone,
) -> List<Text> {
  // Each file that was read is remembered with the bytes that it had.
  claim every at, sighting in sightings {
    if sighting.contents is not none
        and every later in at + 1..sightings.size { sightings[later].path != sighting.path } {
      @files.get(sighting.path) is some(file) and file.memory.contents == sighting.contents
    }
  }

  var news = @follow_renames(sightings, moves, now, local)
  for done, sighting in sightings {
    invariant every at in 0..done {
      if sightings[at].contents is not none
          and every later in at + 1..done { sightings[later].path != sightings[at].path } {
        @files.get(sightings[at].path) is some(file)
          and file.memory.contents == sightings[at].contents
      }
    }

    if sighting.contents is none and sighting.encoding is :other { continue }
    edit file = @files.get_or_insert(sighting.path, Tracked.new(sighting.identity))
    news.append(wording.news_entries(sighting.path, file.see(sighting, now, local), local))
  }

  news
}

// Puts what's remembered of each file under the path that it has now.
fn Ledger.follow_renames(
  edit self,
  sightings: [Sighting],
  moves: [Move],
  now: Moment,
  local: Zone,
) -> List<Text> {
  found = origins.find(@files, sightings, moves, now)
  var news = List<Text>(), files = Map<Text, Tracked>()
  for sighting in sightings {
    path = sighting.path
    origin = found.get(path) else continue
    source = @files.get(origin.path) else panic("an origin is a file that's known")
    file = source.after_arrival(origin.arrival, sighting.identity)
    if origin.path != path and file.memory.has_overrides() {
      news.push(wording.came_from_entry(path, origin.path))
    }

    // The bookings of a copy are new ones, and so are those that were cancelled by a replacement.
    is_copy = origin.path != path and found.get(origin.path)?.path == origin.path
    if is_copy or source.presence is :replaced {
      for booking in file.memory.diary.waiting() {
        news.push(wording.booking_entry(path, Notice { booking, kind: :made }, local))
      }
    }

    files[path] = file
  }

  continued = Set.of(found.map((_, origin) => origin.path))
  drafts = Set.of(found.filter_map((_, origin) => origin.draft))
  for path, file in @files {
    if continued.has(path) or drafts.has(path) { continue }
    if found.get(path)?.path is some(successor) {
      current = files.get(path) else panic("each file with an origin has been added")
      lost = file.memory.diary.not_in(current.memory.diary)
      if file.memory.has_overrides() {
        news.push(wording.replaced_entry(path, successor))
      } else if lost.is_empty() {
        continue
      }

      for booking in lost {
        news.push(wording.replaced_booking_entry(path, successor, booking, local))
      }

      var aside = file
      aside.presence = :replaced
      files[replaced_path(path)] = aside
    } else if not files.has(path) {
      var gone = file
      for notice in gone.see_missing(now) {
        news.push(wording.missing_booking_entry(path, notice, local))
      }

      files[path] = gone
    }
  }

  @files = files
  news
}

// Where a file is remembered once another has taken its name. It may only have been moved aside, as
// when two files trade names by way of a third. It takes the place of any that was replaced there
// before.
//
// This is no real file's path, because those end in one of the watched suffixes. It would take a
// `--suffix` like ")" and a file of this very name to clash. Saved ledgers have these paths, and
// the log shows them, so the spelling has to stay.
fn replaced_path(path: Str) -> Text { "{path} (replaced)" }
