// All that the watcher remembers between runs.
must only panic explicitly

import bytes { Bytes }
import io
import zone { Zone }
import ./bookings { Notice }
import ./memory { Memory, News, Times }
import ./origins { Arrival, Move }
import ./own_files { Damaged }
import ./scan { Encoding, Identity, Sighting }
import ./swap { Note }
import ./wording

// A file that is gone stays in the ledger, since it may come back.
pub type Presence = here | missing(since: Moment) | replaced

pub data Tracked {
  identity: Identity,
  memory: Memory,
  presence: Presence = :here,
  encoding: Encoding = :other,  // While it's UTF-16, `memory` is of the last save that wasn't.
  // A file that comes under a name that's long gone may be the old one, or a new draft. `memory`
  // takes it for the old one. This is what would be remembered had the name been new, for as long
  // as that differs.
  as_new: Memory? = none,
}

// What a file brings with it, if it's renamed over another.
pub fn Tracked.as_draft(self) -> read Memory { @as_new else @memory }

// Returns what's remembered of the file that continues this one.
fn Tracked.after_arrival(self, arrival: Arrival, identity: Identity) -> Tracked {
  match arrival {
    :plain => Tracked { ..self, identity, presence: :here }
    :over_another => Tracked { identity, memory: @as_draft() }
    :under_old_name(as_new) => Tracked { ..self, identity, presence: :here, as_new }
  }
}

pub data Ledger {
  files: Map<Text, Tracked> = Map(),
  unlogged: List<Text> = [],  // entries that may not be in the shift log yet
  warnings: List<Text> = [],  // the problems that have been logged, and haven't gone away
}

pub Ledger is Bytes { is_saved = true }

// What's saved is read back as it was.
claim every book: Ledger { bytes.try_decode<Ledger>(bytes.encode(book)) == book }

// Returns none if the folder has never been watched.
pub fn load(root: io.Folder) -> Ledger? {
  saved = try own_files.read(root, own_files.state)
  bytes.try_decode<Ledger>(saved) else fail Damaged { path: root.name_of(own_files.state) }
}

pub fn Ledger.has_seen(self, path: Str, contents: [u8]) -> Bool {
  @files.get(path) is some(file) and file.memory.holds(contents)
}

pub fn Ledger.next_expiry(self, after: Moment) -> Moment? {
  // A watcher that sleeps until then misses no expiry, START or END, and doesn't spin.
  claim every _, file in @files { file.memory.is_in_time(result, after) }
  claim if result is some(moment) { after < moment }

  @files.filter_map((_, file) => file.memory.next_expiry(after)).min()
}

// Returns what a person has to look at, in the files as they were last seen.
pub fn Ledger.problems(self, now: Moment) -> List<Text> {
  var found = List<Text>()
  for path, file in @files {
    if file.presence is :missing(_)
        and file.memory.entries.any(
          (_, entry) => entry.state is not :removed(_) and entry.is_overridden(now)
        ) {
      found.push("{path}: is missing, so its overrides won't be unwound unless it comes back")
    }

    has_bookings = not file.memory.diary.waiting().is_empty()
    if file.presence is :missing(_) and has_bookings {
      found.push("{path}: is missing, so its bookings won't start unless it comes back")
    }

    if file.presence is not :here { continue }
    if file.encoding is :utf16_with_booking or (file.encoding is :utf16(_) and has_bookings) {
      found.push("{path}: is UTF-16, so nothing in it will be started or unwound. Save it as UTF-8")
      continue
    }

    if file.encoding is :utf16(has_expiry_word) {
      if has_expiry_word or file.memory.has_overrides() {
        found.push("{path}: is UTF-16, so nothing in it will be unwound. Save it as UTF-8")
      }

      continue
    }

    for line in file.memory.strays {
      found.push("{path}: this expiry does nothing, since it isn't on a name = value line: {line}")
    }

    for key, entry in file.memory.entries {
      if wording.problem(entry, now) is some(why) { found.push("{path}: {key.label()}: {why}") }
    }

    for why in wording.booking_problems(file.memory.diary) { found.push("{path}: {why}") }
  }

  found
}

// Brings what an older lapse remembered up to date, and returns the news.
pub fn Ledger.reread(edit self, now: Moment, local: Zone) -> List<Text> {
  var news = List<Text>()
  for path, edit file in @files {
    times = Times { saved: min(file.identity.modified, now), now, local }
    for message in wording.tell(file.memory.reread(times), local) { news.push("{path}: {message}") }

    if edit file.as_new is some(fresh) { _ = fresh.reread(times) }
  }

  news
}

// Records the watcher's own writes, from their receipts, and returns the news.
pub fn Ledger.see_writes(edit self, receipts: [Note], local: Zone) -> List<Text> {
  var news = List<Text>()
  for Note { path, expected, replacement, prepared } in receipts {
    now = prepared else panic("only a note with a time is kept as a receipt")
    edit file = @files.get(path) else continue
    for message in wording.tell(file.memory.see_write(expected, replacement, now, local), local) {
      news.push("{path}: {message}")
    }

    if edit file.as_new is some(fresh) { _ = fresh.see_write(expected, replacement, now, local) }
  }

  news
}

// Brings the ledger up to date with all the settings files that there are now, and returns the
// news.
pub fn Ledger.see(
  edit self,
  sightings: [Sighting],
  moves: [Move],
  now: Moment,
  local: Zone,
) -> List<Text> {
  // Each file that was read is remembered with the bytes that it had.
  claim every at, sighting in sightings {
    if sighting.contents is not none
        and every later in at + 1..sightings.size { sightings[later].path != sighting.path } {
      @files.get(sighting.path) is some(file) and file.memory.contents == sighting.contents
    }
  }

  var news = @follow_renames(sightings, moves, now, local)
  for done, sighting in sightings {
    invariant every at in 0..done {
      if sightings[at].contents is not none
          and every later in at + 1..done { sightings[later].path != sightings[at].path } {
        @files.get(sightings[at].path) is some(file)
          and file.memory.contents == sightings[at].contents
      }
    }

    if sighting.contents is none and sighting.encoding is :other { continue }
    edit file = @files.get_or_insert(sighting.path, Tracked {
      identity: sighting.identity,
      memory: Memory.new(),
    })

    file.encoding = sighting.encoding
    contents = sighting.contents else continue
    times = Times { saved: min(sighting.identity.modified, now), now, local }
    for message in wording.tell(catch_up(edit file.memory, contents, times), local) {
      news.push("{sighting.path}: {message}")
    }

    if edit file.as_new is some(fresh) { _ = catch_up(edit fresh, contents, times) }
    if file.as_new == file.memory { file.as_new = none }
  }

  news
}

fn catch_up(edit known: Memory, contents: [u8], times: Times) -> News {
  claim known.contents == contents

  var news = if known.holds(contents) { News {} } else { known.see(contents, times) }
  news.events.append(known.drop_hidden(times.now))
  news
}

// Puts what's remembered of each file under the path that it has now.
fn Ledger.follow_renames(
  edit self,
  sightings: [Sighting],
  moves: [Move],
  now: Moment,
  local: Zone,
) -> List<Text> {
  found = origins.find(@files, sightings, moves, now)
  var news = List<Text>(), files = Map<Text, Tracked>()
  for sighting in sightings {
    path = sighting.path
    origin = found.get(path) else continue
    source = @files.get(origin.path) else panic("an origin is a file that's known")
    file = source.after_arrival(origin.arrival, sighting.identity)
    if origin.path != path and file.memory.has_overrides() {
      news.push("{path}: came from {origin.path}, with its overrides")
    }

    // The bookings of a copy are new ones, and so are those that were cancelled by a replacement.
    is_copy = origin.path != path and found.get(origin.path)?.path == origin.path
    if is_copy or source.presence is :replaced {
      for booking in file.memory.diary.waiting() {
        news.push("{path}: {wording.announce(Notice { booking, kind: :made }, local)}")
      }
    }

    files[path] = file
  }

  continued = Set.of(found.map((_, origin) => origin.path))
  drafts = Set.of(found.filter_map((_, origin) => origin.draft))
  for path, file in @files {
    if continued.has(path) or drafts.has(path) { continue }
    if found.get(path)?.path is some(successor) {
      current = files.get(path) else panic("each file with an origin has been added")
      lost = file.memory.diary.not_in(current.memory.diary)
      if file.memory.has_overrides() {
        news.push("{path}: replaced by {successor}, which ends the overrides that it had")
      } else if lost.is_empty() {
        continue
      }

      for booking in lost {
        notice = wording.announce(Notice { booking, kind: :cancelled }, local)
        news.push("{path}: {notice}; the file was replaced by {successor}")
      }

      // It may only have been moved aside, as when two files trade names by way of a third. It
      // takes the place of any that was replaced there before.
      files["{path} (replaced)"] = Tracked { ..file, presence: :replaced }
    } else if not files.has(path) {
      var gone = file
      if gone.presence is :here { gone.presence = :missing(now) }
      if gone.presence is :missing(_) {
        for notice in gone.memory.write_off_bookings(now) {
          news.push("{path}: {wording.announce(notice, local)}; the file is missing")
        }
      }

      files[path] = gone
    }
  }

  @files = files
  news
}
