// One file in the ledger. Only this module changes what's remembered of it, since that may have to
// be done twice.
must only panic explicitly

import bytes { Bytes }
import zone { Zone }
import ./bookings { Notice }
import ./memory { Memory, News, Times }
import ./origins { Arrival }
import ./scan { Encoding, Identity, Sighting }

// A file that is gone stays in the ledger, since it may come back.
pub type Presence = here | missing(since: Moment) | replaced

pub type Tracked {
  pub readonly identity: Identity,
  pub readonly memory: Memory,
  pub presence: Presence = :here,
  // While it's UTF-16, `memory` is of the last save that wasn't.
  pub readonly encoding: Encoding = :other,
  // A file that comes under a name that's long gone may be the old one, or a new draft. `memory`
  // takes it for the old one. This is what would be remembered had the name been new, for as long
  // as that differs.
  pub readonly as_new: Memory? = none,
}

pub Tracked is Bytes, Equal

pub fn Tracked.new(identity: Identity) -> Tracked { Tracked { identity, memory: Memory.new() } }

// What a file brings with it, if it's renamed over another.
pub fn Tracked.as_draft(self) -> read Memory { @as_new else @memory }

// Returns what's remembered of the file that continues this one.
pub fn Tracked.after_arrival(self, arrival: Arrival, identity: Identity) -> Tracked {
  match arrival {
    :plain => Tracked { ..self, identity, presence: :here }
    :over_another => Tracked { identity, memory: @as_draft() }
    :under_old_name(as_new) => Tracked { ..self, identity, presence: :here, as_new }
  }
}

// Makes the same change to both memories. Only the news from `memory` is for the log.
fn Tracked.update(edit self, change: fn(edit Memory) -> News) -> News {
  if edit @as_new is some(fresh) { _ = change(edit fresh) }
  change(edit @memory)
}

pub fn Tracked.reread(edit self, now: Moment, local: Zone) -> News {
  times = Times { saved: min(@identity.modified, now), now, local }
  @update((edit known) => known.reread(times))
}

pub fn Tracked.see_write(
  edit self,
  expected: [u8],
  replacement: [u8],
  now: Moment,
  local: Zone,
) -> News {
  @update((edit known) => known.see_write(expected, replacement, now, local))
}

pub fn Tracked.see(edit self, sighting: Sighting, now: Moment, local: Zone) -> News {
  claim if sighting.contents is not none { @memory.contents == sighting.contents }

  @encoding = sighting.encoding
  contents = sighting.contents else return News {}
  times = Times { saved: min(sighting.identity.modified, now), now, local }
  news = @update((edit known) => catch_up(edit known, contents, times))
  if @as_new == @memory { @as_new = none }
  news
}

fn catch_up(edit known: Memory, contents: [u8], times: Times) -> News {
  claim known.contents == contents

  var news = if known.holds(contents) { News {} } else { known.see(contents, times) }
  news.events.append(known.drop_hidden(times.now))
  news
}

// Records that a look didn't find the file, and returns the bookings that it has missed by now.
// Those are only written off in `memory`.
pub fn Tracked.see_missing(edit self, now: Moment) -> List<Notice> {
  if @presence is :here { @presence = :missing(now) }
  if @presence is :missing(_) { @memory.write_off_bookings(now) } else { [] }
}
