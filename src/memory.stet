// What's remembered of one file: its last contents, each setting's stack, and its bookings. The
// parts change that as the file is saved, and as the watcher writes to it.
part saves, writes, starts

import bytes { Bytes }
import zone { Zone }
import ./bookings { Diary, Notice, NoticeKind, Version }
import ./when { When }
import ./lines { Key, Misplaced, Setting, Span }
import ./new_lines { Comparison }
import ./older
import ./splices { Splice }
import ./stack { Base, Outcome, Override, Permanent, Stack, Then }

// A setting that's simply permanent has no entry, since `contents` has all that's known of it.
pub type Memory {
  pub readonly contents: List<u8>? = none,
  pub readonly entries: Map<Key, Entry> = Map(),
  pub readonly strays: List<Text> = [],
  pub readonly edition: Int = 0,  // the `lines.edition` that parsed `contents`
  pub readonly diary: Diary = Diary {},
}

pub Memory is Bytes, Equal

pub data Entry { stack: Stack, state: State = :clear }

// A line is only changed while it's clear what it means. Otherwise its stack is kept as it was.
pub type State =
  | clear
  | repeated
  | bad_expiry(Text)
  | removed(at: Moment)
  | unmarked_expiry
  | expiry_in_long_value
  | expiry_above

// When the file was saved and when it's being read, which differ after downtime.
pub data Times { saved: Moment, now: Moment, local: read Zone }

// Something that happened to a setting. `after` is its stack as that left it. For a hidden expiry
// or a `then` it has no overrides, since bookings can stack thousands, and each event would copy
// them all.
pub data Event { key: Key, kind: EventKind, after: Stack }

pub type EventKind =
  | seen(Outcome)
  | expired_hidden(Override)
  | permanent_changed(was: Base)
  | removed
  | returned
  | renamed(from: Key)

pub data News { events: List<Event> = [], notices: List<Notice> = [] }

pub fn Memory.new() -> Memory { Memory {} }

pub fn Memory.holds(self, contents: [u8]) -> Bool { @contents is some(seen) and seen == contents }

pub fn Memory.has_overrides(self) -> Bool {
  @entries.any(
    (_, entry) => entry.state is not :removed(_) and not entry.stack.overrides.is_empty()
  )
}

// Whether `wake` is no later than the end of any override that's in force, or than any START or END
// that's still to come.
pub spec fn Memory.is_in_time(self, wake: Moment?, now: Moment) -> Bool {
  @diary.is_in_time(wake, now) and every _, entry in @entries {
    every each in entry.stack.overrides {
      each.until <= now or (wake is some(moment) and moment <= each.until)
    }
  }
}

pub fn Memory.next_due(self, after: Moment) -> Moment? {
  claim @is_in_time(result, after)
  claim if result is some(moment) { after < moment }

  var moments = @entries.filter_map((_, entry) => {
    entry.stack.overrides.filter(each => each.is_in_force(after)).map(each => each.until).min()
  })

  if @diary.next_due(after) is some(moment) { moments.push(moment) }
  moments.min()
}

// Reads the remembered contents again, if an older lapse was the last to read them.
pub fn Memory.reread(edit self, times: Times) -> News {
  if @edition == lines.edition { return News {} }
  contents = copy @contents else return News {}
  if older.needs_carrying_over(@edition) {
    keys = older.new_keys(contents, lines.parse(contents).settings, @entries)
    @entries = older.carry_over(@entries, keys)
    @diary.carry_over(keys, times.local)
  }

  // A booking's line is as it was, even if its section has another name now.
  var news = @see(contents, times)
  news.notices.retain(notice => notice.kind is not :changed)
  news
}

// The lines that have each key, in one save.
pub type Save = Map<Key, List<Setting>>

pub fn by_key(settings: [Setting]) -> Save {
  claim if settings.is_empty() { result.is_empty() }
  claim every setting in settings { result.has(setting.key) }
  claim every key, group in result {
    not group.is_empty() and group == settings.filter(setting => setting.key == key)
  }

  settings.group_by(setting => setting.key)
}

// `earlier` are the setting's lines in the last save.
pub fn Memory.stack_of(self, key: Key, earlier: [Setting]) -> Stack {
  if @entries.get(key) is some(entry) { return entry.stack }

  // A line with an expiry only lacks an entry if an older lapse didn't read it as having one.
  Stack.new(
    if earlier is [only] and only.is_permanent() { :line(permanent_of(only)) } else { :unknown }
  )
}

// Whether the setting is only reported for a comment above it, and has its permanent value.
pub fn Entry.is_only_under_comment(self, settings: [Setting]) -> Bool {
  @state is :expiry_above
    and @stack.overrides.is_empty()
    and settings.all(setting => @stack.base == :line(permanent_of(setting)))
}

pub fn Entry.is_overridden(self, now: Moment) -> Bool {
  @stack.overrides.last() is some(shown) and shown.is_in_force(now)
}

fn permanent_of(setting: Setting) -> Permanent {
  Permanent { value: setting.value, text: setting.text }
}

// Whether nothing has gone from an entry but overrides that had expired under a newer one.
spec fn is_tidied(was: Entry, entry: Entry, now: Moment) -> Bool {
  (earlier, overrides) = (was.stack.overrides, entry.stack.overrides)
  entry.state == was.state
    and entry.stack.base == was.stack.base
    and overrides.last() == earlier.last()
    and overrides.filter(each => now < each.until) == earlier.filter(each => now < each.until)
}

// Forgets the overrides that have expired under newer ones, which leaves the file as it is.
pub fn Memory.drop_hidden(edit self, now: Moment) -> List<Event> {
  claim @contents == old @contents
  claim every key: Key { @entries.has(key) == (old @entries).has(key) }
  claim every key, entry in @entries {
    (old @entries).get(key) is some(was) and is_tidied(was, entry, now)
  }

  var events = List<Event>()
  for key, edit entry in @entries {
    if entry.state is :removed(_) { continue }
    for ended in entry.stack.drop_hidden(now) {
      events.push(Event { key, kind: :expired_hidden(ended), after: Stack.new(entry.stack.base) })
    }
  }

  events
}

// Gives up on the bookings whose END has come, while the file is missing.
pub fn Memory.write_off_bookings(edit self, now: Moment) -> List<Notice> { @diary.write_off(now) }
