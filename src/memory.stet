// What's remembered of one file. Each save is compared with the one before, to tell what was meant.
import bytes { Bytes }
import zone { Zone }
import ./bookings { Diary, Notice, NoticeKind, Version }
import ./expiry { Expiry }
import ./lines { Key, Misplaced, Setting, Span, Splice }
import ./new_lines { Comparison }
import ./older
import ./stack { Base, Outcome, Override, Permanent, Stack, Then }

// A setting that's simply permanent has no entry, since `contents` has all that's known of it.
pub type Memory {
  pub readonly contents: List<u8>? = none,
  pub readonly entries: Map<Key, Entry> = Map(),
  pub readonly strays: List<Text> = [],
  pub readonly edition: Int = 0,  // the `lines.edition` that parsed `contents`
  pub readonly diary: Diary = Diary {},
}

pub Memory is Bytes, Equal

pub data Entry { stack: Stack, state: State = :clear }

// A line is only changed while it's clear what it means. Otherwise its stack is kept as it was.
pub type State =
  | clear
  | repeated
  | bad_expiry(Text)
  | removed(at: Moment)
  | unmarked_expiry
  | expiry_in_long_value
  | expiry_above

table state_for(place: Misplaced) -> State {
  :unmarked      => :unmarked_expiry
  :in_long_value => :expiry_in_long_value
  :above         => :expiry_above
}

// When the file was saved and when it's being read, which differ after downtime.
pub data Times { saved: Moment, now: Moment, local: read Zone }

// Something that happened to a setting. `after` is its stack as that left it. For a hidden expiry
// or a `then` it has no overrides, since bookings can stack thousands, and each event would copy
// them all.
pub data Event { key: Key, kind: EventKind, after: Stack }

pub type EventKind =
  | seen(Outcome)
  | expired_hidden(Override)
  | permanent_changed(was: Base)
  | removed
  | returned
  | renamed(from: Key)

pub data News { events: List<Event> = [], notices: List<Notice> = [] }

pub fn Memory.new() -> Memory { Memory {} }

pub fn Memory.holds(self, contents: [u8]) -> Bool { @contents is some(seen) and seen == contents }

pub fn Memory.has_overrides(self) -> Bool {
  @entries.any(
    (_, entry) => entry.state is not :removed(_) and not entry.stack.overrides.is_empty()
  )
}

// Whether `wake` is no later than the end of any override that's in force, or than any START or END
// that's still to come.
pub spec fn Memory.is_in_time(self, wake: Moment?, now: Moment) -> Bool {
  @diary.is_in_time(wake, now) and every _, entry in @entries {
    every each in entry.stack.overrides {
      each.until <= now or (wake is some(moment) and moment <= each.until)
    }
  }
}

pub fn Memory.next_expiry(self, after: Moment) -> Moment? {
  claim @is_in_time(result, after)
  claim if result is some(moment) { after < moment }

  var moments = @entries.filter_map((_, entry) => {
    entry.stack.overrides.filter(each => each.is_in_force(after)).map(each => each.until).min()
  })

  if @diary.next_time(after) is some(moment) { moments.push(moment) }
  moments.min()
}

// Whether the entry, or the lack of one, is right for the lines that have its key.
spec fn fits(entry: Entry?, settings: [Setting]) -> Bool {
  // A permanent edit leaves nothing that an expiry could act on.
  if settings.all(setting => setting.is_permanent()) { return entry is none }
  some(Entry { stack, state }) = entry else return false
  [only] = settings else return state is :repeated
  if only.misplaced is some(place) { return state == state_for(place) }
  state is :bad_expiry(_)
    or (state is :clear
      and stack.overrides.last() is some(top)
      and top.value == only.value
      and top.text == only.text)
}

// The VALUE of a setting's `then`, if it's on one line and that can be read.
spec fn then_in(settings: [Setting], times: Times) -> [u8]? {
  [only] = settings else return none
  if only.misplaced is not none or expiry_of(only, times) is none { return none }
  span = try only.then
  only.text.slice(span.start, span.end)
}

spec fn then_for(key: Key, save: Save, times: Times) -> [u8]? { then_in(try save.get(key), times) }

// Whether the permanent value is the one that a `then` gives, or with no `then`, is as it was.
spec fn is_based(base: Base, was: Base, then: [u8]?) -> Bool {
  value = then else return base == was
  base is :line(permanent) and permanent.value == value
}

// Whether a stack still has each override that's in force. Only the top one's end may move, and
// only if the line has the same value.
spec fn keeps(was: Stack, stack: Stack, now: Moment) -> Bool {
  if was.overrides.last() is some(shown) and now < shown.until {
    top = stack.overrides.last() else return false
    if top.value != shown.value and stack.overrides != was.overrides + [top] { return false }
  }

  every index in 0..was.overrides.size - 1 {
    if now < was.overrides[index].until {
      index < stack.overrides.size
        and stack.overrides[index].until == was.overrides[index].until
        and (index == stack.overrides.size - 1 or stack.overrides[index] == was.overrides[index])
    }
  }
}

// Whether the entry has what was known of its setting, from an entry or else from its lines.
pub spec fn follows(
  entry: Entry,
  was: Entry?,
  earlier: [Setting],
  then: [u8]?,
  now: Moment,
) -> Bool {
  if was is some(known) {
    return is_based(entry.stack.base, known.stack.base, then)
      and keeps(known.stack, entry.stack, now)
  }

  if then is not none { return is_based(entry.stack.base, :unknown, then) }
  [only] = earlier else return entry.stack.base is :unknown
  if not only.is_permanent() { return entry.stack.base is :unknown }
  entry.stack.base is :line(under) and under.value == only.value and under.text == only.text
}

// Whether a line with an expiry that can be read will be unwound, and at that time. It only has
// another if it's one of `earlier`, saved again or restored.
spec fn is_timed(entry: Entry?, earlier: [Override], settings: [Setting], times: Times) -> Bool {
  [only] = settings else return true
  if only.is_permanent() { return true }
  some(Entry { stack, state }) = entry else return false
  if only.misplaced is some(place) { return state == state_for(place) }
  span = only.expiry else return false
  ends = expiry_of(only, times) else return state is :bad_expiry(_)
  top = stack.overrides.last() else return false
  state is :clear
    and (top.until == ends.until or any each in earlier {
      each.until == top.until
        and (only.text.slice(span.start, span.end) == each.expiry
          or each.dated_text == only.text
          or each.then?.bare_text == only.text)
    })
}

spec fn overrides_in(entry: Entry?) -> [Override] {
  if entry is some(known) { known.stack.overrides } else { [] }
}

// Records the file's latest contents.
pub fn Memory.see(edit self, contents: [u8], times: Times) -> News {
  claim @contents == contents

  // What's remembered of each setting in the file agrees with its lines.
  claim if lines.parse(contents) returns parsed and by_key(parsed.settings) returns save {
    every key, settings in save { fits(@entries.get(key), settings) }
  }

  // What was under a line is still there, unless a permanent edit has taken its place.
  claim if lines.parse(old @contents else []) returns was
      and by_key(was.settings) returns before
      and lines.parse(contents) returns parsed
      and by_key(parsed.settings) returns save {
    every key, entry in @entries {
      if before.get(key) is some(earlier) {
        follows(entry, (old @entries).get(key), earlier, then_for(key, save, times), times.now)
      }
    }
  }

  // A `then` that can be read gives the permanent value, on a new line too.
  claim if lines.parse(contents) returns parsed and by_key(parsed.settings) returns save {
    every key, settings in save {
      if then_in(settings, times) is some(value) {
        @entries.get(key)?.stack.base is some(:line(permanent)) and permanent.value == value
      }
    }
  }

  // An override on a line that was already there ends when its comment says.
  claim if lines.parse(old @contents else []) returns was
      and by_key(was.settings) returns earlier
      and lines.parse(contents) returns parsed
      and by_key(parsed.settings) returns save {
    every key, settings in save {
      if earlier.has(key) {
        is_timed(@entries.get(key), overrides_in((old @entries).get(key)), settings, times)
      }
    }
  }

  // Nothing is guessed about a file that's seen for the first time.
  claim if old @contents is none
      and (old @entries).is_empty()
      and lines.parse(contents) returns parsed
      and by_key(parsed.settings) returns save {
    every key, entry in @entries {
      is_based(entry.stack.base, :unknown, then_for(key, save, times))
    }
  }

  previous = lines.parse(@contents else [])
  parsed = lines.parse(contents)
  before = by_key(previous.settings)
  after = by_key(parsed.settings)
  comparison = Comparison.new(self, previous, before, parsed, after, times)

  prove if @contents is none { before.is_empty() }
  prove if @contents is none and @entries.is_empty() { comparison.absent.entries.is_empty() }

  var events = List<Event>(), entries = Map<Key, Entry>(), continued = Set<Key>()
  for key, settings in after {
    invariant every done, _ in entries { after.has(done) and not _rest.has(done) }
    invariant every done: Key {
      _rest.has(done) or @leads_to(done, entries.get(done), before, after, times)
    }

    var stack = if before.get(key) is some(earlier) {
      @stack_of(key, earlier)
    } else {
      match comparison.source_of(settings[0]) {
        :added => Stack.new(:absent)
        :unknown => Stack.new(:unknown)
        :continued(origin) => {
          kept = comparison.absent.entries[origin].stack
          continued.add(origin)
          kind: EventKind = if origin == key { :returned } else { :renamed(origin) }
          if not kept.overrides.is_empty() { events.push(Event { key, kind, after: kept }) }
          kept
        }
      }
    }

    (state, outcome) = see_lines(edit stack, settings, times)
    if state is :clear
        and settings[0].then_value() is some(value)
        and stack.see_then(value) is some(was) {
      events.push(Event { key, kind: :permanent_changed(was), after: Stack.new(stack.base) })
    }

    if outcome is not :unchanged {
      events.push(Event { key, kind: :seen(outcome), after: stack })
    }

    if state is not :clear or not stack.overrides.is_empty() {
      entries[key] = Entry { stack, state }
    }
  }

  for key, entry in comparison.absent.entries {
    invariant every done: Key { @leads_to(done, entries.get(done), before, after, times) }

    if after.has(key) or continued.has(key) { continue }
    stack = entry.stack
    if before.has(key) and stack.due(times.now) is :remove {
      events.push(Event { key, kind: :seen(:expired(stack.overrides)), after: Stack.new(:absent) })
      continue
    }

    if before.has(key) and not stack.overrides.is_empty() {
      events.push(Event { key, kind: :removed, after: stack })
    }

    entries[key] = entry
  }

  var diary = @diary
  notices = diary.see(
    Version { parsed: previous, settings: before, entries: @entries },
    Version { parsed, settings: after, entries },
    times,
  )
  self = Memory { contents, entries, strays: parsed.strays, edition: lines.edition, diary }
  News { events, notices }
}

// Reads the remembered contents again, if an older lapse was the last to read them.
pub fn Memory.reread(edit self, times: Times) -> News {
  if @edition == lines.edition { return News {} }
  contents = copy @contents else return News {}
  if @edition < 4 {
    keys = older.new_keys(contents, lines.parse(contents).settings, @entries)
    @entries = older.carry_over(@entries, keys)
    @diary.carry_over(keys, times.local)
  }

  // A booking's line is as it was, even if its section has another name now.
  var news = @see(contents, times)
  news.notices.retain(notice => notice.kind is not :changed)
  news
}

// All that `see` claims of one setting, for its loops.
spec fn Memory.leads_to(
  self,
  key: Key,
  entry: Entry?,
  before: Save,
  after: Save,
  times: Times,
) -> Bool {
  was = @entries.get(key)
  if after.get(key) is some(settings) {
    if not fits(entry, settings) { return false }
    if before.has(key) and not is_timed(entry, overrides_in(was), settings, times) { return false }
  }

  kept = entry else return true
  then = then_for(key, after, times)
  is_new = @contents is none and @entries.is_empty()
  if (is_new or then is not none) and not is_based(kept.stack.base, :unknown, then) { return false }
  earlier = before.get(key) else return true
  follows(kept, was, earlier, then, times.now)
}

// The lines that have each key, in one save.
pub type Save = Map<Key, List<Setting>>

pub fn by_key(settings: [Setting]) -> Save {
  claim if settings.is_empty() { result.is_empty() }
  claim every setting in settings { result.has(setting.key) }
  claim every key, group in result {
    not group.is_empty() and group == settings.filter(setting => setting.key == key)
  }

  settings.group_by(setting => setting.key)
}

// `earlier` are the setting's lines in the last save.
pub fn Memory.stack_of(self, key: Key, earlier: [Setting]) -> Stack {
  if @entries.get(key) is some(entry) { return entry.stack }

  // A line with an expiry only lacks an entry if an older lapse didn't read it as having one.
  Stack.new(
    if earlier is [only] and only.is_permanent() { :line(permanent_of(only)) } else { :unknown }
  )
}

// Whether the setting is only reported for a comment above it, and has its permanent value.
pub fn Entry.is_only_under_comment(self, settings: [Setting]) -> Bool {
  @state is :expiry_above
    and @stack.overrides.is_empty()
    and settings.all(setting => @stack.base == :line(permanent_of(setting)))
}

pub fn Entry.is_overridden(self, now: Moment) -> Bool {
  @stack.overrides.last() is some(shown) and shown.is_in_force(now)
}

fn permanent_of(setting: Setting) -> Permanent {
  Permanent { value: setting.value, text: setting.text }
}

// Returns none if the line has no expiry, or one that can't be read.
fn expiry_of(setting: Setting, times: Times) -> Expiry? {
  span = try setting.expiry
  expiry.parse(setting.text[span.start..span.end].utf8_lossy(), times.saved, times.local)
}

fn with_date(setting: Setting, span: Span, ends: Expiry) -> List<u8> {
  lines.apply(setting.text, [Splice { span, bytes: ends.dated.bytes }])
}

// `settings` are all the lines that have one key.
fn see_lines(edit stack: Stack, settings: [Setting], times: Times) -> (State, Outcome) {
  claim if settings.all(setting => setting.is_permanent()) {
    result.0 is :clear and stack.overrides.is_empty()
  } else {
    fits(Entry { stack, state: result.0 }, settings)
      and stack.base == (old stack).base
      and keeps(old stack, stack, times.now)
  }

  claim is_timed(Entry { stack, state: result.0 }, (old stack).overrides, settings, times)

  if settings.size > 1 and settings.any(setting => not setting.is_permanent()) {
    return (:repeated, :unchanged)
  }

  setting = settings[settings.size - 1]
  if setting.misplaced is some(place) {
    // The watcher's own expiry leaves a line like this, if there's a comment above it.
    if not stack.has_expired_to(permanent_of(setting), times.now) {
      return (state_for(place), :unchanged)
    }

    return (state_for(place), stack.see_permanent(permanent_of(setting), times.now))
  }

  span = setting.expiry else return (:clear, stack.see_permanent(permanent_of(setting), times.now))
  written = setting.text[span.start..span.end]
  var ends = expiry_of(setting, times) else return (:bad_expiry(written.utf8_lossy()), :unchanged)

  // An expiry that's saved again keeps its time, so that's the date that it has to come back with.
  if stack.end_if_shown(setting.value, written) is some(until) and until != ends.until {
    ends = expiry.dated(until, times.local)
  }

  seen = Override {
    value: setting.value,
    text: setting.text,
    expiry: written,
    until: ends.until,
    dated_text: with_date(setting, span, ends),
    then: setting.then.map(value => Then {
      value: setting.text[value.start..value.end],
      bare_text: with_date(setting, Span { start: span.start, end: value.end }, ends),
    }),
  }

  (:clear, stack.see_override(seen, times.now))
}

// Whether nothing has gone from an entry but overrides that had expired under a newer one.
spec fn is_tidied(was: Entry, entry: Entry, now: Moment) -> Bool {
  (earlier, overrides) = (was.stack.overrides, entry.stack.overrides)
  entry.state == was.state
    and entry.stack.base == was.stack.base
    and overrides.last() == earlier.last()
    and overrides.filter(each => now < each.until) == earlier.filter(each => now < each.until)
}

// Forgets the overrides that have expired under newer ones, which leaves the file as it is.
pub fn Memory.drop_hidden(edit self, now: Moment) -> List<Event> {
  claim @contents == old @contents
  claim every key: Key { @entries.has(key) == (old @entries).has(key) }
  claim every key, entry in @entries {
    (old @entries).get(key) is some(was) and is_tidied(was, entry, now)
  }

  var events = List<Event>()
  for key, edit entry in @entries {
    if entry.state is :removed(_) { continue }
    for ended in entry.stack.drop_hidden(now) {
      events.push(Event { key, kind: :expired_hidden(ended), after: Stack.new(entry.stack.base) })
    }
  }

  events
}

// The rules for an expiry, as a change to one line of the file. It's apart from `Stack.due`, so
// that each checks the other.
spec fn change_to(setting: Setting, entries: Map<Key, Entry>, now: Moment) -> Splice? {
  entry = try entries.get(setting.key)
  overrides = entry.stack.overrides
  shown = try overrides.last()
  if entry.state is not :clear or setting.text.has('\n') or now < shown.until { return none }
  if overrides.find_last_where(each => now < each.until) is some(newest) {
    return Splice { span: setting.text_span, bytes: overrides[newest].text_over(entry.stack.base) }
  }

  match entry.stack.base {
    :line(permanent) => Splice { span: setting.text_span, bytes: permanent.text }
    :absent => Splice { span: setting.line_span, bytes: [] }
    :unknown => none
  }
}

spec fn changes_to(settings: [Setting], entries: Map<Key, Entry>, now: Moment) -> [Splice] {
  last = settings.last() else return []
  earlier = changes_to(settings[..settings.size - 1], entries, now)
  if change_to(last, entries, now) is some(change) { earlier + [change] } else { earlier }
}

// Returns what the file should hold now, if an expiry makes that differ from what it does hold.
pub fn Memory.unwound(self, now: Moment) -> List<u8>? {
  // Each line that's due gets its value, all at once, and no other byte changes.
  claim if @contents is some(contents) and lines.parse(contents) returns parsed {
    (result else contents)
      == lines.with_splices(contents, changes_to(parsed.settings, @entries, now))
  }

  // A file is never rewritten for nothing, or before one of its overrides has expired.
  claim if result is some(changed) { @contents is some(contents) and changed != contents }
  claim if result is not none {
    any _, entry in @entries {
      entry.state is :clear and entry.stack.overrides.last() is some(shown) and shown.until <= now
    }
  }

  if @entries.all(
    (_, entry) => entry.state is not :clear or entry.stack.due(now) is :nothing | :stuck
  ) {
    return none
  }

  contents = try @contents
  var splices = List<Splice>()
  settings = lines.parse(contents).settings
  for at, setting in settings {
    invariant splices == changes_to(settings[..at], @entries, now)

    entry = @entries.get(setting.key) else continue

    // Removing a booking's line may have joined the next one to this value.
    if entry.state is not :clear or setting.is_long() { continue }
    match entry.stack.due(now) {
      :write(text) => splices.push(Splice { span: setting.text_span, bytes: text })
      :remove => splices.push(Splice { span: setting.line_span, bytes: [] })
      :nothing | :stuck => {}
    }
  }

  changed = lines.apply(contents, splices)
  if changed == contents { none } else { changed }
}

// Returns what the file should hold now, if an expiry or a booking makes that differ from what it
// does hold.
pub fn Memory.rewritten(self, now: Moment) -> List<u8>? {
  // Until its START, a booking changes nothing.
  claim if @diary.bookings.all(booking => now < booking.start) { result == @unwound(now) }

  if not @diary.is_due(now) { return @unwound(now) }
  var settled = copy self
  _ = settled.settle_bookings(now)
  settled.unwound(now) else settled.contents
}

// Records that the watcher has replaced the file with `rewritten(now)`. This is the only way for a
// booking to start, since the lines can't show it: one that's gone may have been cancelled. It does
// nothing if that write has been recorded already.
pub fn Memory.see_write(
  edit self,
  expected: [u8],
  replacement: [u8],
  now: Moment,
  local: Zone,
) -> News {
  if not @holds(expected) or @rewritten(now) != replacement { return News {} }
  settled = @settle_bookings(now)
  news = @see(replacement, Times { saved: now, now, local })
  News { ..news, notices: settled + news.notices }
}

pub fn Memory.write_off_bookings(edit self, now: Moment) -> List<Notice> { @diary.write_off(now) }

spec fn Memory.accounts_for(self, key: Key, override: Override, now: Moment) -> Bool {
  overrides_in(@entries.get(key)).has(override) or any booking in @diary.bookings {
    booking.request.key == key
      and booking.override == override
      and booking.start <= now < override.until
      and booking.standing is :unedited | :edited(_)
  }
}

spec fn outlasts(stack: Stack, was: Stack) -> Bool {
  stack.base == was.base and every each in was.overrides {
    any kept in stack.overrides { kept.value == each.value and each.until <= kept.until }
  }
}

// Removes the lines of the bookings that are due, and puts each one that starts on its setting.
// What has expired is still there, so `contents` is only a step towards what's written.
fn Memory.settle_bookings(edit self, now: Moment) -> List<Notice> {
  // No setting gets an override but from a booking of its own whose time it is,
  claim every key, entry in @entries {
    every each in entry.stack.overrides { (old self).accounts_for(key, each, now) }
  }

  // and none loses its permanent value, or has an override end sooner.
  claim every key, was in old @entries {
    @entries.get(key) is some(entry) and outlasts(entry.stack, was.stack)
  }

  claim if lines.parse(old @contents else []) returns parsed
      and by_key(parsed.settings) returns save {
    every key, entry in @entries {
      (old @entries).has(key)
        or (save.get(key) is some(earlier) and follows(entry, none, earlier, none, now))
    }
  }

  // Each booking is either still remembered, or is reported.
  claim @diary.bookings == (old @diary).bookings.filter(booking => booking.fate(now) is none)
  claim result.size == (old @diary).bookings.count(booking => booking.fate(now) is not none)

  contents = @contents else panic("a file with bookings has been read")
  save = by_key(lines.parse(contents).settings)
  var notices = List<Notice>(), splices = List<Splice>(), started = Set<Key>()
  due = @diary.take_due(save, now).map(booking => {
    (booking, booking.count_later(@entries.get(booking.request.key)?.stack.overrides else []))
  })

  // The stack is built from the bottom, so that each one's later overrides are still the newest.
  for (booking, later) in due.sorted_by(((booking, later)) => (-later, booking.start)) {
    splices.push(Splice { span: booking.line_span, bytes: [] })
    key = booking.request.key
    kind: NoticeKind = match booking.fate(now) else panic("it's due") {
      :starts => {
        if not @entries.has(key) { @entries[key] = Entry { stack: @stack_of(key, save[key]) } }
        started.add(key)
        :started(@entries[key].stack.add_booked(booking.override, later, now))
      }
      :missed => :missed
      :ended => :ended
      :cleared => :cleared
    }

    notices.push(Notice { booking, kind })
  }

  for key in started {
    [setting] = save[key] else panic("a booking only starts on a single line")
    shown = @entries[key].stack.overrides.last() else panic("one has just been added")
    splices.push(Splice { span: setting.text_span, bytes: shown.text })
  }

  @contents = lines.apply(contents, splices.sorted_by(splice => splice.span.start))
  notices
}
