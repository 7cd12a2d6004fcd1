// Compares each save of a file with the one before, to tell what was meant.
part of memory

// Records the file's latest contents.
pub fn Memory.see(edit self, contents: [u8], times: Times) -> News {
  claim @contents == contents

  // What's remembered of each setting in the file agrees with its lines.
  claim if lines.parse(contents) returns parsed and by_key(parsed.settings) returns save {
    every key, settings in save { fits(@entries.get(key), settings) }
  }

  // What was under a line is still there, unless a permanent edit has taken its place.
  claim if lines.parse(old @contents else []) returns was
      and by_key(was.settings) returns before
      and lines.parse(contents) returns parsed
      and by_key(parsed.settings) returns save {
    every key, entry in @entries {
      if before.get(key) is some(earlier) {
        follows(entry, (old @entries).get(key), earlier, then_for(key, save, times), times.now)
      }
    }
  }

  // A `then` that can be read gives the permanent value, on a new line too.
  claim if lines.parse(contents) returns parsed and by_key(parsed.settings) returns save {
    every key, settings in save {
      if then_in(settings, times) is some(value) {
        @entries.get(key)?.stack.base is some(:line(permanent)) and permanent.value == value
      }
    }
  }

  // An override on a line that was already there ends when its comment says.
  claim if lines.parse(old @contents else []) returns was
      and by_key(was.settings) returns earlier
      and lines.parse(contents) returns parsed
      and by_key(parsed.settings) returns save {
    every key, settings in save {
      if earlier.has(key) {
        is_timed(@entries.get(key), overrides_in((old @entries).get(key)), settings, times)
      }
    }
  }

  // Nothing is guessed about a file that's seen for the first time.
  claim if old @contents is none
      and (old @entries).is_empty()
      and lines.parse(contents) returns parsed
      and by_key(parsed.settings) returns save {
    every key, entry in @entries {
      is_based(entry.stack.base, :unknown, then_for(key, save, times))
    }
  }

  previous = lines.parse(@contents else [])
  parsed = lines.parse(contents)
  before = by_key(previous.settings)
  after = by_key(parsed.settings)
  comparison = Comparison.new(self, previous, before, parsed, after, times)

  prove if @contents is none { before.is_empty() }
  prove if @contents is none and @entries.is_empty() { comparison.absent.entries.is_empty() }

  var events = List<Event>(), entries = Map<Key, Entry>(), continued = Set<Key>()
  for key, settings in after {
    invariant every done, _ in entries { after.has(done) and not _rest.has(done) }
    invariant every done: Key {
      _rest.has(done) or @leads_to(done, entries.get(done), before, after, times)
    }

    var stack = if before.get(key) is some(earlier) {
      @stack_of(key, earlier)
    } else {
      match comparison.source_of(settings[0]) {
        :added => Stack.new(:absent)
        :unknown => Stack.new(:unknown)
        :continued(origin) => {
          kept = comparison.absent.entries[origin].stack
          continued.add(origin)
          kind: EventKind = if origin == key { :returned } else { :renamed(origin) }
          if not kept.overrides.is_empty() { events.push(Event { key, kind, after: kept }) }
          kept
        }
      }
    }

    (state, outcome) = see_lines(edit stack, settings, times)
    if state is :clear
        and settings[0].then_value() is some(value)
        and stack.see_then(value) is some(was) {
      events.push(Event { key, kind: :permanent_changed(was), after: Stack.new(stack.base) })
    }

    if outcome is not :unchanged {
      events.push(Event { key, kind: :seen(outcome), after: stack })
    }

    if state is not :clear or not stack.overrides.is_empty() {
      entries[key] = Entry { stack, state }
    }
  }

  for key, entry in comparison.absent.entries {
    invariant every done: Key { @leads_to(done, entries.get(done), before, after, times) }

    if after.has(key) or continued.has(key) { continue }
    stack = entry.stack
    if before.has(key) and stack.due(times.now) is :remove {
      events.push(Event { key, kind: :seen(:expired(stack.overrides)), after: Stack.new(:absent) })
      continue
    }

    if before.has(key) and not stack.overrides.is_empty() {
      events.push(Event { key, kind: :removed, after: stack })
    }

    entries[key] = entry
  }

  var diary = @diary
  notices = diary.see(
    Version { parsed: previous, settings: before, entries: @entries },
    Version { parsed, settings: after, entries },
    times,
  )
  self = Memory { contents, entries, strays: parsed.strays, edition: lines.edition, diary }
  News { events, notices }
}

table state_for(place: Misplaced) -> State {
  :unmarked      => :unmarked_expiry
  :in_long_value => :expiry_in_long_value
  :above         => :expiry_above
}

// Returns none if the line has no expiry, or one that can't be read.
fn expiry_of(setting: Setting, times: Times) -> When? {
  span = try setting.expiry
  when.parse(setting.text[span.start..span.end].utf8_lossy(), times.saved, times.local)
}

fn with_date(setting: Setting, span: Span, ends: When) -> List<u8> {
  splices.apply(setting.text, [Splice { span, bytes: ends.dated.bytes }])
}

// `settings` are all the lines that have one key.
fn see_lines(edit stack: Stack, settings: [Setting], times: Times) -> (State, Outcome) {
  claim if settings.all(setting => setting.is_permanent()) {
    result.0 is :clear and stack.overrides.is_empty()
  } else {
    fits(Entry { stack, state: result.0 }, settings)
      and stack.base == (old stack).base
      and keeps(old stack, stack, times.now)
  }

  claim is_timed(Entry { stack, state: result.0 }, (old stack).overrides, settings, times)

  if settings.size > 1 and settings.any(setting => not setting.is_permanent()) {
    return (:repeated, :unchanged)
  }

  setting = settings[settings.size - 1]
  if setting.misplaced is some(place) {
    // The watcher's own expiry leaves a line like this, if there's a comment above it.
    if not stack.has_expired_to(permanent_of(setting), times.now) {
      return (state_for(place), :unchanged)
    }

    return (state_for(place), stack.see_permanent(permanent_of(setting), times.now))
  }

  span = setting.expiry else return (:clear, stack.see_permanent(permanent_of(setting), times.now))
  written = setting.text[span.start..span.end]
  var ends = expiry_of(setting, times) else return (:bad_expiry(written.utf8_lossy()), :unchanged)

  // An expiry that's saved again keeps its time, so that's the date that it has to come back with.
  if stack.end_if_shown(setting.value, written) is some(until) and until != ends.moment {
    ends = when.dated(until, times.local)
  }

  seen = Override {
    value: setting.value,
    text: setting.text,
    expiry: written,
    until: ends.moment,
    dated_text: with_date(setting, span, ends),
    then: setting.then.map(value => Then {
      value: setting.text[value.start..value.end],
      bare_text: with_date(setting, Span { start: span.start, end: value.end }, ends),
    }),
  }

  (:clear, stack.see_override(seen, times.now))
}

// Whether the entry, or the lack of one, is right for the lines that have its key.
spec fn fits(entry: Entry?, settings: [Setting]) -> Bool {
  // A permanent edit leaves nothing that an expiry could act on.
  if settings.all(setting => setting.is_permanent()) { return entry is none }
  some(Entry { stack, state }) = entry else return false
  [only] = settings else return state is :repeated
  if only.misplaced is some(place) { return state == state_for(place) }
  state is :bad_expiry(_)
    or (state is :clear
      and stack.overrides.last() is some(top)
      and top.value == only.value
      and top.text == only.text)
}

// The VALUE of a setting's `then`, if it's on one line and that can be read.
spec fn then_in(settings: [Setting], times: Times) -> [u8]? {
  [only] = settings else return none
  if only.misplaced is not none or expiry_of(only, times) is none { return none }
  span = try only.then
  only.text.slice(span.start, span.end)
}

spec fn then_for(key: Key, save: Save, times: Times) -> [u8]? { then_in(try save.get(key), times) }

// Whether the permanent value is the one that a `then` gives, or with no `then`, is as it was.
spec fn is_based(base: Base, was: Base, then: [u8]?) -> Bool {
  value = then else return base == was
  base is :line(permanent) and permanent.value == value
}

// Whether a stack still has each override that's in force. Only the top one's end may move, and
// only if the line has the same value.
spec fn keeps(was: Stack, stack: Stack, now: Moment) -> Bool {
  if was.overrides.last() is some(shown) and now < shown.until {
    top = stack.overrides.last() else return false
    if top.value != shown.value and stack.overrides != was.overrides + [top] { return false }
  }

  every index in 0..was.overrides.size - 1 {
    if now < was.overrides[index].until {
      index < stack.overrides.size
        and stack.overrides[index].until == was.overrides[index].until
        and (index == stack.overrides.size - 1 or stack.overrides[index] == was.overrides[index])
    }
  }
}

// Whether the entry has what was known of its setting, from an entry or else from its lines.
pub spec fn follows(
  entry: Entry,
  was: Entry?,
  earlier: [Setting],
  then: [u8]?,
  now: Moment,
) -> Bool {
  if was is some(known) {
    return is_based(entry.stack.base, known.stack.base, then)
      and keeps(known.stack, entry.stack, now)
  }

  if then is not none { return is_based(entry.stack.base, :unknown, then) }
  [only] = earlier else return entry.stack.base is :unknown
  if not only.is_permanent() { return entry.stack.base is :unknown }
  entry.stack.base is :line(under) and under.value == only.value and under.text == only.text
}

// Whether a line with an expiry that can be read will be unwound, and at that time. It only has
// another if it's one of `earlier`, saved again or restored.
spec fn is_timed(entry: Entry?, earlier: [Override], settings: [Setting], times: Times) -> Bool {
  [only] = settings else return true
  if only.is_permanent() { return true }
  some(Entry { stack, state }) = entry else return false
  if only.misplaced is some(place) { return state == state_for(place) }
  span = only.expiry else return false
  ends = expiry_of(only, times) else return state is :bad_expiry(_)
  top = stack.overrides.last() else return false
  state is :clear
    and (top.until == ends.moment or any each in earlier {
      each.until == top.until
        and (only.text.slice(span.start, span.end) == each.expiry
          or each.dated_text == only.text
          or each.then?.bare_text == only.text)
    })
}

spec fn overrides_in(entry: Entry?) -> [Override] {
  if entry is some(known) { known.stack.overrides } else { [] }
}

// All that `see` claims of one setting, for its loops.
spec fn Memory.leads_to(
  self,
  key: Key,
  entry: Entry?,
  before: Save,
  after: Save,
  times: Times,
) -> Bool {
  was = @entries.get(key)
  if after.get(key) is some(settings) {
    if not fits(entry, settings) { return false }
    if before.has(key) and not is_timed(entry, overrides_in(was), settings, times) { return false }
  }

  kept = entry else return true
  then = then_for(key, after, times)
  is_new = @contents is none and @entries.is_empty()
  if (is_new or then is not none) and not is_based(kept.stack.base, :unknown, then) { return false }
  earlier = before.get(key) else return true
  follows(kept, was, earlier, then, times.now)
}
