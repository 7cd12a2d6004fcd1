// What's remembered of one file. Each save is compared with the one before, to tell what was meant.
import zone { Zone }
import ./expiry
import ./lines { Key, Setting, Splice }
import ./stack { Base, Outcome, Override, Permanent, Stack }

// A setting that's simply permanent has no entry, since `contents` has all that's known of it.
pub type Memory {
  pub readonly contents: List<u8>? = none,
  pub readonly entries: Map<Key, Entry> = Map(),
  pub readonly strays: List<Text> = [],
}

pub data Entry { stack: Stack, state: State = :clear }

// A line is only changed while it's clear what it means. Otherwise its stack is kept as it was.
pub type State = clear | repeated | bad_expiry(Text)

// When the file was saved and when it's being read, which differ after downtime.
pub data Times { saved: Moment, now: Moment, local: Zone }

// Something that happened to a setting. `after` is its stack as that left it.
pub data Event { key: Key, kind: EventKind, after: Stack }
pub type EventKind = seen(Outcome) | expired_hidden(Override)

pub fn Memory.new() -> Memory { Memory {} }

// Records the file's latest contents.
pub fn Memory.see(edit self, contents: [u8], times: Times) -> List<Event> {
  parsed = lines.parse(contents)
  before = lines.parse(@contents else []).settings.group_by(setting => setting.key)
  after = parsed.settings.group_by(setting => setting.key)

  var events = List<Event>(), entries = Map<Key, Entry>()
  for key, settings in after {
    var stack = @entries.get(key)?.stack else Stack.new(@base_of(before.get(key) else []))
    (state, outcome) = see_lines(edit stack, settings, times)
    if outcome is not :unchanged {
      events.push(Event { key, kind: :seen(outcome), after: stack })
    }

    if state is not :clear or not stack.overrides.is_empty() {
      entries[key] = Entry { stack, state }
    }
  }

  for key, entry in @entries {
    if not after.has(key) and entry.stack.due(times.now) is :remove {
      events.push(Event {
        key,
        kind: :seen(:expired(entry.stack.overrides)),
        after: Stack.new(:absent),
      })
    }
  }

  self = Memory { contents, entries, strays: parsed.strays }
  events
}

// Returns the permanent value of a setting that has no entry, given its lines in the last save.
fn Memory.base_of(self, settings: [Setting]) -> Base {
  match settings {
    [only] => :line(permanent_of(only))
    [] if @contents is not none => :absent
    else => :unknown
  }
}

fn permanent_of(setting: Setting) -> Permanent {
  Permanent { value: setting.value, text: setting.text }
}

// `settings` are all the lines that have one key.
fn see_lines(edit stack: Stack, settings: [Setting], times: Times) -> (State, Outcome) {
  if settings.size > 1 and settings.any(setting => setting.expiry is not none) {
    return (:repeated, :unchanged)
  }

  setting = settings[settings.size - 1]
  span = setting.expiry else return (:clear, stack.see_permanent(permanent_of(setting), times.now))
  written = setting.text[span.start..span.end]
  ends = expiry.parse(written.utf8_lossy(), times.saved, times.local)
    else return (:bad_expiry(written.utf8_lossy()), :unchanged)

  seen = Override {
    value: setting.value,
    text: setting.text,
    expiry: written,
    until: ends.until,
    dated_text: lines.apply(setting.text, [Splice { span, bytes: ends.dated.bytes }]),
  }

  (:clear, stack.see_override(seen, times.now))
}

// Forgets the overrides that have expired under newer ones, which leaves the file as it is.
pub fn Memory.drop_hidden(edit self, now: Moment) -> List<Event> {
  var events = List<Event>()
  for key, edit entry in @entries {
    for ended in entry.stack.drop_hidden(now) {
      events.push(Event { key, kind: :expired_hidden(ended), after: entry.stack })
    }
  }

  events
}

// Returns what the file should hold now, if an expiry makes that differ from what it does hold.
pub fn Memory.unwound(self, now: Moment) -> List<u8>? {
  if @entries.all((_, entry) => entry.stack.due(now) is :nothing | :stuck) { return none }
  contents = try @contents
  var splices = List<Splice>()
  for setting in lines.parse(contents).settings {
    entry = @entries.get(setting.key) else continue
    if entry.state is not :clear { continue }
    match entry.stack.due(now) {
      :write(text) => splices.push(Splice { span: setting.text_span, bytes: text })
      :remove => splices.push(Splice { span: setting.line_span, bytes: [] })
      :nothing | :stuck => {}
    }
  }

  changed = lines.apply(contents, splices)
  if changed == contents { none } else { changed }
}
