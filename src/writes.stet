// Works out what the watcher has to write in a file, and records that it has.
part of memory

// The rules for an expiry, as a change to one line of the file. It's apart from `Stack.due`, so
// that each checks the other.
spec fn change_to(setting: Setting, entries: Map<Key, Entry>, now: Moment) -> Splice? {
  entry = try entries.get(setting.key)
  overrides = entry.stack.overrides
  shown = try overrides.last()
  if entry.state is not :clear or setting.text.has('\n') or now < shown.until { return none }
  if overrides.find_last_where(each => now < each.until) is some(newest) {
    return Splice { span: setting.text_span, bytes: overrides[newest].text_over(entry.stack.base) }
  }

  match entry.stack.base {
    :line(permanent) => Splice { span: setting.text_span, bytes: permanent.text }
    :absent => Splice { span: setting.line_span, bytes: [] }
    :unknown => none
  }
}

spec fn changes_to(settings: [Setting], entries: Map<Key, Entry>, now: Moment) -> [Splice] {
  last = settings.last() else return []
  earlier = changes_to(settings[..settings.size - 1], entries, now)
  if change_to(last, entries, now) is some(change) { earlier + [change] } else { earlier }
}

// Returns what the file should hold now, if an expiry makes that differ from what it does hold.
pub fn Memory.unwound(self, now: Moment) -> List<u8>? {
  // Each line that's due gets its value, all at once, and no other byte changes.
  claim if @contents is some(contents) and lines.parse(contents) returns parsed {
    (result else contents)
      == splices.with_splices(contents, changes_to(parsed.settings, @entries, now))
  }

  // A file is never rewritten for nothing, or before one of its overrides has expired.
  claim if result is some(changed) { @contents is some(contents) and changed != contents }
  claim if result is not none {
    any _, entry in @entries {
      entry.state is :clear and entry.stack.overrides.last() is some(shown) and shown.until <= now
    }
  }

  if @entries.all(
    (_, entry) => entry.state is not :clear or entry.stack.due(now) is :nothing | :stuck
  ) {
    return none
  }

  contents = try @contents
  var changes = List<Splice>()
  settings = lines.parse(contents).settings
  for at, setting in settings {
    invariant changes == changes_to(settings[..at], @entries, now)

    entry = @entries.get(setting.key) else continue

    // Removing a booking's line may have joined the next one to this value.
    if entry.state is not :clear or setting.is_long() { continue }
    match entry.stack.due(now) {
      :write(text) => changes.push(Splice { span: setting.text_span, bytes: text })
      :remove => changes.push(Splice { span: setting.line_span, bytes: [] })
      :nothing | :stuck => {}
    }
  }

  changed = splices.apply(contents, changes)
  if changed == contents { none } else { changed }
}

// Returns what the file should hold now, if an expiry or a booking makes that differ from what it
// does hold.
pub fn Memory.rewritten(self, now: Moment) -> List<u8>? {
  // Until its START, a booking changes nothing.
  claim if @diary.bookings.all(booking => now < booking.start) { result == @unwound(now) }

  if not @diary.is_due(now) { return @unwound(now) }
  var settled = copy self
  _ = settled.settle_bookings(now)
  settled.unwound(now) else settled.contents
}

// Records that the watcher has replaced the file with `rewritten(now)`. This is the only way for a
// booking to start, since the lines can't show it: one that's gone may have been cancelled. It does
// nothing if that write has been recorded already.
pub fn Memory.see_write(
  edit self,
  expected: [u8],
  replacement: [u8],
  now: Moment,
  local: Zone,
) -> News {
  if not @holds(expected) or @rewritten(now) != replacement { return News {} }
  settled = @settle_bookings(now)
  news = @see(replacement, Times { saved: now, now, local })
  News { ..news, notices: settled + news.notices }
}
