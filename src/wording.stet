// Puts what has happened into words for the shift log, and values into words for `status` too.
// The warnings are in attention.stet.
import zone { Zone }
import ./bookings { Booking, Notice }
import ./when
import ./memory { Event, News }
import ./stack { Base, Override, Stack }

// Returns the log's entries for what has happened in one file.
pub fn news_entries(path: Str, news: News, local: Zone) -> List<Text> {
  news.events.map(event => setting_entry(path, event, local))
    + news.notices.map(notice => booking_entry(path, notice, local))
}

pub fn came_from_entry(path: Str, origin: Str) -> Text {
  "{path}: came from {origin}, with its overrides"
}

pub fn replaced_entry(path: Str, successor: Str) -> Text {
  "{path}: replaced by {successor}, which ends the overrides that it had"
}

pub fn replaced_booking_entry(path: Str, successor: Str, lost: Booking, local: Zone) -> Text {
  cancelled = booking_entry(path, Notice { booking: lost, kind: :cancelled }, local)
  "{cancelled}; the file was replaced by {successor}"
}

pub fn missing_booking_entry(path: Str, notice: Notice, local: Zone) -> Text {
  "{booking_entry(path, notice, local)}; the file is missing"
}

pub fn booking_entry(path: Str, notice: Notice, local: Zone) -> Text {
  what = match notice.kind {
    :made => "booked"
    :changed => "booking changed"
    :cancelled => "booking cancelled"
    :started(:on_top) => "booking started"
    :started(:joined) => "booking started, and joined an override of the same value"
    :started(:under_later_edit) => "booking started, under a later override"
    :missed => "booking missed"
    :ended => "booking ended by a later permanent edit"
    :cleared => "removed the line of a booking that's already been dealt with"
  }

  "{path}: {notice.booking.request.key.label()}: {what}: {booking(notice.booking, local)}"
}

fn setting_entry(path: Str, event: Event, local: Zone) -> Text {
  shown = layer(event.after, event.after.overrides.size, local)
  what = match event.kind {
    :seen(:started) => started(event.after, local)
    :seen(:rescheduled(was)) => "rescheduled: {shown}, and no longer until {when.show(was, local)}"
    :seen(:expired(ended)) => "expired: {list(ended, local)}; back to {shown}"
    :seen(:made_permanent(ended)) => "set permanently to {shown}, which ends {list(ended, local)}"
    :seen(:unchanged) => panic("a line that's unchanged makes no event")
    :expired_hidden(ended) => "expired under a newer override: {override(ended, local)}"
    :permanent_changed(was) => "permanent value changed from {base(was)} to {shown}"
    :removed => "line removed, which ends {list(event.after.overrides, local)}"
    :returned => "line put back: {shown}"
    :renamed(from) => "renamed from {from.label()}: {shown}"
  }

  "{path}: {event.key.label()}: {what}"
}

// The comment is included, since it often says who and why.
fn started(after: Stack, local: Zone) -> Text {
  newest = after.overrides.last() else panic("an override has just started")
  comment = newest.text[newest.value.size..].trim().utf8_lossy()
  "overridden: {override(newest, local)}, over {layer(after, after.overrides.size - 1, local)}  {comment}"
}

pub fn booking(it: Booking, local: Zone) -> Text {
  (start, end) = (when.show(it.start, local), when.show(it.override.until, local))
  note = if it.request.note.is_empty() { "" } else { ", {it.request.note.utf8_lossy()}" }
  "{value(it.request.value)} from {start} until {end}{note}"
}

// Describes what the line would be with only the oldest `depth` overrides.
pub fn layer(of: Stack, depth: Size, local: Zone) -> Text {
  if depth == 0 { base(of.base) } else { override(of.overrides[depth - 1], local) }
}

fn list(overrides: [Override], local: Zone) -> Text {
  overrides.reversed().map(each => override(each, local)).join(" and ")
}

fn override(it: Override, local: Zone) -> Text {
  "{value(it.value)} until {when.show(it.until, local)}"
}

fn base(it: Base) -> Text {
  match it {
    :line(permanent) => value(permanent.value)
    :absent => "(no line)"
    :unknown => "(unknown)"
  }
}

fn value(bytes: [u8]) -> Text {
  if bytes.is_empty() { return "(empty)" }
  if not bytes.has('\n') { return bytes.utf8_lossy() }
  bytes.split('\n').map(line => line.trim().utf8_lossy()).join(" ")
}
