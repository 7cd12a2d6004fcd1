// How events and problems are put into words for the next shift.
import zone { Zone }
import ./bookings { Booking, Diary, Notice }
import ./when
import ./memory { Entry, Event, News }
import ./stack { Base, Override, Stack }

pub fn tell(path: Str, news: News, local: Zone) -> List<Text> {
  news.events.map(event => "{path}: {describe(event, local)}")
    + news.notices.map(notice => "{path}: {announce(notice, local)}")
}

pub fn announce(notice: Notice, local: Zone) -> Text {
  what = match notice.kind {
    :made => "booked"
    :changed => "booking changed"
    :cancelled => "booking cancelled"
    :started(:on_top) => "booking started"
    :started(:joined) => "booking started, and joined an override of the same value"
    :started(:under_later_edit) => "booking started, under a later override"
    :missed => "booking missed"
    :ended => "booking ended by a later permanent edit"
    :cleared => "removed the line of a booking that's already been dealt with"
  }

  "{notice.booking.request.key.label()}: {what}: {booking(notice.booking, local)}"
}

pub fn booking(it: Booking, local: Zone) -> Text {
  (start, end) = (when.show(it.start, local), when.show(it.override.until, local))
  note = if it.request.note.is_empty() { "" } else { ", {it.request.note.utf8_lossy()}" }
  "{value(it.request.value)} from {start} until {end}{note}"
}

pub fn booking_problems(diary: Diary) -> List<Text> {
  var found = diary.unreadable.map(line => {
    "this booking can't be read. Write book START to END: name = value, with no expiry word, outside any value: {line}"
  })

  for each in diary.bookings {
    why = match each.obstacle {
      _ if each.standing is :over => "does nothing, since it is already over"
      _ if not each.is_valid() => "does nothing, since its END isn't after its START"
      some(:no_line) => "has to wait, since that name isn't in its section"
      some(:repeated) => "has to wait, since that name is on more than one line"
      some(:line_reported) => "has to wait, since that line needs attention"
      some(:long_value) => "has to wait, since that value is on several lines"
      none => continue
    }

    request = each.request
    found.push("{request.key.label()}: the booking for {request.start} to {request.end} {why}")
  }

  found
}

pub fn describe(event: Event, local: Zone) -> Text {
  shown = layer(event.after, event.after.overrides.size, local)
  what = match event.kind {
    :seen(:started) => started(event.after, local)
    :seen(:rescheduled(was)) => "rescheduled: {shown}, and no longer until {when.show(was, local)}"
    :seen(:expired(ended)) => "expired: {list(ended, local)}; back to {shown}"
    :seen(:made_permanent(ended)) => "set permanently to {shown}, which ends {list(ended, local)}"
    :seen(:unchanged) => panic("a line that's unchanged makes no event")
    :expired_hidden(ended) => "expired under a newer override: {override(ended, local)}"
    :permanent_changed(was) => "permanent value changed from {base(was)} to {shown}"
    :removed => "line removed, which ends {list(event.after.overrides, local)}"
    :returned => "line put back: {shown}"
    :renamed(from) => "renamed from {from.label()}: {shown}"
  }

  "{event.key.label()}: {what}"
}

// Says why a person has to look at a setting, if one does.
pub fn problem(entry: Entry, now: Moment) -> Text? {
  match entry.state {
    :removed(_) => none
    :repeated => "is on more than one line, so it won't be unwound until only one is left"
    :bad_expiry(written) => "the expiry \"{written}\" can't be read, so it won't be unwound. Write 22:00, 2027-01-08 22:00 or in 2h, or never if it's permanent"
    :unmarked_expiry => "the expiry isn't in a comment, so it won't be unwound. Put # or ; before it, or add # no expiry if it's permanent"
    :expiry_in_long_value =>
      "the value is on several lines, so it won't be unwound. Put it and its expiry on one line"
    :expiry_above => "the expiry is on the line above, so it won't be unwound. Move it onto this line, or delete it if the value is permanent"
    :clear if entry.stack.due(now) is :stuck =>
      "has expired, but the value underneath was never seen. Set it by hand"
    :clear if entry.stack.base is :unknown =>
      "the value underneath was never seen. Save the permanent value, and then the override again"
    :clear => none
  }
}

// The comment is included, since it often says who and why.
fn started(after: Stack, local: Zone) -> Text {
  newest = after.overrides.last() else panic("an override has just started")
  comment = newest.text[newest.value.size..].trim().utf8_lossy()
  "overridden: {override(newest, local)}, over {layer(after, after.overrides.size - 1, local)}  {comment}"
}

// Describes what the line would be with only the oldest `depth` overrides.
pub fn layer(of: Stack, depth: Size, local: Zone) -> Text {
  if depth == 0 { base(of.base) } else { override(of.overrides[depth - 1], local) }
}

fn list(overrides: [Override], local: Zone) -> Text {
  overrides.reversed().map(each => override(each, local)).join(" and ")
}

fn override(it: Override, local: Zone) -> Text {
  "{value(it.value)} until {when.show(it.until, local)}"
}

fn base(it: Base) -> Text {
  match it {
    :line(permanent) => value(permanent.value)
    :absent => "(no line)"
    :unknown => "(unknown)"
  }
}

fn value(bytes: [u8]) -> Text {
  if bytes.is_empty() { return "(empty)" }
  if not bytes.has('\n') { return bytes.utf8_lossy() }
  bytes.split('\n').map(line => line.trim().utf8_lossy()).join(" ")
}
