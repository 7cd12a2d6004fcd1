// The words of every warning, which the shift log and `status` show after ATTENTION.
must only panic explicitly

import io
import zone { Zone }
import ./bookings { Booking, Diary }
import ./lines { Key }
import ./memory { Entry, Memory }
import ./tracked { Tracked }
import ./wording

// Returns what a person has to look at in a file, as it was last seen.
pub fn in_file(path: Str, file: Tracked, now: Moment) -> List<Text> {
  problems = match file.presence {
    :here if file.encoding is :other => in_lines(file.memory, now)
    :here => while_utf16(file)
    :missing(_) => while_missing(file.memory, now)
    :replaced => []
  }

  problems.map(problem => "{path}: {problem}")
}

fn while_missing(known: Memory, now: Moment) -> List<Text> {
  var found = List<Text>()
  if known.entries.any((_, entry) => entry.state is not :removed(_) and entry.is_overridden(now)) {
    found.push("is missing, so its overrides won't be unwound unless it comes back")
  }

  if not known.diary.waiting().is_empty() {
    found.push("is missing, so its bookings won't start unless it comes back")
  }

  found
}

fn while_utf16(file: Tracked) -> List<Text> {
  has_bookings = file.encoding is :utf16_with_booking or not file.memory.diary.waiting().is_empty()
  has_expiries = file.encoding is :utf16(true) or file.memory.has_overrides()
  if not has_bookings and not has_expiries { return [] }
  done = if has_bookings { "started or unwound" } else { "unwound" }
  ["is UTF-16, so nothing in it will be {done}. Save it as UTF-8"]
}

pub fn in_lines(known: Memory, now: Moment) -> List<Text> {
  var found = known.strays.map(line => {
    "this expiry does nothing, since it isn't on a name = value line: {line}"
  })

  for key, entry in known.entries {
    if in_setting(entry, now) is some(why) { found.push("{key.label()}: {why}") }
  }

  found.append(in_bookings(known.diary))
  found
}

// Says why a person has to look at a setting, if one does.
pub fn in_setting(entry: Entry, now: Moment) -> Text? {
  match entry.state {
    :removed(_) => none
    :repeated => "is on more than one line, so it won't be unwound until only one is left"
    :bad_expiry(written) => "the expiry \"{written}\" can't be read, so it won't be unwound. Write 22:00, 2027-01-08 22:00 or in 2h, or never if it's permanent"
    :unmarked_expiry => "the expiry isn't in a comment, so it won't be unwound. Put # or ; before it, or add # no expiry if it's permanent"
    :expiry_in_long_value =>
      "the value is on several lines, so it won't be unwound. Put it and its expiry on one line"
    :expiry_above => "the expiry is on the line above, so it won't be unwound. Move it onto this line, or delete it if the value is permanent"
    :clear if entry.stack.due(now) is :stuck =>
      "has expired, but the value underneath was never seen. Set it by hand"
    :clear if entry.stack.base is :unknown =>
      "the value underneath was never seen. Save the permanent value, and then the override again"
    :clear => none
  }
}

fn in_bookings(diary: Diary) -> List<Text> {
  var found = diary.unreadable.map(line => {
    "this booking can't be read. Write book START to END: name = value, with no expiry word, outside any value: {line}"
  })

  for each in diary.bookings {
    why = match each.obstacle {
      _ if each.standing is :over => "does nothing, since it is already over"
      _ if not each.is_valid() => "does nothing, since its END isn't after its START"
      some(:no_line) => "has to wait, since that name isn't in its section"
      some(:repeated) => "has to wait, since that name is on more than one line"
      some(:line_reported) => "has to wait, since that line needs attention"
      some(:long_value) => "has to wait, since that value is on several lines"
      none => continue
    }

    request = each.request
    found.push("{request.key.label()}: the booking for {request.start} to {request.end} {why}")
  }

  found
}

// For a file or a folder that a scan couldn't read.
pub fn unread(path: Str, error: io.Error) -> Text {
  match error.reason {
    :changed => "{path}: is still being written"
    :not_file => "{path}: is a link or a special file, so it isn't watched"
    else => "{path}: can't be read: {error.reason}"
  }
}

// For a file in which something is still due after a round. `failure` is why its write failed.
pub fn unchanged(path: Str, is_expiry: Bool, failure: Text?) -> Text {
  what = if is_expiry { "an override has expired" } else { "a booking is due" }
  "{path}: {what}, but the file can't be changed: {failure else "it's in use"}"
}

pub fn conflict(path: Str) -> Text {
  "{path}: is a save that collided with an expiry. Merge it by hand, and remove it"
}

pub fn overdue_override(path: Str, key: Key) -> Text { "{path}: {key.label()}: is overdue" }

pub fn overdue_booking(path: Str, booking: Booking, local: Zone) -> Text {
  "{path}: {booking.request.key.label()}: a booking is overdue: {wording.booking(booking, local)}"
}
