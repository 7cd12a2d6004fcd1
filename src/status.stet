// What `lapse status` prints: each override, what's under it, each booking, and what needs a
// person.
import zone { Zone }
import ./attention
import ./ledger { Ledger }
import ./shift_log
import ./wording

pub data Report { text: Text, needs_attention: Bool }

// A running watcher has this long to unwind an override or start a booking before it's called
// overdue.
const leeway = 5s

pub fn report(book: Ledger, is_watched: Bool, now: Moment, local: Zone) -> Report {
  var lines = List<Text>(), warnings = copy book.warnings
  for path in book.files.keys().sorted() {
    if book.files[path].presence is not :here { continue }
    for key, entry in book.files[path].memory.entries {
      depth = entry.stack.overrides.size
      if depth == 0 or entry.state is :removed(_) { continue }
      lines.push("{path}: {key.label()} = {wording.layer(entry.stack, depth, local)}")
      for below in reverse 0..depth {
        lines.push("  over {wording.layer(entry.stack, below, local)}")
      }

      if not entry.is_overridden(now - leeway) {
        warnings.push(attention.overdue_override(path, key))
      }
    }
  }

  if lines.is_empty() { lines.push("No overrides.") }
  for path in book.files.keys().sorted() {
    if book.files[path].presence is not :here { continue }
    for booking in book.files[path].memory.diary.waiting().sorted_by(each => each.start) {
      lines.push("{path}: {booking.request.key.label()}: booked: {wording.booking(booking, local)}")
      if booking.fate(now - leeway) is not none {
        warnings.push(attention.overdue_booking(path, booking, local))
      }
    }
  }

  if not book.unlogged.is_empty() { lines.push("Not in the shift log yet:") }
  for entry in book.unlogged { lines.push("  {entry}") }
  for warning in warnings { lines.push("ATTENTION {warning}") }
  if not is_watched {
    lines.push("No watcher is running, so this is as of the last run.")
  }

  Report {
    text: lines.map(line => "{shift_log.one_line(line)}\n").join(""),
    needs_attention: not warnings.is_empty(),
  }
}
