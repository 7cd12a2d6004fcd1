// The record for the next shift, which is a text file beside the settings.
//
// An entry is first saved in the ledger, along with the change that it describes, and is dropped
// from there once it's in the log. So a crash can't lose one.
import io
import printf
import zone { Zone }
import ./own_files

// Names and values come from the files, so they mustn't be able to start a line or move the cursor.
pub fn entry(message: Str, now: Moment, local: Zone) -> Text {
  "{local.format("%Y-%m-%d %H:%M:%S", now)}  {one_line(message)}"
}

pub fn one_line(text: Str) -> Text {
  printf.replace_control_chars(text.replace("\t", " ").replace("\n", " "))
}

// Room for what torn writes, or people's own notes, may have added since an earlier attempt.
const slack_bytes = 65_536

// With `is_retry`, entries that an earlier attempt got into the log don't end up there twice.
pub fn append(root: io.Folder, entries: [Text], is_retry: Bool) {
  var log = root.open_appender(own_files.shift_log, wait: 1s, mode: 0o640)
  tail_size =
    min(log.size, if is_retry { entries.sum(each => each.size + 1) + slack_bytes } else { 1 })
  tail_start = log.size - tail_size
  var tail = log.file.read_exact(tail_start, tail_size) else fail log.file.error(:changed)

  // After a failed sync, entries can be read back and yet never reach the disk, unless they're cut
  // off and added again.
  if is_retry {
    tail.truncate(size_without_last_entries(tail, entries))
    log.cut_to(tail_start + tail.size)
  }

  present = Set.of(tail.utf8_lossy().lines().map(line => copy line))

  var text = if tail.is_empty() or tail.ends_with("\n") { "" } else { "\n" }
  for each in entries {
    if not present.has(each) { text.add("{each}\n") }
  }

  log.add(text)
  log.sync()
}

// Returns the size that `tail` has without the whole lines at its end that are among `entries`.
fn size_without_last_entries(tail: [u8], entries: [Text]) -> Size {
  own = Set.of(entries)
  var size = tail.size
  while tail[..size].strip_suffix("\n") is some(lines) {
    line = lines.cut_last('\n').1 else lines
    if not own.has(line.utf8_lossy()) { break }
    size = lines.size - line.size
  }

  size
}
