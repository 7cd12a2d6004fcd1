// Carries over what was remembered by a lapse that read values and headings differently.
import ./lines { Key, Setting }
import ./memory { Entry, Save }

// Before this edition of the lines, a value was one line. Any line that started with a bracket was
// a heading, and its name ended at the first comment mark.
const first_edition_with_long_values = 4

pub fn needs_carrying_over(edition: Int) -> Bool { edition < first_edition_with_long_values }

// Maps the key that each setting had to the one that it has now. If several shared a key, it goes
// to the one that shows its override.
pub fn new_keys(contents: [u8], settings: [Setting], entries: Map<Key, Entry>) -> Map<Key, Key> {
  var keys = Map<Key, Key>()
  for old_key, sharing in by_old_key(contents, settings) {
    shown = entries.get(old_key)?.stack.overrides.last()?.text
    heirs = sharing.filter(each => sharing.size == 1 or each.text == shown)
    if heirs is [only] {
      keys[old_key] = only.key
    } else if sharing.all(each => each.key == sharing[0].key) {
      keys[old_key] = sharing[0].key
    }
  }

  keys
}

fn by_old_key(contents: [u8], settings: [Setting]) -> Save {
  var groups = Map<Key, List<Setting>>(), section = contents[..0], done: Size = 0
  for setting in settings {
    for line in contents[done..setting.line_span.start].split('\n') {
      trimmed = (line.strip_prefix("\u{feff}") else line).trim()
      if trimmed.starts_with("[") { section = trimmed[..lines.find_comment(trimmed)].trim() }
    }

    done = setting.line_span.start
    groups.get_or_insert(Key { section: copy section, name: setting.key.name }, []).push(setting)
  }

  groups
}

// Returns the entries under their new keys. One that could be another line's is left out, so that
// the value underneath is unknown.
pub fn carry_over(entries: Map<Key, Entry>, keys: Map<Key, Key>) -> Map<Key, Entry> {
  var found = Map<Key, List<Entry>>()
  in_file = Set.of(keys.values())
  for old_key, entry in entries {
    if keys.get(old_key) is some(key) {
      found.get_or_insert(key, []).push(entry)
    } else if entry.state is :removed(_) and not in_file.has(old_key) {
      found[old_key] = [entry]
    }
  }

  found.retain((_, rivals) => rivals.size == 1)
  var kept = Map.of_pairs(found.map((key, rivals) => (key, rivals[0])))
  for _, edit entry in kept { entry.stack.forget_where(may_be_first_line) }
  kept
}

// `[#ff0000, #00ff00]` and `C:\logs\` only look as if they might go on.
fn may_be_first_line(text: [u8]) -> Bool {
  comment = lines.find_comment(text)
  is_paired = text.count(byte => byte == '[') == text.count(byte => byte == ']')
  is_closed_in_comment = text.starts_with("[") and is_paired and text[comment..].has(']')
  if lines.is_open(text) and not is_closed_in_comment { return true }

  stem = text[..comment].trim().strip_suffix("\\") else return false
  is_folder = text.starts_with("\\\\") or text[1..].starts_with(":\\")
  not is_folder or stem.last() is some(' ' | '\t' | ',' | ';')
}
