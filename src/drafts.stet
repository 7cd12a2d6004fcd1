// Tells a draft from a settings file in its own right.
//
// Some people save a file by writing a draft with a watched name, and renaming it into place. The
// draft's overrides then belong on the values of the file that it replaces. Any other file that's
// renamed over one keeps its own values.
import ./lines
import ./memory { Memory }
import ./stack { Stack }

// Whether a file that has been given the name of `replaced` is a save of that one. `brought` is
// what was remembered of it before, and `contents` is what it holds now, if that could be read.
pub fn is_save_of(replaced: Memory, brought: Memory, contents: List<u8>?) -> Bool {
  is_unchanged = contents is some(bytes) and brought.holds(bytes)
  (is_blank(brought) and not is_unchanged) or knows_less(brought, replaced)
}

// Whether nothing has been learned of the file, since it has been empty or hasn't been read.
fn is_blank(file: Memory) -> Bool {
  (file.contents else []).is_empty() and file.entries.is_empty()
}

// Whether a file came with an override already in it, and knows nothing that `replaced` doesn't.
fn knows_less(file: Memory, replaced: Memory) -> Bool {
  earlier = memory.by_key(lines.parse(replaced.contents else []).settings)
  var came_overridden = false
  for key, entry in file.entries {
    if entry.state is :removed(_) { continue }
    own = entry.stack
    other = if earlier.get(key) is some(settings) {
      replaced.stack_of(key, settings)
    } else {
      Stack.new(:absent)
    }

    // A `then` that's still on its line is no reason to say no, since the save would repeat it.
    if own.has_own_then(other) { return false }

    // Every line looks added in a draft that was first seen empty.
    if own.first_base() is :unknown or (own.first_base() is :absent and earlier.has(key)) {
      came_overridden = true
    } else if not other.has_all_under(own) {
      return false
    }
  }

  came_overridden
}

// Whether a save has an override that's more than the one on top in `earlier`, with another end or
// comment.
pub fn has_new_override(contents: [u8], earlier: Memory) -> Bool {
  lines.parse(contents).settings.any(setting => {
    not setting.is_permanent()
      and earlier.entries.get(setting.key)?.stack.overrides.last()?.value != setting.value
  })
}
