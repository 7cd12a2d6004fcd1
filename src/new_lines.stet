// Works out where a line has come from, when its setting wasn't in the save before. The whole rule
// is in `Comparison.source_of`.
import ./lines { Key, Parsed, Setting }
import ./memory { Entry, Memory, Save, Times }

// A line that's gone for less than this is taken to have been cut and pasted, or caught in the
// middle of a save. After that, its removal is a permanent edit.
const removal_grace = 1m

pub type Source =
  | continued(Key)  // It's that absent setting, which has been put back, moved or renamed.
  | added           // Nothing is under it, so it's removed when its override ends.
  | unknown         // Something may be under it, so it's left alone and reported.

// How a save differs from the one before, which `known` remembers.
pub type Comparison {
  known: read Memory,
  saved: Moment,
  pub readonly absent: Absentees,
  is_line_lost: Bool,
  displaced_texts: Set<List<u8>>,
  freed_names: Set<List<u8>>,
}

// `before` has the settings of `previous` by their keys, and `after` has those of `parsed`.
pub fn Comparison.new(
  known: Memory,
  previous: Parsed,
  before: Save,
  parsed: Parsed,
  after: Save,
  times: Times,
) -> Comparison {
  absent = absent_entries(known, before, after, previous.lookalikes, times.saved)
  Comparison {
    known,
    saved: times.saved,
    absent: Absentees.new(absent, times.saved),
    is_line_lost: not Set.of(parsed.others).has_all(Set.of(previous.others))
      or loses_setting(known, before, after, times.now),
    displaced_texts: displaced_overrides(known, before, after),
    freed_names: names_of(previous.lookalikes).difference(names_of(parsed.lookalikes)),
  }
}

// An expiry deletes a line that was added, so a line only counts as that if nothing casts doubt on
// it.
pub fn Comparison.source_of(self, line: Setting) -> Source {
  if @absent.origin_of(line, @saved) is some(origin) { return :continued(origin) }

  // Nothing is known of a file before its first save.
  last_save = @known.contents else return :unknown

  // If the line went as the file was emptied, that may have been a failed save and not a removal.
  if last_save.is_empty() and @known.entries.has(line.key) { return :unknown }

  // A line that comes as another goes, even a mistyped one, may be that one under a new name.
  if @is_line_lost { return :unknown }

  // It may be an old override that has moved, if another line has taken that one's name.
  if @displaced_texts.has(line.text) { return :unknown }

  // Nor is a line new if it has come out of another's value.
  if @freed_names.has(line.key.name) { return :unknown }
  :added
}

// Whether this save drops a setting. One that was due to go doesn't count, since nothing was under
// it.
fn loses_setting(known: Memory, before: Save, after: Save, now: Moment) -> Bool {
  before.any((key, earlier) => {
    not after.has(key) and known.stack_of(key, earlier).due(now) is not :remove
  })
}

// Returns the texts of the overrides whose names this save gives to other lines, as it does if the
// sections are renumbered.
fn displaced_overrides(known: Memory, before: Save, after: Save) -> Set<List<u8>> {
  var texts = Set<List<u8>>()
  for key, entry in known.entries {
    if entry.stack.base is :absent { continue }
    later = after.get(key) else continue
    for line in (before.get(key) else continue) {
      if not line.is_permanent() and later.all(each => each.text != line.text) {
        texts.add(line.text)
      }
    }
  }

  texts
}

fn names_of(settings: [Setting]) -> Set<List<u8>> { Set.of(settings.map(each => each.key.name)) }

// Returns the settings that this save removes, and those removed earlier that could still return.
// That includes an override that's inside another's value, among the last save's `lookalikes`.
fn absent_entries(
  known: Memory,
  before: Save,
  after: Save,
  lookalikes: [Setting],
  saved: Moment,
) -> Map<Key, Entry> {
  claim every key, entry in result {
    entry.state is :removed(_)
      and if before.get(key) is some(earlier) {
        every now: Moment {
          memory.follows(entry, known.entries.get(key), earlier, none, now)
        }
      } else {
        known.entries.get(key) == entry
      }
  }

  var absent = Map<Key, Entry>()
  taken_in = Set.of(lookalikes.map(each => (each.key.name, each.text)))
  for key, entry in known.entries {
    if entry.state is not :removed(_) { continue }
    is_taken_in =
      entry.stack.overrides.last() is some(shown) and taken_in.has((key.name, shown.text))
    if is_just_removed(entry, saved) or entry.is_overridden(saved) or is_taken_in {
      absent[key] = entry
    }
  }

  for key, earlier in before {
    if not after.has(key) {
      absent[key] = Entry { stack: known.stack_of(key, earlier), state: :removed(saved) }
    }
  }

  absent
}

fn is_just_removed(entry: Entry, saved: Moment) -> Bool {
  entry.state is :removed(at) and saved - at < removal_grace
}

// The absent settings by the text of their override, with their name or with their section. A
// rename changes one of the two.
pub data Absentees {
  entries: Map<Key, Entry>,
  by_name: Map<(List<u8>, List<u8>), List<Key>> = Map(),
  by_section: Map<(List<u8>, List<u8>), List<Key>> = Map(),
}

fn Absentees.new(take entries: Map<Key, Entry>, saved: Moment) -> Absentees {
  claim identical(result.entries, entries)

  var absent = Absentees { entries: Map() }
  for key, entry in entries {
    shown = entry.stack.overrides.last() else continue
    absent.by_name.get_or_insert((shown.text, key.name), []).push(key)

    // Many settings have the same override, so a later line with another name is another setting.
    if is_just_removed(entry, saved) {
      absent.by_section.get_or_insert((shown.text, key.section), []).push(key)
    }
  }

  absent.entries = entries
  absent
}

// Finds the absent setting that a new line continues. That's one that was only just removed, or
// else the only one with the very same override, whose name or section may have been changed.
fn Absentees.origin_of(self, setting: Setting, saved: Moment) -> Key? {
  key = setting.key
  if @entries.get(key) is some(entry)
      and (is_just_removed(entry, saved) or entry.stack.overrides.last()?.text == setting.text) {
    return key
  }

  if @by_name.get((setting.text, key.name)) is some([only]) { return only }
  if @by_section.get((setting.text, key.section)) is some([only]) { return only }
  none
}
