// Replaces a settings file without losing a save that someone makes at the same moment.
//
// Editors take no locks, so a check followed by a rename would leave a gap. Instead the file is
// exchanged with a draft in one step, and what came out is examined. If that's not what was
// expected, it's put back. A note on the disk lets the next run do the same after a crash.
import bytes { Bytes }
import io
import ./own_files { Damaged, draft, swap_note }

data Note { path: Text, expected: List<u8>, replacement: List<u8> }
Note is Bytes { is_saved = true }

// Changes the file if it holds `expected` and nobody is writing to it. Read it again to learn
// whether it did.
pub fn replace_if_unchanged(root: io.Folder, path: Str, expected: [u8], replacement: [u8]) {
  // A file isn't touched until a note is on the disk, from this call or an unfinished one.
  claim before exchange(_, _) { io.Folder.save returned _ or own_files.read returned some(_) }

  // Nor unless its contents have been checked, and were found as they should be.
  claim before exchange(_, target) { last holds(_, target, _) returned true }

  own_files.prepare(root)
  recover(root)
  root.stage(path, replacement, at: draft)
  root.save(swap_note, bytes.encode(Note { path, expected, replacement }))
  if holds(root, path, expected) { exchange(root, path) }
  recover(root)
}

fn exchange(root: io.Folder, path: Str) {
  // Some disks, such as NFS, can't swap. There the check just before has to do.
  if not root.swap(draft, path) { root.rename(draft, path) }
}

// Finishes a replacement, however far it got. Until then, a file may be missing someone's save.
pub fn recover(root: io.Folder) {
  if own_files.read(root, swap_note) is some(saved) {
    note = bytes.try_decode<Note>(saved) else fail Damaged { path: root.name_of(swap_note) }
    if has_displaced_save(root, note) and holds(root, note.path, note.replacement) {
      exchange(root, note.path)
    }

    // The file has been saved yet again. That save stands, and this one is kept for a person.
    if has_displaced_save(root, note) { root.rename_new(draft, conflict_name(root, note.path)) }
    root.remove(swap_note)
  }

  if root.exists(draft) { root.remove(draft, durable: false) }
}

fn has_displaced_save(root: io.Folder, note: Note) -> Bool {
  root.exists(draft)
    and not holds(root, draft, note.expected)
    and not holds(root, draft, note.replacement)
}

fn holds(root: io.Folder, path: Str, expected: [u8]) -> Bool {
  if root.stat(path)?.kind != :file or root.is_open_for_writing(path) == true { return false }
  contents = root.read(path) catch io.Error { reason: :missing | :changed, .. } { return false }
  contents == expected
}

fn conflict_name(root: io.Folder, path: Str) -> Text {
  // The name is only a hint for the reader, and all of a long one wouldn't fit.
  hint = path.replace("/", "-").last_bytes(200)
  var number = 1
  while root.exists("{own_files.folder}/conflict-{number}-{hint}") { number += 1 }
  "{own_files.folder}/conflict-{number}-{hint}"
}

// Returns the paths of the saves that couldn't be put back.
pub fn conflicts(root: io.Folder) -> List<Text> {
  names = root.list_names(own_files.folder).filter(name => name.starts_with("conflict-"))
  names.map(name => "{own_files.folder}/{name}")
}
