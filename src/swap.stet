// Replaces a settings file without losing a save that someone makes at the same moment.
//
// Editors take no locks, so a check followed by a rename would leave a gap. Instead the file is
// exchanged with a draft in one step, and what came out is examined. If that's not what was
// expected, it's put back. A note on the disk lets the next run do the same after a crash.
import bytes { Bytes }
import io
import ./own_files { Damaged, draft, swap_note }

// A note that has `prepared` is kept as a receipt if its change is made. It then shows that the
// change was the watcher's own, even after a crash and a further save.
pub data Note { path: Text, expected: List<u8>, replacement: List<u8>, prepared: Moment? = none }
pub Note is Bytes { is_saved = true }

// Changes the file if it holds `expected` and nobody is writing to it. Read it again to learn
// whether it did, or give `prepared` and look for a receipt.
pub fn replace_if_unchanged(
  root: io.Folder,
  path: Str,
  expected: [u8],
  replacement: [u8],
  prepared: Moment? = none,
) {
  claim never uses files except [own_files.prepare, recover, swap_in]

  // It makes the change that was asked for, once any earlier one has been finished,
  claim before swap_in(_, target, from, to, time) {
    target == path
      and from == expected
      and to == replacement
      and time == prepared
      and recover returned _
  }

  // and then examines what came out.
  claim if succeeds {
    swap_in returned _ and after swap_in(_, _, _, _, _) returned _ { recover returned _ }
  }

  own_files.prepare(root)
  recover(root)
  swap_in(root, path, expected, replacement, prepared)
  recover(root)
}

fn swap_in(root: io.Folder, path: Str, expected: [u8], replacement: [u8], prepared: Moment?) {
  // A file isn't touched until the new contents and a note of this very change are on the disk,
  claim before exchange(_, _) {
    io.Folder.stage(path: path, data: replacement, at: draft) returned _
      and any save_note(_, note) returned _ {
        note.path == path
          and note.expected == expected
          and note.replacement == replacement
          and note.prepared == prepared
      }
  }

  // nor unless the latest check found the expected bytes in it.
  claim before exchange(_, target) {
    target == path and last holds(_, path, expected) returned true
  }

  root.stage(path, replacement, at: draft)
  save_note(root, Note { path, expected, replacement, prepared })
  if holds(root, path, expected) { exchange(root, path) }
}

fn save_note(root: io.Folder, note: Note) {
  claim if succeeds {
    io.Folder.save(path: swap_note, data: bytes.encode(note), durable: true) returned _
  }

  root.save(swap_note, bytes.encode(note))
}

fn read_note(root: io.Folder) -> Note? { load(root, swap_note) }

fn load(root: io.Folder, path: Str) -> Note? {
  saved = try own_files.read(root, path)
  bytes.try_decode<Note>(saved) else fail Damaged { path: root.name_of(path) }
}

fn exchange(root: io.Folder, path: Str) {
  // Some disks, such as NFS, can't swap. There the check just before has to do.
  claim before io.Folder.rename(_, _, _, _, _) { io.Folder.swap returned false }

  if not root.swap(draft, path) { root.rename(draft, path) }
}

// Finishes a replacement, however far it got. Until then, a file may be missing someone's save.
pub fn recover(root: io.Folder) {
  // A save is only put back over bytes that the watcher found or wrote, and not over a later edit.
  claim before exchange(_, target) {
    last read_note returned some(note)
      and target == note.path
      and last holds(_, note.path, found) returned true
      and (found == note.replacement or found == note.expected)
  }

  // What came out of a swap is only thrown away if it's nobody's save.
  claim before io.Folder.remove(_, _, _) {
    last read_note returned none
      or io.Folder.rename_new(from: draft) returned _
      or (last has_displaced_save returned false
        and after exchange(_, _) returned _ { has_displaced_save returned false })
  }

  claim before has_displaced_save(_, note) { last read_note returned some(saved) and saved == note }

  if read_note(root) is some(note) {
    // The file has its old bytes again if a power cut undid the swap, after a save to the new file.
    if has_displaced_save(root, note)
        and (holds(root, note.path, note.replacement) or holds(root, note.path, note.expected)) {
      exchange(root, note.path)
    }

    // The file has been saved yet again. That save stands, and this one is kept for a person.
    if has_displaced_save(root, note) {
      root.rename_new(draft, free_name(root, "conflict", note.path))
    } else if note.prepared is not none and was_made(root, note) {
      keep_receipt(root, note.path)
    }

    root.remove(swap_note)
  }

  if root.exists(draft) { root.remove(draft, durable: false) }
}

fn has_displaced_save(root: io.Folder, note: Note) -> Bool {
  claim if succeeds and not result {
    io.Folder.exists(_, draft) returned false
      or holds(_, draft, note.expected) returned true
      or holds(_, draft, note.replacement) returned true
  }

  root.exists(draft)
    and not holds(root, draft, note.expected)
    and not holds(root, draft, note.replacement)
}

// The old bytes are in the draft after a swap. After a plain rename there's no draft, unless a
// power cut has left the file with both names.
fn was_made(root: io.Folder, note: Note) -> Bool {
  left = root.stat(draft) else return not holds(root, note.path, note.expected)
  holds(root, draft, note.expected)
    or (root.stat(note.path) is some(file) and file.is_same_file(left))
}

fn keep_receipt(root: io.Folder, path: Str) {
  // If a crash came before the swap was synced, a power cut mustn't undo it and leave the receipt.
  root.sync(if path.cut_last('/') is (folder, some(_)) { folder } else { "" })
  root.rename(swap_note, free_name(root, "receipt", path))
}

fn holds(root: io.Folder, path: Str, expected: [u8]) -> Bool {
  // It's true just when the file was read, and had those very bytes.
  claim if succeeds {
    result
      == any io.Folder.read(_, name, _) returned contents { name == path and contents == expected }
  }

  claim if succeeds and result {
    any io.Folder.is_open_for_writing(_, name) returned answer { name == path and answer != true }
  }

  if root.stat(path)?.kind != :file or root.is_open_for_writing(path) == true { return false }
  contents = root.read(path) catch io.Error { reason: :missing | :changed, .. } { return false }
  contents == expected
}

fn free_name(root: io.Folder, kind: Str, path: Str) -> Text {
  // The name is only a hint for the reader, and all of a long one wouldn't fit.
  hint = path.replace("/", "-").last_bytes(200)
  var number = 1
  while root.exists("{own_files.folder}/{kind}-{number}-{hint}") { number += 1 }
  "{own_files.folder}/{kind}-{number}-{hint}"
}

fn paths_of(root: io.Folder, kind: Str) -> List<Text> {
  names = root.list_names(own_files.folder) catch io.Error { reason: :missing, .. } { return [] }
  names.filter(name => name.starts_with("{kind}-")).map(name => "{own_files.folder}/{name}")
}

// Returns the paths of the saves that couldn't be put back.
pub fn conflicts(root: io.Folder) -> List<Text> { paths_of(root, "conflict") }

pub fn receipts(root: io.Folder) -> List<Note> {
  paths_of(root, "receipt").filter_map(path => load(root, path))
}

// A power cut may bring them back, so it mustn't matter if one is read twice.
pub fn drop_receipts(root: io.Folder) {
  for path in paths_of(root, "receipt") { root.remove(path, durable: false) }
}
