// Finds the settings files below a folder, and reads the ones that nobody is still writing.
import io
import unix { FileInfo }
import ./attention
import ./own_files
import ./utf16

// `created` is in nanoseconds, and is none on a disk that doesn't keep it.
pub data Identity { inode: Int, created: Int?, size: Int, modified: Moment }

// Inodes are reused, so one has to come with the time of creation, or else with a file that hasn't
// changed. The device is left out, since its number can change at a reboot.
pub fn Identity.is_same_file(self, other: Identity) -> Bool {
  if @inode != other.inode { return false }
  if @created is some(mine) and other.created is some(theirs) { return mine == theirs }
  @size == other.size and @modified == other.modified
}

fn identity_of(stat: io.Stat, created: Int? = none) -> Identity {
  Identity { inode: stat.inode, created, size: stat.size, modified: stat.modified.moment() }
}

pub type Encoding = other | utf16(has_expiry_word: Bool) | utf16_with_booking

pub data Sighting {
  path: Text,
  identity: Identity,
  contents: List<u8>?,  // none if the file can't be read, is being written or is UTF-16
  encoding: Encoding = :other,
}

pub data Scan {
  files: List<Sighting> = [],
  // What kept a file or a folder from being read.
  troubles: List<Text> = [],
}

// Where Linux won't say whether a file is open for writing, it has to have been still for this
// long.
const still_time = 1s

pub fn is_hidden(path: Str) -> Bool { path.starts_with(".") or path.contains("/.") }

pub fn is_settings_file(path: Str, suffixes: [Text]) -> Bool {
  not is_hidden(path)
    and path != own_files.shift_log
    and suffixes.any(suffix => path.ends_with(suffix))
}

// `is_known` says whether a file was already seen with those contents.
pub fn scan(root: io.Folder, suffixes: [Text], is_known: fn(Str, [u8]) -> Bool) -> Scan {
  // Nothing that starts with UTF-16's byte order mark is passed on, to be parsed or unwound.
  claim if succeeds {
    every file in result.files {
      if file.contents is some([first, second, ..]) {
        (first, second) != (0xff, 0xfe) and (first, second) != (0xfe, 0xff)
      }
    }
  }

  var found = Scan {}, waiting = root.list_names().reversed()
  while waiting.pop() is some(path) {
    if is_hidden(path) { continue }

    // Each name is looked up by itself, so that one that fails doesn't hide the others.
    {
      stat = root.stat(path) else continue
      if stat.kind == :folder {
        for name in reverse root.list_names(path) { waiting.push("{path}/{name}") }
      } else if is_settings_file(path, suffixes) {
        if stat.kind != :file { fail root.error(path, :not_file) }
        found.files.push(Sighting { path, identity: identity_of(stat), contents: none })
        read_into(edit found.files[found.files.size - 1], root, is_known)
      }
    } catch e {
      if e.reason is not :missing { found.troubles.push(attention.unread(path, e)) }
    }
  }

  found
}

// Fails with `changed` if the contents may be only part of a save. Half a line would look like a
// permanent edit.
fn read_into(edit sighting: Sighting, root: io.Folder, is_known: fn(Str, [u8]) -> Bool) {
  file = root.open(sighting.path)
  stat = file.stat()
  created = if FileInfo.id_of(file.handle) is :ok(id) { id.created } else { none }
  sighting.identity = identity_of(stat, created)
  contents = file.read_all()
  if utf16.has_mark(contents) {
    sighting.encoding = if utf16.has_booking(contents) {
      :utf16_with_booking
    } else {
      :utf16(utf16.has_expiry_word(contents))
    }

    return
  }

  if not is_known(sighting.path, contents) {
    age = Clock.now() - sighting.identity.modified
    is_open = root.is_open_for_writing(sighting.path) else (-still_time < age < still_time)
    if is_open or stat.size != contents.size or root.stat(sighting.path) != stat {
      fail file.error(:changed)
    }
  }

  sighting.contents = contents
}
