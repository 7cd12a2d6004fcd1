// Finds the settings files below a folder, and reads the ones that nobody is still writing.
import io
import ./own_files

pub data Sighting {
  path: Text,
  modified: Moment,
  contents: List<u8>?,  // none if the file can't be read, or is being written
}

pub data Scan {
  files: List<Sighting> = [],
  // What kept a file or a folder from being read.
  troubles: List<Text> = [],
}

// Where Linux won't say whether a file is open for writing, it has to have been still for this
// long.
const still_time = 1s

pub fn is_hidden(path: Str) -> Bool { path.starts_with(".") or path.contains("/.") }

pub fn is_settings_file(path: Str, suffixes: [Text]) -> Bool {
  not is_hidden(path)
    and path != own_files.shift_log
    and suffixes.any(suffix => path.ends_with(suffix))
}

// `is_known` says whether a file was already seen with those contents.
pub fn scan(root: io.Folder, suffixes: [Text], is_known: fn(Str, [u8]) -> Bool) -> Scan {
  var found = Scan {}, waiting = root.list_names().reversed()
  while waiting.pop() is some(path) {
    if is_hidden(path) { continue }

    // Each name is looked up by itself, so that one that fails doesn't hide the others.
    {
      stat = root.stat(path) else continue
      if stat.kind == :folder {
        for name in reverse root.list_names(path) { waiting.push("{path}/{name}") }
      } else if is_settings_file(path, suffixes) {
        if stat.kind != :file { fail root.error(path, :not_file) }
        found.files.push(Sighting { path, modified: stat.modified.moment(), contents: none })
        read_into(edit found.files[found.files.size - 1], root, is_known)
      }
    } catch e {
      match e.reason {
        :missing => {}
        :changed => found.troubles.push("{path}: is still being written")
        :not_file => found.troubles.push("{path}: is a link or a special file, so it isn't watched")
        else => found.troubles.push("{path}: can't be read: {e.reason}")
      }
    }
  }

  found
}

// Fails with `changed` if the contents may be only part of a save. Half a line would look like a
// permanent edit.
fn read_into(edit sighting: Sighting, root: io.Folder, is_known: fn(Str, [u8]) -> Bool) {
  file = root.open(sighting.path)
  stat = file.stat()
  sighting.modified = stat.modified.moment()
  contents = file.read_all()
  if not is_known(sighting.path, contents) {
    age = Clock.now() - sighting.modified
    is_open = root.is_open_for_writing(sighting.path) else (-still_time < age < still_time)
    if is_open or stat.size != contents.size or root.stat(sighting.path) != stat {
      fail file.error(:changed)
    }
  }

  sighting.contents = contents
}
