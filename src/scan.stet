// Finds the settings files below a folder, and reads the ones that nobody is still writing.
import io

pub data Sighting {
  path: Text,
  modified: Moment,
  contents: List<u8>?,  // none if the file can't be read, or is being written
}

pub data Scan {
  files: List<Sighting> = [],
  // What kept a file or a folder from being read.
  troubles: List<Text> = [],
}

// Where Linux won't say whether a file is open for writing, it has to have been still for this
// long.
const still_time = 1s

pub fn is_hidden(path: Str) -> Bool { path.starts_with(".") or path.contains("/.") }

pub fn is_settings_file(path: Str, suffixes: [Text]) -> Bool {
  not is_hidden(path) and suffixes.any(suffix => path.ends_with(suffix))
}

// `is_known` says whether a file was already seen with those contents.
pub fn scan(root: io.Folder, suffixes: [Text], is_known: fn(Str, [u8]) -> Bool) -> Scan {
  var found = Scan {}
  entries = root.walk(enter: path => not is_hidden(path), on_failure: (path, e) => {
    if path.is_empty() { fail e }
    if e.reason is not :missing { found.troubles.push("{path}: can't be read: {e.reason}") }
  })

  for entry in entries {
    path = entry.name
    if entry.stat.kind == :folder or not is_settings_file(path, suffixes) { continue }
    if entry.stat.kind != :file {
      found.troubles.push("{path}: is a link or a special file, so it isn't watched")
      continue
    }

    var sighting = Sighting { path, modified: entry.stat.modified.moment(), contents: none }
    read_into(edit sighting, root, is_known) catch e {
      if e.reason is :missing { continue }
      why = if e.reason is :changed {
        "is still being written"
      } else {
        "can't be read: {e.reason}"
      }

      found.troubles.push("{path}: {why}")
    }

    found.files.push(sighting)
  }

  found
}

// Fails with `changed` if the contents may be only part of a save. Half a line would look like a
// permanent edit.
fn read_into(edit sighting: Sighting, root: io.Folder, is_known: fn(Str, [u8]) -> Bool) {
  file = root.open(sighting.path)
  stat = file.stat()
  sighting.modified = stat.modified.moment()
  contents = file.read_all()
  if not is_known(sighting.path, contents) {
    age = Clock.now() - sighting.modified
    is_open = root.is_open_for_writing(sighting.path) else (-still_time < age < still_time)
    if is_open or stat.size != contents.size or root.stat(sighting.path) != stat {
      fail file.error(:changed)
    }
  }

  sighting.contents = contents
}
