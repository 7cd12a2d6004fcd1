// The names of the watcher's own files, relative to the folder that it watches.
import io

pub const shift_log = "shift.log"
pub const folder = ".lapse"
pub const state = ".lapse/state"
pub const draft = ".lapse/draft"
pub const swap_note = ".lapse/swap"

// The folder has copies of the settings, so it's private. It's made before each use, in case
// someone has removed it.
pub fn prepare(root: io.Folder) { root.make_folders(folder, mode: 0o700) }

pub fn read(root: io.Folder, path: Str) -> List<u8>? {
  root.read(path) catch io.Error { reason: :missing, .. } { return none }
}

// One of the watcher's own files can't be decoded.
pub data Damaged { path: Text }

pub Damaged is Shown {
  fn text(self) -> LogLine {
    "{@path} is damaged. Restore it, or remove it to start afresh"
  }
}
