// lapse watch FOLDER
// lapse once FOLDER
// lapse status FOLDER
//
// Unwinds the temporary overrides in a folder of settings files.
import cli
import io
import sockets
import system
import zone { Zone }
import ./keeper { Keeper }
import ./ledger
import ./shift_log
import ./status
import ./swap
import ./watcher

// There's no way to change a file but these, so their claims cover the whole program.
claim never uses files except [
  files.read,
  lock,
  is_watched,
  io.Folder.open_to_edit,
  keeper.save_state,
  swap.replace_if_unchanged,
  swap.recover,
  swap.drop_receipts,
  shift_log.append,
]

claim never uses swap.replace_if_unchanged except [Keeper.write_due]
claim never uses swap.drop_receipts except [Keeper.round]
claim never uses keeper.save_state except [Keeper.save]
claim never uses shift_log.append except [Keeper.write_log]

// Unwinds temporary overrides in settings files, such as `temp = 24 # expires 22:00`.
data Lapse { command: Command }

type Command =
  | watch(folder: cli.File, Files)  // follow edits, and start bookings and unwind overrides on time

  | once(folder: cli.File, Files)  // note new edits, do what is due, and exit
  | status(folder: cli.File)       // list the overrides and bookings, and what needs attention

data Files {
  // how the names of settings files end (default: .conf, .cfg, .ini, .toml and .properties)
  suffixes: List<Text>,
}

Lapse is cli.Cli { command as "COMMAND" }
Files is cli.Cli { suffixes as "--suffix SUFFIX" }

const usual_suffixes: List<Text> = [".conf", ".cfg", ".ini", ".toml", ".properties"]

fn Files.chosen(self) -> List<Text> {
  if @suffixes.is_empty() { usual_suffixes } else { @suffixes }
}

data AlreadyWatched { folder: Text }

AlreadyWatched is Shown {
  fn text(self) -> LogLine { "another lapse is looking after {@folder}" }
}

// The system releases the lock however this process ends, so it's never left stale.
fn lock(root: io.Folder) -> io.Lock {
  root.lock(2s) catch io.Error { reason: :busy, .. } { fail AlreadyWatched { folder: root.name } }
}

fn watch(folder: Path, files: Files, local: Zone) -> u8 {
  root = io.Folder.open_to_edit(folder)
  _lock = lock(root)
  var keeper = Keeper.open(root, files.chosen(), local)

  // A signal lets the round finish, though nothing is lost if that takes too long.
  (_, signal) =
    sockets.until_signal([:int, :term, :hup], 5s, () => watcher.run(folder, edit keeper))
  if signal is some(received) { Signals.exit_with_signal(received) }
  0
}

fn once(folder: Path, files: Files, local: Zone) -> u8 {
  root = io.Folder.open_to_edit(folder)
  _lock = lock(root)
  var keeper = Keeper.open(root, files.chosen(), local)
  if keeper.round([], patience: 0s) { 1 } else { 0 }
}

fn is_watched(root: io.Folder) -> Bool {
  _lock = root.lock(0s, shared: true) catch io.Error { reason: :busy, .. } { return true }
  false
}

fn show_status(folder: Path, local: Zone) -> u8 {
  root = io.Folder.open_to_read(folder)
  book = ledger.load(root) else return io.report(2, "lapse: {root.name} has never been watched")
  report = status.report(book, is_watched(root), Clock.now(), local)
  io.write_stdout(report.text)
  if report.needs_attention { 1 } else { 0 }
}

fn run(command: Command) -> u8 {
  local = zone.local(system.time_zone())
  match command {
    :watch(folder, files) => watch(folder.path(), files, local)
    :status(folder) => show_status(folder.path(), local)
    :once(folder, files) => once(folder.path(), files, local)
  }
}

fn main() -> u8 {
  options = cli.read<Lapse>("lapse") catch e { return cli.report(e) }
  run(options.command) catch e { io.report(2, "lapse: {e}") }
}
