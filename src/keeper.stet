// Looks after one folder. Each round reads its files, saves what was learned, and unwinds what has
// expired. A round after a month of downtime is the same as any other.
import bytes
import io
import zone { Zone }
import ./ledger { Ledger }
import ./origins { Move }
import ./own_files
import ./scan { Scan }
import ./shift_log
import ./swap

pub type Keeper {
  root: io.Folder,
  pub readonly suffixes: List<Text>,
  local: Zone,
  ledger: Ledger,
  last_saved: List<u8> = [],
  may_be_mid_swap: Bool = true,
  is_log_in_doubt: Bool,  // whether some unlogged entries may be in the log after all
}

pub fn Keeper.open(take root: io.Folder, suffixes: [Text], local: Zone) -> Keeper {
  remembered = ledger.load(root) else Ledger {}
  Keeper {
    root,
    suffixes,
    local,
    is_log_in_doubt: not remembered.unlogged.is_empty(),
    ledger: remembered,
  }
}

// Whether that path still leads to the folder that was opened.
pub fn Keeper.is_at(self, folder: Path) -> Bool {
  io.stat(folder) is some(named) and @root.stat() is some(opened) and named.is_same_file(opened)
}

pub fn Keeper.next_expiry(self, after: Moment) -> Moment? { @ledger.next_expiry(after) }

// Returns the troubles with single files, which don't hold up the others.
pub fn Keeper.round(edit self, moves: [Move]) -> List<Text> {
  // A file is only changed once the ledger is on the disk, with all that the file has told it.
  claim before swap.replace_if_unchanged(_, _, _, _) { Keeper.save returned _ }

  found = @look(moves)
  @save()

  var troubles = List<Text>(), has_written = false
  for sighting in found.files {
    contents = sighting.contents else continue
    file = @ledger.files.get(sighting.path) else panic("every sighting is in the ledger")
    unwound = file.memory.unwound(Clock.now()) else continue
    has_written = true
    @may_be_mid_swap = true
    swap.replace_if_unchanged(@root, sighting.path, contents, unwound) catch io.Error(e) {
      troubles.push(
        "{sighting.path}: an override has expired, but the file can't be changed: {e.reason}"
      )
    }
  }

  troubles.append(if has_written { @look([]).troubles } else { found.troubles })
  @write_log() catch io.Error(e) { troubles.push("the shift log is behind: {e.unquoted()}") }
  troubles
}

fn Keeper.look(edit self, moves: [Move]) -> Scan {
  // Otherwise it's skipped, so that edits are still followed while the watcher's own files fail.
  if @may_be_mid_swap { swap.recover(@root) }
  @may_be_mid_swap = false

  found = scan.scan(@root, @suffixes, (path, contents) => @ledger.has_seen(path, contents))
  for message in @ledger.see(found.files, moves, Clock.now(), @local) { @record(message) }
  found
}

fn Keeper.record(edit self, message: Str) {
  entry = shift_log.entry(message, Clock.now(), @local)
  io.print_error(entry)
  @ledger.unlogged.push(entry)
}

fn Keeper.write_log(edit self) {
  claim before shift_log.append(_, _, _) { Keeper.save returned _ }

  @save()
  if @ledger.unlogged.is_empty() { return }
  is_retry = replace(edit @is_log_in_doubt, true)
  shift_log.append(@root, @ledger.unlogged, is_retry)
  @is_log_in_doubt = false
  @ledger.unlogged.clear()
  @save()
}

fn Keeper.save(edit self) {
  encoded = bytes.encode(@ledger)
  if encoded == @last_saved and @root.exists(own_files.state) { return }
  @last_saved.clear()  // A save that fails may leave either version.
  own_files.prepare(@root)
  @root.save(own_files.state, encoded)
  @last_saved = encoded
}
