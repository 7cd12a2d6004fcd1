// Looks after one folder. Each round reads its files, saves what was learned, unwinds what has
// expired and starts what's booked. A round after a month of downtime is the same as any other.
import bytes
import io
import zone { Zone }
import ./attention
import ./ledger { Ledger }
import ./origins { Move }
import ./own_files
import ./scan { Scan, Sighting }
import ./shift_log
import ./swap

pub type Keeper {
  root: io.Folder,
  pub readonly suffixes: List<Text>,
  local: Zone,
  ledger: Ledger,
  last_saved: List<u8> = [],
  problem_starts: Map<Text, MonotonicTime> = Map(),
  may_be_mid_swap: Bool = true,
  is_log_in_doubt: Bool,  // whether some unlogged entries may be in the log after all
}
  // `last_saved` is empty, or is what the latest save put on the disk.
  claim every method {
    @last_saved.is_empty()
      or (@last_saved == old @last_saved and save_state never called)
      or (last save_state(_, encoded) returned _ and encoded == @last_saved)
  }

// Whether all that's remembered now is on the disk.
spec fn Keeper.is_saved(self) -> Bool { @last_saved == bytes.encode(@ledger) }

pub fn Keeper.open(take root: io.Folder, suffixes: [Text], local: Zone) -> Keeper {
  claim if succeeds { result.last_saved.is_empty() and result.may_be_mid_swap }

  remembered = ledger.load(root) else Ledger {}
  Keeper {
    root,
    suffixes,
    local,
    is_log_in_doubt: not remembered.unlogged.is_empty(),
    ledger: remembered,
  }
}

// Whether that path still leads to the folder that was opened.
pub fn Keeper.is_at(self, folder: Path) -> Bool {
  io.stat(folder) is some(named) and @root.stat() is some(opened) and named.is_same_file(opened)
}

pub fn Keeper.next_due(self, after: Moment) -> Moment? { @ledger.next_due(after) }

// Returns whether anything is wrong. A problem with one file doesn't hold up the others, and goes
// in the shift log once it has lasted for `patience`.
pub fn Keeper.round(edit self, moves: [Move], patience: Duration) -> Bool {
  // A file is only changed once the ledger is on the disk, with all that the file has told it.
  claim before swap.replace_if_unchanged(_, _, _, _, _) {
    Ledger.see returned _ and after Ledger.see(_, _, _, _, _) returned _ { Keeper.save returned _ }
  }

  // A receipt isn't dropped until the ledger is on the disk, with what has been learned from it.
  claim before swap.drop_receipts(_) {
    after swap.replace_if_unchanged(_, _, _, _, _) returned _ { Ledger.see_writes returned _ }
      and after Ledger.see_writes(_, _, _) returned _ { Keeper.save returned _ }
  }

  // A round that ends well leaves nothing unsaved, and nothing unlogged.
  claim if succeeds { @is_saved() and @ledger.unlogged.is_empty() }

  began = Clock.now()
  var found = @look(moves)
  @save()

  failures = @write_due(found)
  if @may_be_mid_swap { found = @look([]) }

  var problems = found.troubles + @ledger.problems(Clock.now())
  for sighting in found.files {
    if @rewritten(sighting, began) is none { continue }
    is_expiry = @ledger.files[sighting.path].memory.unwound(began) is not none
    problems.push(attention.unchanged(sighting.path, is_expiry, failures.get(sighting.path)))
  }

  for path in swap.conflicts(@root) { problems.push(attention.conflict(path)) }

  @warn(problems, patience)
  @write_log()
  swap.drop_receipts(@root)
  not problems.is_empty()
}

// Rewrites the files in which an override or a booking is due, and returns why any of them failed.
fn Keeper.write_due(edit self, found: Scan) -> Map<Text, Text> {
  proved require @is_saved()

  // A file is only changed from the bytes that are remembered of it, to those that are due now.
  claim before swap.replace_if_unchanged(_, path, expected, replacement, prepared) {
    (old @ledger).files.get(path) is some(file)
      and file.memory.contents == expected
      and last Clock.now returned now
      and file.memory.rewritten(now) == replacement
      and (file.memory.diary.bookings.is_empty() or prepared == now)
  }

  claim identical(@ledger, old @ledger)
  claim swap.replace_if_unchanged never called or @may_be_mid_swap

  var failures = Map<Text, Text>()
  for sighting in found.files {
    now = Clock.now()
    rewritten = @rewritten(sighting, now) else continue
    memory = @ledger.files[sighting.path].memory
    contents = memory.contents else panic("it has just been rewritten")

    // Where there are bookings, even an expiry needs a receipt, or it could pass for a later edit.
    prepared = if memory.diary.bookings.is_empty() { none } else { now }
    @may_be_mid_swap = true
    swap.replace_if_unchanged(
      @root, sighting.path, contents, rewritten, prepared,
    ) catch io.Error(e) {
      failures[sighting.path] = "{e.reason}"
    }
  }

  failures
}

fn Keeper.rewritten(self, sighting: Sighting, now: Moment) -> List<u8>? {
  if sighting.contents is none { return none }
  file = @ledger.files.get(sighting.path) else panic("a file that was read is in the ledger")
  file.memory.rewritten(now)
}

fn Keeper.warn(edit self, problems: [Text], patience: Duration) {
  now = Clock.monotonic()
  @problem_starts = Map.of(problems, problem => (problem, @problem_starts.get(problem) else now))
  logged = Set.of(@ledger.warnings)
  @ledger.warnings = @problem_starts.filter_map((problem, start) => {
    if logged.has(problem) or now - start >= patience { problem } else { none }
  })

  for problem in @ledger.warnings.filter(each => not logged.has(each)) {
    @record("ATTENTION {problem}")
  }
}

fn Keeper.look(edit self, moves: [Move]) -> Scan {
  // No file is read while a save may be swapped out of it.
  claim before Ledger.see(_, _, _, _, _) { not old @may_be_mid_swap or swap.recover returned _ }
  claim before swap.recover(_) { scan.scan never called }

  // Nor before the watcher's own writes are recorded, or a start would look like a cancellation.
  claim before Ledger.see(_, _, _, _, _) {
    not old @may_be_mid_swap or Ledger.see_writes returned _
  }

  for message in @ledger.reread(Clock.now(), @local) { @record(message) }

  // Recovery is otherwise skipped, so that edits are still followed while the watcher's own files
  // fail.
  if @may_be_mid_swap {
    swap.recover(@root)
    for message in @ledger.see_writes(swap.receipts(@root), @local) { @record(message) }
  }

  @may_be_mid_swap = false

  found = scan.scan(@root, @suffixes, (path, contents) => @ledger.has_seen(path, contents))
  for message in @ledger.see(found.files, moves, Clock.now(), @local) { @record(message) }
  found
}

fn Keeper.record(edit self, message: Str) {
  entry = shift_log.entry(message, Clock.now(), @local)
  io.print_error(entry)
  @ledger.unlogged.push(entry)
}

fn Keeper.write_log(edit self) {
  // The entries are saved, with the changes that they describe, before any is in the log,
  claim before shift_log.append(_, entries, _) {
    entries == (old @ledger).unlogged
      and any Keeper.save(keeper) returned _ {
        keeper.is_saved() and identical(keeper.ledger, old @ledger)
      }
  }

  // and they're only dropped once they've been added.
  claim @ledger.unlogged == (old @ledger).unlogged or shift_log.append returned _

  // An attempt that may have got some of them there makes the next one look for those.
  claim before shift_log.append(_, _, is_retry) { is_retry == old @is_log_in_doubt }
  claim not shift_log.append failed _ or @is_log_in_doubt

  @save()
  if @ledger.unlogged.is_empty() { return }
  is_retry = replace(edit @is_log_in_doubt, true)
  shift_log.append(@root, @ledger.unlogged, is_retry)
  @is_log_in_doubt = false
  @ledger.unlogged.clear()
  @save()
}

fn Keeper.save(edit self) {
  claim if succeeds { @is_saved() }
  claim identical(@ledger, old @ledger)

  encoded = bytes.encode(@ledger)
  if encoded == @last_saved and @root.exists(own_files.state) { return }
  @last_saved.clear()  // A save that fails may leave either version.
  save_state(@root, encoded)
  @last_saved = encoded
}

fn save_state(root: io.Folder, encoded: [u8]) {
  claim if succeeds {
    io.Folder.save(path: own_files.state, data: encoded, durable: true) returned _
  }

  own_files.prepare(root)
  root.save(own_files.state, encoded)
}
