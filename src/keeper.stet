// Looks after one folder. Each round reads its files, saves what was learned, and unwinds what has
// expired. A round after a month of downtime is the same as any other.
import bytes
import io
import zone { Zone }
import ./ledger { Ledger }
import ./origins { Move }
import ./own_files
import ./scan { Scan, Sighting }
import ./shift_log
import ./swap

pub type Keeper {
  root: io.Folder,
  pub readonly suffixes: List<Text>,
  local: Zone,
  ledger: Ledger,
  last_saved: List<u8> = [],
  problem_starts: Map<Text, MonotonicTime> = Map(),
  may_be_mid_swap: Bool = true,
  is_log_in_doubt: Bool,  // whether some unlogged entries may be in the log after all
}

pub fn Keeper.open(take root: io.Folder, suffixes: [Text], local: Zone) -> Keeper {
  remembered = ledger.load(root) else Ledger {}
  Keeper {
    root,
    suffixes,
    local,
    is_log_in_doubt: not remembered.unlogged.is_empty(),
    ledger: remembered,
  }
}

// Whether that path still leads to the folder that was opened.
pub fn Keeper.is_at(self, folder: Path) -> Bool {
  io.stat(folder) is some(named) and @root.stat() is some(opened) and named.is_same_file(opened)
}

pub fn Keeper.next_expiry(self, after: Moment) -> Moment? { @ledger.next_expiry(after) }

// Returns whether anything is wrong. A problem with one file doesn't hold up the others, and goes
// in the shift log once it has lasted for `patience`.
pub fn Keeper.round(edit self, moves: [Move], patience: Duration) -> Bool {
  // A file is only changed once the ledger is on the disk, with all that the file has told it.
  claim before swap.replace_if_unchanged(_, _, _, _) { Keeper.save returned _ }

  began = Clock.now()
  var found = @look(moves)
  @save()

  failures = @unwind(found)
  if @may_be_mid_swap { found = @look([]) }

  var problems = found.troubles + @ledger.problems(Clock.now())
  for sighting in found.files {
    if @unwound(sighting, began) is none { continue }
    why = failures.get(sighting.path) else "it's in use"
    problems.push("{sighting.path}: an override has expired, but the file can't be changed: {why}")
  }

  for path in swap.conflicts(@root) {
    problems.push("{path}: is a save that collided with an expiry. Merge it by hand, and remove it")
  }

  @warn(problems, patience)
  @write_log()
  not problems.is_empty()
}

// Rewrites the files in which an override has expired, and returns why any of them failed.
fn Keeper.unwind(edit self, found: Scan) -> Map<Text, Text> {
  var failures = Map<Text, Text>()
  for sighting in found.files {
    contents = sighting.contents else continue
    unwound = @unwound(sighting, Clock.now()) else continue
    @may_be_mid_swap = true
    swap.replace_if_unchanged(@root, sighting.path, contents, unwound) catch io.Error(e) {
      failures[sighting.path] = "{e.reason}"
    }
  }

  failures
}

fn Keeper.unwound(self, sighting: Sighting, now: Moment) -> List<u8>? {
  if sighting.contents is none { return none }
  file = @ledger.files.get(sighting.path) else panic("a file that was read is in the ledger")
  file.memory.unwound(now)
}

fn Keeper.warn(edit self, problems: [Text], patience: Duration) {
  now = Clock.monotonic()
  @problem_starts = Map.of(problems, problem => (problem, @problem_starts.get(problem) else now))
  logged = Set.of(@ledger.warnings)
  @ledger.warnings = @problem_starts.filter_map((problem, start) => {
    if logged.has(problem) or now - start >= patience { problem } else { none }
  })

  for problem in @ledger.warnings.filter(each => not logged.has(each)) {
    @record("ATTENTION {problem}")
  }
}

fn Keeper.look(edit self, moves: [Move]) -> Scan {
  // Otherwise it's skipped, so that edits are still followed while the watcher's own files fail.
  if @may_be_mid_swap { swap.recover(@root) }
  @may_be_mid_swap = false

  found = scan.scan(@root, @suffixes, (path, contents) => @ledger.has_seen(path, contents))
  for message in @ledger.see(found.files, moves, Clock.now(), @local) { @record(message) }
  found
}

fn Keeper.record(edit self, message: Str) {
  entry = shift_log.entry(message, Clock.now(), @local)
  io.print_error(entry)
  @ledger.unlogged.push(entry)
}

fn Keeper.write_log(edit self) {
  claim before shift_log.append(_, _, _) { Keeper.save returned _ }

  @save()
  if @ledger.unlogged.is_empty() { return }
  is_retry = replace(edit @is_log_in_doubt, true)
  shift_log.append(@root, @ledger.unlogged, is_retry)
  @is_log_in_doubt = false
  @ledger.unlogged.clear()
  @save()
}

fn Keeper.save(edit self) {
  encoded = bytes.encode(@ledger)
  if encoded == @last_saved and @root.exists(own_files.state) { return }
  @last_saved.clear()  // A save that fails may leave either version.
  own_files.prepare(@root)
  @root.save(own_files.state, encoded)
  @last_saved = encoded
}
