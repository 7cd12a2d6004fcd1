// The event loop. It runs a round whenever a settings file changes or something is due.
import file_watch { TreeWatch }
import io
import system
import tasks
import ./keeper { Keeper }
import ./origins { Move }
import ./scan

// A save is often several steps, so a round waits for a pause, though not for long.
const settle_pause = 50ms
const longest_settle = 500ms

// A round that met trouble is repeated, less and less often. There's one at the longest interval in
// any case, because a network disk doesn't report other machines' edits.
const first_retry = 1s
const longest_interval = 30s

// A problem that passes sooner than this was only a save in progress.
const patience = 2s

// A sleep doesn't notice that the clock was set or the machine suspended.
const clock_check = 1s

pub data FolderGone {}

pub FolderGone is Shown {
  fn text(self) -> LogLine { "the folder has been moved or removed" }
}

type Changes {
  watch: TreeWatch,
  suffixes: List<Text>,
  departures: Map<Int, Text> = Map(),  // the first halves of renames
  moves: List<Move> = [],
  is_failing: Bool = false,
}

// Runs until the task is canceled.
pub fn run(folder: Path, edit keeper: Keeper) {
  // The watch begins before the first round, so that no save can come unseen between the two.
  watch = file_watch.watch_tree_filtered(folder, [], is_hidden_folder)
  var changes = Changes { watch, suffixes: keeper.suffixes }
  var retry = first_retry, last_failure: Text? = none

  while not tasks.is_canceled() {
    began = Clock.now()
    moves = changes.take_moves()
    has_problem = {
      if not keeper.is_at(folder) { fail FolderGone {} }
      answer = tasks.uncanceled(forever, () => keeper.round(moves, patience))
      last_failure = none
      answer
    } catch io.Error(e) {
      if last_failure != e.unquoted() { io.print_error("lapse: {e.unquoted()}") }
      last_failure = e.unquoted()
      true
    }

    interval = if has_problem { retry } else { longest_interval }
    has_news = changes.wait(keeper.next_due(began), interval)
    retry = if has_problem and not has_news {
      min(retry * 2, longest_interval)
    } else {
      first_retry
    }
  }
}

// Files of every name are watched, since a settings file may be renamed by way of any.
fn is_hidden_folder(path: [u8], is_folder: Bool) -> Bool {
  is_folder and scan.is_hidden(system.decode_file_name(path))
}

// Waits until something has changed, `due` has come or `longest` has passed. Returns false in
// the last case.
fn Changes.wait(edit self, due: Moment?, longest: Duration) -> Bool {
  give_up = Clock.monotonic() + longest
  loop {
    var left = give_up - Clock.monotonic()
    if left <= 0s or tasks.is_canceled() { return false }
    if due is some(moment) { left = min(left, moment - Clock.now()) }
    if left <= 0s { return true }
    if @receive(min(left, clock_check)) { break }
  }

  @settle()
  true
}

fn Changes.settle(edit self) {
  latest = Clock.monotonic() + longest_settle
  var settled = Clock.monotonic() + settle_pause
  loop {
    left = min(settled, latest) - Clock.monotonic()
    if left <= 0s or tasks.is_canceled() { return }
    if @receive(left) { settled = Clock.monotonic() + settle_pause }
  }
}

// Waits up to `limit` for the next report, and returns whether it calls for a round.
fn Changes.receive(edit self, limit: Duration) -> Bool {
  batch = tasks.limit_waits(limit, () => @watch.next_skipping(is_hidden_folder)) catch e {
    // As when the system is out of watches. Rounds find the changes until it works again.
    if not @is_failing {
      io.print_error("lapse: the watch failed, so polling: {e.unquoted()}")
    }

    @is_failing = true
    _ = tasks.sleep(first_retry)
    return true
  }

  @is_failing = false
  var has_news = false
  for change in (batch else return false) {
    path = system.decode_file_name(change.name)
    if path.is_empty() or change.is_folder or scan.is_settings_file(path, @suffixes) {
      has_news = true
    }

    if change.kind is :watch_ended { fail FolderGone {} }
    if change.kind is :moved_away { @departures[change.move_id] = path }
    if change.kind is :moved_here and @departures.swap_remove(change.move_id) is some(from) {
      @moves.push(Move { from, to: path })
    }
  }

  has_news
}

fn Changes.take_moves(edit self) -> List<Move> {
  @departures.clear()
  replace(edit @moves, [])
}
