// The bookings in one file. Each gets its times when it's first seen, and keeps them through saves.
import zone { Zone }
import ./when
import ./lines { BookingLine, Key, Parsed, Request, Span }
import ./memory { Entry, Save, Times }
import ./stack { Override, Placing }

pub data Booking {
  request: Request,
  start: Moment,
  override: Override,  // what it becomes at its start
  line_span: Span,
  obstacle: Obstacle? = none,
  standing: Standing = :unedited,
}

// What has been done to the setting since START, while the booking's line was still there.
pub type Standing =
  | unedited
  | edited(earlier: List<Override>)  // These are the overrides that it had before.
  | ended  // by a permanent edit
  | closed  // What became of it has been logged, so its line only has to go.
  | over  // Its END had come when it was first seen, so its line is left alone.

// What keeps a booking from starting.
pub type Obstacle = no_line | repeated | line_reported | long_value

// One that's already over, or whose END isn't after its START, is only remembered so that a later
// save can't move its times.
pub fn Booking.is_valid(self) -> Bool { @start < @override.until and @standing is not :over }

// Whether it has yet to be logged what became of it.
pub fn Booking.is_waiting(self) -> Bool { @is_valid() and @standing is not :closed }

pub type Fate = starts | missed | ended | cleared

// Returns what becomes of the booking if its file is written now, or none if it has to wait.
pub fn Booking.fate(self, now: Moment) -> Fate? {
  // It only starts between its START and its END, and not after a later permanent edit.
  claim (result is some(:starts))
    == (@start <= now < @override.until
      and @obstacle is none
      and @standing is :unedited | :edited(_))

  // Its line isn't touched before its START, and isn't left after its END, unless that had come
  // when it was first seen.
  claim if now < @start { result is none }
  claim if @start < @override.until <= now { (result is none) == (@standing is :over) }

  if not @is_valid() or now < @start { return none }
  if @standing is :closed { return :cleared }
  if not @override.is_in_force(now) { return :missed }
  if @standing is :ended { return :ended }
  if @obstacle is none { :starts } else { none }
}

// Counts the setting's newest overrides that were saved or changed since START. A `then` only
// changes the permanent value, so it doesn't count.
pub fn Booking.count_later(self, overrides: [Override]) -> Size {
  :edited(earlier) = @standing else return 0
  var kept: Size = 0
  for each in earlier {
    if overrides.get(kept) is some(current) and current.is_like(each) { kept += 1 }
  }

  overrides.size - kept
}

pub data Diary {
  bookings: List<Booking> = [],  // in the order of their lines
  unreadable: List<Text> = [],
  // The bookings whose lines have gone since their START, until their END.
  past: Map<Request, Past> = Map(),
}

// An editor's old copy can bring such a line back. If the setting's text is no longer `unedited` in
// that copy, starting it again would undo an edit that's later than START.
pub data Past { start: Moment, end: Moment, unedited: List<u8>? }

// Something that happened to a booking.
pub data Notice { booking: Booking, kind: NoticeKind }
pub type NoticeKind = made | changed | cancelled | started(Placing) | missed | ended | cleared

// A file as one save left it.
pub data Version { parsed: read Parsed, settings: read Save, entries: read Map<Key, Entry> }

pub fn Diary.waiting(self) -> List<Booking> { @bookings.filter(booking => booking.is_waiting()) }

// Returns the waiting bookings that `other` doesn't have, for the same setting and times.
pub fn Diary.not_in(self, other: Diary) -> List<Booking> {
  slots = Set.of(other.bookings.map(each => each.slot()))
  @waiting().filter(each => not slots.has(each.slot()))
}

fn Booking.slot(self) -> (Key, Moment, Moment) { (@request.key, @start, @override.until) }

// The settings and times that those lines ask for, by which a file can be recognized.
pub fn outlines(written: [BookingLine]) -> Set<Request> {
  Set.of(written.filter_map(line => line.request.map(each => Likeness.same_setting.of(each))))
}

// Gives up on the bookings whose END has come, in a file that can't be changed.
pub fn Diary.write_off(edit self, now: Moment) -> List<Notice> {
  var notices = List<Notice>()
  for edit booking in @bookings {
    if booking.fate(now) is not some(:missed) { continue }
    notices.push(Notice { booking, kind: :missed })
    booking.standing = :closed
  }

  notices
}

// Brings an older lapse's diary up to date. `keys` maps its settings' keys to today's.
pub fn Diary.carry_over(edit self, keys: Map<Key, Key>, local: Zone) {
  @past = Map.of_pairs(@past.map((request, past) => {
    (Request { ..request, key: keys.get(request.key) else request.key }, past)
  }))

  // A START that was past became the time of the save, and END was counted from that. `see` then
  // gives the override its text.
  for edit booking in @bookings {
    saved = booking.start
    start = when.parse(booking.request.start, saved, local) else continue
    if saved <= start.moment or booking.standing is :closed { continue }
    end = when.parse_after(booking.request.end, saved, start.moment, local) else continue
    booking.override.until = end.moment
    if start.moment < end.moment <= saved { booking.standing = :over }
  }
}

pub fn Diary.is_due(self, now: Moment) -> Bool {
  @bookings.any(booking => booking.fate(now) is not none)
}

pub spec fn Diary.is_in_time(self, wake: Moment?, now: Moment) -> Bool {
  every each in @bookings {
    (each.start <= now or (wake is some(moment) and moment <= each.start))
      and (each.override.until <= now or (wake is some(moment) and moment <= each.override.until))
  }
}

pub fn Diary.next_due(self, after: Moment) -> Moment? {
  claim @is_in_time(result, after)
  claim if result is some(moment) { after < moment }

  moments = @bookings.map(each => each.start) + @bookings.map(each => each.override.until)
  moments.filter(moment => after < moment).min()
}

// Removes and returns the bookings whose lines have to go.
pub fn Diary.take_due(edit self, settings: Save, now: Moment) -> List<Booking> {
  claim result == (old @bookings).filter(booking => booking.fate(now) is not none)
  claim @bookings == (old @bookings).filter(booking => booking.fate(now) is none)

  due = @bookings.filter(booking => booking.fate(now) is not none)
  @bookings.retain(booking => booking.fate(now) is none)
  for each in due.filter(booking => booking.override.is_in_force(now)) {
    unedited = if each.standing is :unedited {
      settings.get(each.request.key)?.first()?.text
    } else {
      none
    }

    @past[each.request] = Past { start: each.start, end: each.override.until, unedited }
  }

  due
}

// Records the booking lines of the file's latest save.
pub fn Diary.see(edit self, before: Version, after: Version, times: Times) -> List<Notice> {
  // A booking whose line has been deleted isn't kept, so it can't start.
  claim every booking in @bookings { after.parsed.bookings.any(line => is_on(booking, line)) }

  origins = pair(@bookings, after.parsed.bookings)
  continued = Set.of(origins.values())
  var notices = List<Notice>(), bookings = List<Booking>(), unreadable = List<Text>()
  for at, booking in @bookings {
    if not continued.has(at) { notices.push(Notice { booking, kind: :cancelled }) }
  }

  for at, line in after.parsed.bookings {
    earlier = if origins.get(at) is some(origin) { @bookings[origin] } else { none }
    var booking = booking_on(line, earlier, times) else {
      unreadable.push(line.text.utf8_lossy())
      continue
    }

    booking.obstacle = after.obstacle_to(booking)
    if earlier is some(known) and known.start <= times.saved {
      booking.standing = standing_after_save(booking, known.request.key, before, after)
    } else if earlier is none
        and booking.is_valid()
        and @is_edited_old_copy(booking.request, after, times) {
      booking.standing = :closed
    }

    if earlier?.request != booking.request {
      notices.push(Notice { booking, kind: if earlier is none { :made } else { :changed } })
    }

    bookings.push(booking)
  }

  @bookings = bookings
  @unreadable = unreadable
  @past.retain((_, past) => times.saved < past.end)
  notices.filter(notice => notice.booking.is_waiting())
}

spec fn is_on(booking: Booking, line: BookingLine) -> Bool {
  line.request == booking.request
    and line.line_span == booking.line_span
    and booking.override.value == booking.request.value
}

// Whether a booking has come back with the START that it had, in a save that edits its setting.
fn Diary.is_edited_old_copy(self, request: Request, after: Version, times: Times) -> Bool {
  past = @past.get(request) else return false
  when.parse(request.start, times.saved, times.local) is some(start)
    and start.moment <= past.start
    and (after.settings.get(request.key) else []).any(line => line.text != past.unedited)
}

// Returns none if the line can't be read. `earlier` is the booking that it continues.
fn booking_on(line: BookingLine, earlier: Booking?, times: Times) -> Booking? {
  claim if result is some(booking) { is_on(booking, line) }

  // A booking that's saved again keeps its times, and a new one doesn't start before its save.
  claim if result is some(booking) {
    if earlier is some(known) {
      booking.start == known.start and booking.override.until == known.override.until
    } else {
      times.saved <= booking.start
    }
  }

  request = try line.request
  if earlier is some(known) {
    override = override_for(request, known.override.until, times)
    return Booking { ..known, request, override, line_span: line.line_span }
  }

  start = (try when.parse(request.start, times.saved, times.local)).moment
  end = (try when.parse_after(request.end, times.saved, start, times.local)).moment
  Booking {
    request,
    start: max(start, times.saved),
    override: override_for(request, end, times),
    line_span: line.line_span,
    standing: if start < end <= times.now { :over } else { :unedited },
  }
}

// Takes account of a save that's dated at or after START. `old_key` is the booking's key before it.
fn standing_after_save(
  booking: Booking,
  old_key: Key,
  before: Version,
  after: Version,
) -> Standing {
  if booking.standing is :ended | :closed | :over or booking.obstacle is some(:no_line) {
    return booking.standing
  }

  key = booking.request.key
  earlier_key = if before.settings.has(key) { key } else { old_key }
  earlier = before.settings.get(earlier_key) else []
  was: read Entry? = before.entries.get(earlier_key)
  has_new_text = after.settings[key].any(line => earlier.all(each => each.text != line.text))

  // Deleting a comment above the permanent value edits nothing.
  was_temporary = was is some(entry)
    and not (booking.standing is :unedited and entry.is_only_under_comment(earlier))
  if not after.entries.has(key) and (has_new_text or was_temporary) { return :ended }
  if has_new_text and booking.standing is :unedited { return :edited(was?.stack.overrides else []) }
  booking.standing
}

fn override_for(request: Request, until: Moment, times: Times) -> Override {
  dated = when.show(until, times.local)
  text = request.override_text(dated)
  Override { value: request.value, text, expiry: dated.bytes, until, dated_text: text }
}

// How much a line has in common with a booking that it continues, from most to least.
type Likeness = same | same_setting | same_name

// Leaves out the parts of a request that may differ.
fn Likeness.of(self, request: Request) -> Request {
  bare = Request { ..request, value: [], note: [], mark: '#' }
  match self {
    :same => request
    :same_setting => bare
    :same_name => Request { ..bare, key: Key { section: [], name: request.key.name } }
  }
}

// Maps the position of each line that continues a booking to the position of that booking.
fn pair(earlier: [Booking], later: [BookingLine]) -> Map<Int, Int> {
  var origins = Map<Int, Int>()
  for likeness in Likeness.all {
    continued = Set.of(origins.values())
    var free = Map<Request, List<Int>>()
    for at, booking in reverse earlier {
      if not continued.has(at) {
        free.get_or_insert(likeness.of(booking.request), []).push(at)
      }
    }

    for at, line in later {
      if origins.has(at) { continue }
      edit candidates = free.get(likeness.of(line.request else continue)) else continue
      origins[at] = candidates.pop() else continue
    }
  }

  origins
}

fn Version.obstacle_to(self, booking: Booking) -> Obstacle? {
  settings = @settings.get(booking.request.key) else return :no_line
  [only] = settings else return :repeated
  if @parsed.table_at(only.line_span) != @parsed.table_at(booking.line_span) { return :no_line }
  if only.is_long() { return :long_value }
  entry = @entries.get(booking.request.key) else return none
  if entry.state is not :clear or entry.stack.base is :unknown { :line_reported } else { none }
}
