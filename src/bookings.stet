// The bookings in one file. Each gets its times when it's first seen, and keeps them through saves.
import ./expiry
import ./lines { BookingLine, Key, Parsed, Request, Span }
import ./memory { Entry, Save, Times }
import ./stack { Override, Placing }

pub data Booking {
  request: Request,
  start: Moment,
  override: Override,  // what it becomes at its start
  line_span: Span,
  obstacle: Obstacle? = none,
}

// What keeps a booking from starting.
pub type Obstacle = no_line | repeated | line_reported

// One whose END isn't after its START is only remembered so that a later save can't move its times.
pub fn Booking.is_valid(self) -> Bool { @start < @override.until }

pub type Fate = starts | missed

// Returns what becomes of the booking if its file is written now, or none if it has to wait.
pub fn Booking.fate(self, now: Moment) -> Fate? {
  if not @is_valid() or now < @start { return none }
  if not @override.is_in_force(now) { return :missed }
  if @obstacle is none { :starts } else { none }
}

pub data Diary {
  bookings: List<Booking> = [],  // in the order of their lines
  unreadable: List<Text> = [],
}

// Something that happened to a booking.
pub data Notice { booking: Booking, kind: NoticeKind }
pub type NoticeKind = made | changed | cancelled | started(Placing) | missed

// A file as one save left it.
pub data Version { parsed: read Parsed, settings: read Save, entries: read Map<Key, Entry> }

pub fn Diary.waiting(self) -> List<Booking> { @bookings.filter(booking => booking.is_valid()) }

pub fn Diary.is_due(self, now: Moment) -> Bool {
  @bookings.any(booking => booking.fate(now) is not none)
}

// Removes and returns the bookings whose lines have to go, in the order in which they stack.
pub fn Diary.take_due(edit self, now: Moment) -> List<Booking> {
  due = @bookings.filter(booking => booking.fate(now) is not none)
  @bookings.retain(booking => booking.fate(now) is none)
  due.sorted_by(booking => booking.start)
}

// Records the booking lines of the file's latest save.
pub fn Diary.see(edit self, after: Version, times: Times) -> List<Notice> {
  origins = pair(@bookings, after.parsed.bookings)
  continued = Set.of(origins.values())
  var notices = List<Notice>(), bookings = List<Booking>(), unreadable = List<Text>()
  for at, booking in @bookings {
    if not continued.has(at) { notices.push(Notice { booking, kind: :cancelled }) }
  }

  for at, line in after.parsed.bookings {
    earlier = if origins.get(at) is some(origin) { @bookings[origin] } else { none }
    var booking = booking_on(line, earlier, times) else {
      unreadable.push(line.text.utf8_lossy())
      continue
    }

    booking.obstacle = after.obstacle_to(booking)
    if earlier?.request != booking.request {
      notices.push(Notice { booking, kind: if earlier is none { :made } else { :changed } })
    }

    bookings.push(booking)
  }

  @bookings = bookings
  @unreadable = unreadable
  notices.filter(notice => notice.booking.is_valid())
}

// Returns none if the line can't be read. `earlier` is the booking that it continues.
fn booking_on(line: BookingLine, earlier: Booking?, times: Times) -> Booking? {
  request = try line.request
  if earlier is some(known) {
    override = override_for(request, known.override.until, times)
    return Booking { ..known, request, override, line_span: line.line_span }
  }

  start = max((try expiry.parse(request.start, times.saved, times.local)).until, times.saved)
  end = try expiry.parse_after(request.end, times.saved, start, times.local)
  Booking {
    request,
    start,
    override: override_for(request, end.until, times),
    line_span: line.line_span,
  }
}

fn override_for(request: Request, until: Moment, times: Times) -> Override {
  dated = expiry.show(until, times.local)
  text = request.override_text(dated)
  Override { value: request.value, text, expiry: dated.bytes, until, dated_text: text }
}

// How much a line has in common with a booking that it continues, from most to least.
type Likeness = same | same_setting | same_name

// Leaves out the parts of a request that may differ.
fn Likeness.of(self, request: Request) -> Request {
  bare = Request { ..request, value: [], note: [], mark: '#' }
  match self {
    :same => request
    :same_setting => bare
    :same_name => Request { ..bare, key: Key { section: [], name: request.key.name } }
  }
}

// Maps the position of each line that continues a booking to the position of that booking.
fn pair(earlier: [Booking], later: [BookingLine]) -> Map<Int, Int> {
  var origins = Map<Int, Int>()
  for likeness in Likeness.all {
    continued = Set.of(origins.values())
    var free = Map<Request, List<Int>>()
    for at, booking in reverse earlier {
      if not continued.has(at) {
        free.get_or_insert(likeness.of(booking.request), []).push(at)
      }
    }

    for at, line in later {
      if origins.has(at) { continue }
      edit candidates = free.get(likeness.of(line.request else continue)) else continue
      origins[at] = candidates.pop() else continue
    }
  }

  origins
}

fn Version.obstacle_to(self, booking: Booking) -> Obstacle? {
  settings = @settings.get(booking.request.key) else return :no_line
  [only] = settings else return :repeated
  if @parsed.table_at(only.line_span) != @parsed.table_at(booking.line_span) { return :no_line }
  entry = @entries.get(booking.request.key) else return none
  if entry.state is not :clear or entry.stack.base is :unknown { :line_reported } else { none }
}
