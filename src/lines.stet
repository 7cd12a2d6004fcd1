// Finds the settings and the headings in a file.
part long_values

import ./expiry

// `section` has its brackets, and is empty above the first section.
pub data Key { section: List<u8>, name: List<u8> }

pub fn Key.label(self) -> Text { "{@section.utf8_lossy()} {@name.utf8_lossy()}".trim() }

pub data Span { start: Size, end: Size } where start <= end

pub data Setting {
  key: Key,
  value: List<u8>,
  text: List<u8>,         // the value and its comment
  expiry: Span?,          // where the time is in `text`, if its comment says that it expires
  misplaced: Misplaced?,  // where it says so instead, if that's somewhere that doesn't count
  then: Span?,            // where VALUE is in `text`, if `then VALUE` follows the time
  text_span: Span,
  line_span: Span,  // with its line ending
}

pub type Misplaced =
  | unmarked       // in its value, with no # or ; to make that a comment
  | in_long_value  // on any line of a value that has several
  | above          // on a comment line straight above it

pub fn Setting.is_permanent(self) -> Bool { @expiry is none and @misplaced is none }

// Whether its value is on several lines. `text` and the spans then cover them all.
pub fn Setting.is_long(self) -> Bool { @text.has('\n') }

// Whether a permanent setting's comment says so, as `# no expiry` does.
fn Setting.denies_expiry(self) -> Bool {
  find_expiry_word(@text.trim_start(), @value.size) is not none
}

pub fn Setting.then_value(self) -> [u8]? { @then.map(span => @text[span.start..span.end]) }

// What a line like `# book 18:00 to 22:00: temp = 24 # board meeting` asks for.
pub data Request {
  key: Key,
  start: Text,  // The times are as they were written, but for case and spacing.
  end: Text,
  value: List<u8>,
  note: List<u8>,
  mark: u8,
}

// A comment line that's meant as a booking. `request` is none if it doesn't have the form of one.
pub data BookingLine { text: List<u8>, request: Request?, line_span: Span }

pub data Parsed {
  settings: List<Setting> = [],
  bookings: List<BookingLine> = [],
  // Where each heading like `[[zone]]` starts. In TOML, each is another table of the same name.
  tables: List<Size> = [],
  // The lines that have an expiry comment and no setting for it to apply to.
  strays: List<Text> = [],
  // The lines that aren't settings, headings, comments or blank. Each may be a mistyped setting.
  others: List<List<u8>> = [],
  // The inner lines of values that look like settings. Each may be one that a slip has taken in.
  lookalikes: List<Setting> = [],
}

// Counts the `[[tables]]` that start above a line.
pub fn Parsed.table_at(self, line: Span) -> Size {
  @tables.partition_point(start => start < line.start)
}

// Raise this when a line comes to be read differently, so that remembered files are parsed again.
pub const edition = 4

const byte_order_mark: [u8; 3] = [0xef, 0xbb, 0xbf]
const blanks = ascii_set(" \t")
const comment_marks = ascii_set("#;")
const letters = ascii_set_where(c => c.is_letter())
const after_expiry_word = ascii_set(" \t:")
const note_marks = ascii_set("#;,()")
const before_items = ascii_set(" \t[\{,=:")
const after_book = ascii_set(" \t:=,")
const after_word = ascii_set_where(c => c.is_space() or c is ',' | '"' | '\'' | '#' | ';')
const full_stops = ascii_set(".!")

// The marks in `Ann's`, `12"` and `\"` open no quotes.
const before_literal_quotes = ascii_set_where(c => c.is_letter() or c.is_digit() or c == '\\')

// `text` is without the line ending, and `next` is where the next line starts.
data Line { text: Span, next: Size }

fn line_at(contents: [u8], start: Size) -> Line {
  newline = start + contents[start..].find_or_end('\n')
  text = contents[start..newline].strip_suffix("\r") else contents[start..newline]
  Line { text: Span { start, end: start + text.size }, next: min(newline + 1, contents.size) }
}

fn Line.of(self, contents: [u8]) -> [u8] { contents[@text.start..@text.end] }

spec fn starts_line(contents: [u8], at: Int) -> Bool {
  at == 0 or contents.get(at - 1) == '\n' or (at == 3 and contents.starts_with(byte_order_mark))
}

// The setting's `line_span` is whole lines, and its `text` is the rest of them from a point on the
// first, less the last line ending. So there's only one line unless the setting is long.
spec fn is_whole_lines(setting: Setting, contents: [u8]) -> Bool {
  (line, text) = (setting.line_span, setting.text_span)
  line.start < text.start
    and text.end <= line.end <= contents.size
    and starts_line(contents, line.start)
    and (line.end == contents.size or contents[line.end - 1] == '\n')
    and contents[text.start..text.end] == setting.text
    and (every at in line.start..text.start { contents[at] != '\n' })
    and (every at in text.end..line.end - 1 { contents[at] == '\r' })
    and every at in text.end..line.end { contents[at] is '\r' | '\n' }
}

pub fn parse(contents: [u8]) -> Parsed {
  // So a splice at a setting's span can't touch another's lines.
  claim every setting in result.settings { is_whole_lines(setting, contents) }
  claim every index in 1..result.settings.size {
    result.settings[index - 1].line_span.end <= result.settings[index].line_span.start
  }

  // A value on several lines is never an override.
  claim every setting in result.settings {
    if setting.text.has('\n') { setting.expiry is none }
  }

  var parsed = Parsed {}, section = List<u8>(), reaches = List<Reach>()
  var start: Size = if contents.starts_with(byte_order_mark) { 3 } else { 0 }
  var last_stray_end: Size? = none
  while start < contents.size {
    invariant start >= contents.size or starts_line(contents, start)
    invariant every setting in parsed.settings {
      is_whole_lines(setting, contents)
        and setting.line_span.end <= start
        and if setting.text.has('\n') { setting.expiry is none }
    }

    found = line_at(contents, start)
    line = found.of(contents)
    var line_span = Span { start, end: found.next }
    trimmed = line.trim()
    if trimmed.first() is some('#' | ';') {
      if starts_with_expiry_word(trimmed[1..]) {
        parsed.strays.push(trimmed.utf8_lossy())
        last_stray_end = line_span.end
      }

      if parse_booking(trimmed, section, line_span) is some(booking) {
        parsed.bookings.push(booking)
      }
    } else if parse_setting(line, section, line_span) is some(first) {
      var setting = first
      rows = rows_of(setting, contents, edit reaches)
      if not rows.is_empty() {
        setting = with_rows(setting, rows, contents)
        parsed.lookalikes.append(lookalikes_among(rows, contents))
        parsed.bookings.append(bookings_among(rows, contents))
      }

      if last_stray_end == start and setting.is_permanent() and not setting.denies_expiry() {
        setting.misplaced = :above
      }

      line_span = setting.line_span
      parsed.settings.push(setting)
    } else {
      has_bracket = trimmed.starts_with("[")
      comment = if has_bracket { find_heading_comment(trimmed) } else { find_comment(trimmed) }

      // A row of a list that's never closed is no heading.
      if has_bracket and not trimmed[..comment].trim().ends_with(",") {
        section = trimmed[..comment].trim()
        if section.starts_with("[[") { parsed.tables.push(start) }
      } else if not trimmed.is_empty() {
        parsed.others.push(trimmed)
      }

      if find_expiry(trimmed, comment) is not none { parsed.strays.push(trimmed.utf8_lossy()) }
    }

    start = line_span.end
  }

  parsed
}

fn parse_setting(line: [u8], section: [u8], line_span: Span) -> Setting? {
  claim if result is some(setting) {
    setting.line_span == line_span
      and line_span.start < setting.text_span.start
      and setting.text_span.end == line_span.start + line.size
      and setting.text == line[setting.text_span.start - line_span.start..]
  }

  equals = try line.find('=')
  name = line[..equals].trim()
  if name.is_empty() or name.starts_with("[") or name.find_in(comment_marks) is not none {
    return none
  }

  text_start = line.skip(equals + 1, blanks)
  text = line[text_start..]
  comment = find_comment(text)
  is_unmarked = find_expiry_word(text, comment) is none and has_unmarked_expiry(text[..comment])
  marked = find_expiry(text, comment)
  then = if marked is some(span) { find_then(text, comment, span.start) } else { none }
  Setting {
    key: Key { section, name },
    value: text[..comment].trim(),
    text,
    expiry: then?.time else marked,
    misplaced: if is_unmarked { :unmarked } else { none },
    then: then?.value,
    text_span: Span { start: line_span.start + text_start, end: line_span.start + line.size },
    line_span,
  }
}

// `comment` is a whole line, from its mark.
fn parse_booking(comment: [u8], section: [u8], line_span: Span) -> BookingLine? {
  body = comment[1..].trim_start()
  word_end = body.find_in(after_book) else body.size
  if not body[..word_end].equals_no_case_ascii("book") { return none }
  if not body.has('=') and not body.has(':') { return none }
  request = parse_request(body[word_end..], section, comment[0])
  BookingLine { text: comment, request, line_span }
}

// Reads `START to END: name = value # note`.
fn parse_request(text: [u8], section: [u8], mark: u8) -> Request? {
  colon = try find_end_of_times(text)
  times = text[..colon].utf8_lossy().lower_ascii().words().list().join(" ")
  (start, some(end)) = times.cut_text(" to ") else return none
  setting = try parse_setting(text[colon + 1..], section, Span { start: 0, end: 0 })
  comment = setting.text[find_comment(setting.text)..]
  note = if comment.is_empty() { comment } else { comment[1..].trim() }
  request = Request { key: setting.key, start, end, value: setting.value, note, mark }
  if setting.is_permanent() and request.reads_back() { request } else { none }
}

// That's the first colon that isn't between two digits.
fn find_end_of_times(text: [u8]) -> Size? {
  for at, byte in text {
    is_in_time = text.get(at - 1) is some('0'..='9') and text.get(at + 1) is some('0'..='9')
    if byte == ':' and not is_in_time { return at }
  }

  none
}

// What follows the setting's `=` once the booking has started.
pub fn Request.override_text(self, dated_end: Str) -> List<u8> {
  comma = if @note.is_empty() { "" } else { ", " }
  concat([@value, " ", [@mark], " expires {dated_end}{comma}", @note]).trim_start()
}

// Whether the override would be read as it's meant. A quote mark in the note can close one in the
// value, for instance, and the line would then be permanent.
fn Request.reads_back(self) -> Bool {
  dated_end = "2027-01-08 22:00"
  text = @override_text(dated_end)
  comment = find_comment(text)
  text[..comment].trim() == @value
    and find_expiry(text, comment) is some(span)
    and text[span.start..span.end] == dated_end.bytes
}

// Returns where the comment starts, or the size if there's none. A mark that's part of a value, as
// in `#ff0000`, `mon;tue` or `["Room # 4"]`, doesn't start one. But one that touches the value does
// if the line's only expiry follows it, as in `24; board meeting, expires 22:00`.
pub fn find_comment(text: [u8]) -> Size {
  is_list = text.first() is some('[' | '{')
  var at = quoted_size(text), last_mark: Size? = none, before_expiry: Size? = none
  while at < text.size {
    if comment_marks.has(text[at]) {
      if is_plainly_comment(text, at) { break }
      last_mark = at
    } else if before_expiry is none and introduces_time(text, at) {
      before_expiry = last_mark
    }

    at += 1 + if is_list and before_items.has(text[at]) { quoted_size(text[at + 1..]) } else { 0 }
  }

  if find_expiry_word(text, at) is none { before_expiry else at } else { at }
}

// A mark inside a heading's brackets is part of its name, so long as they're closed.
fn find_heading_comment(heading: [u8]) -> Size {
  var at: Size = 0, depth = 0
  while at < heading.size {
    match heading[at] {
      '[' => depth += 1
      ']' => depth -= 1
      '#' | ';' if depth <= 0 => return at
      else => {}
    }

    at = skip_byte_or_string(heading, at)
  }

  if depth <= 0 { heading.size } else { find_comment(heading) }
}

// Returns the position after the quoted string that starts at `at`, or else after that byte.
fn skip_byte_or_string(text: [u8], at: Size) -> Size {
  is_literal = text[..at].last() is some(previous) and before_literal_quotes.has(previous)
  at + if is_literal { 1 } else { max(quoted_size(text[at..]), 1) }
}

fn is_plainly_comment(text: [u8], mark: Size) -> Bool {
  rest = text[mark + 1..]
  follows_blank = mark > 0 and blanks.has(text[mark - 1])
  stands_alone = text[mark] == '#' and rest.first() is none | some(' ' | '\t')
  follows_blank or stands_alone or starts_with_expiry_word(rest)
}

// Whether an expiry word starts there, and isn't part of something like `?expires=1`.
fn introduces_time(text: [u8], at: Size) -> Bool {
  if at > 0 and letters.has(text[at - 1]) { return false }
  end = text.skip(at, letters)
  is_expiry_word(text[at..end]) and text.get(end) is some(next) and after_expiry_word.has(next)
}

// Returns the size of the quoted string that `text` starts with, or 0 if it doesn't.
fn quoted_size(text: [u8]) -> Size {
  quote = text.first() else return 0
  if quote is not ('"' | '\'') { return 0 }
  var at = 1
  while at < text.size {
    if text[at] == quote { return at + 1 }
    at += if quote == '"' and text[at] == '\\' { 2 } else { 1 }
  }

  0
}

fn is_expiry_word(word: [u8]) -> Bool {
  ["expires", "expire", "expiry"].any(known => word.equals_no_case_ascii(known))
}

fn starts_with_expiry_word(comment: [u8]) -> Bool {
  start = comment.skip(0, blanks)
  is_expiry_word(comment[start..comment.skip(start, letters)])
}

// Returns the position after the first expiry word at or beyond `from`.
fn find_expiry_word(text: [u8], from: Size) -> Size? {
  var at = from
  while at < text.size {
    end = text.skip(at, letters)
    if is_expiry_word(text[at..end]) { return end }
    at = end + 1
  }

  none
}

// Whether any word of it is an expiry word, in a comment or not.
pub fn has_expiry_word(text: [u8]) -> Bool { find_expiry_word(text, 0) is not none }

// The time runs from the expiry word to a note, or to the end of the line.
fn find_expiry(text: [u8], comment: Size) -> Span? {
  word_end = try find_expiry_word(text, comment)
  start = text.skip(word_end, after_expiry_word)

  // Two expiries are returned as one that can't be read, so that neither is silently ignored.
  if find_expiry_word(text, start) is not none { return Span { start, end: text.size } }
  rest = text[start..]
  written = rest[..find_note(rest)].trim_end()
  if denies_expiry(text[comment..word_end], written) { return none }
  Span { start, end: start + written.size }
}

// Returns where the note after a time starts, or the size if there's none.
fn find_note(text: [u8]) -> Size {
  min(text.find_in(note_marks) else text.size, text.find_bytes(" - ") else text.size)
}

data ThenSpans { time: Span, value: Span }

// Reads the `WHEN then VALUE` at `start`. If that's malformed, `then` is left as part of the time,
// which can't be read.
fn find_then(text: [u8], comment: Size, start: Size) -> ThenSpans? {
  word = start + try find_then_word(text[start..])
  value_start = text.skip(word + "then".size, blanks)
  rest = text[value_start..]
  size = if rest.starts_with("\"") {
    quoted_size(rest)
  } else {
    rest.find_in(after_word) else rest.size
  }

  (value, note) = (rest[..size], rest[size..].trim_start())
  if value.is_empty() or note.first() is not (none | some(',')) { return none }

  // A second expiry mustn't be ignored, and the value has to be permanent on its own line.
  if find_expiry_word(note, 0) is not none or has_unmarked_expiry(value) { return none }

  // The last bracket of `(expires 22:00 then 20)` may not be the value's.
  lead = text[comment..start]
  if value.ends_with(")") and lead.find_last('(') is some(open) and not lead[open..].has(')') {
    return none
  }

  ThenSpans {
    time: Span { start, end: start + text[start..word].trim_end().size },
    value: Span { start: value_start, end: value_start + size },
  }
}

// Finds the word `then` between blanks, before any note.
fn find_then_word(text: [u8]) -> Size? {
  for at in 1..find_note(text) {
    if blanks.has(text[at - 1])
        and text[at..].first_items(4).equals_no_case_ascii("then")
        and text.get(at + 4) is some(' ' | '\t') {
      return at
    }
  }

  none
}

// Whether a comment says "no expiry", "expires never" or the like, and nothing that could be a
// time. `lead` is the comment as far as its expiry word, and `written` is what's in place of the
// time.
fn denies_expiry(lead: [u8], written: [u8]) -> Bool {
  answer = written.trim_chars(full_stops)
  if not answer.is_empty() {
    return ["never", "none"].any(word => answer.equals_no_case_ascii(word))
  }

  [.., previous, _] = lead.words().list() else return false
  word = previous.trim_chars(note_marks).lower_ascii()
  ["no", "not", "never", "without"].any(denial => word == denial.bytes) or word.ends_with("n't")
}

// Whether a value is like `24 // expires 22:00` or `24 (expires in 2h)`, outside quotes.
fn has_unmarked_expiry(value: [u8]) -> Bool {
  var at: Size = 0
  while at < value.size {
    (before, rest) = (value[..at], value[at..])
    if (before.last() is some(' ' | '\t' | '(') or before.ends_with("//"))
        and starts_with_expiry(rest) {
      return true
    }

    at = skip_byte_or_string(value, at)
  }

  false
}

// Whether `text` starts with an expiry word and what looks like a time.
fn starts_with_expiry(text: [u8]) -> Bool {
  word_end = text.skip(0, letters)
  if not is_expiry_word(text[..word_end]) { return false }
  colon = text.skip(word_end, blanks)
  start = if text.get(colon) == ':' { text.skip(colon + 1, blanks) } else { colon }
  word = text[start..text.skip(start, letters)]
  is_time = text.get(skip_day_words(text, start)) is some('0'..='9')
    or ["in", "now"].any(known => word.equals_no_case_ascii(known))
  start > word_end and is_time
}

// Returns the position after words like the "on mon at" of "on mon at 06:00".
fn skip_day_words(text: [u8], from: Size) -> Size {
  var at = from
  loop {
    end = text.skip(at, letters)
    word = text[at..end]
    is_known = ["at", "on", "tomorrow"].any(known => word.equals_no_case_ascii(known))
    if not is_known and expiry.weekday(word) is none { return at }
    at = text.skip(end, blanks)
  }
}
