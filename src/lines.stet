// Finds the settings and the headings in a file. The parts find where a comment starts, read an
// expiry or a booking, and find the end of a value on several lines.
part comments, expiry_comments, booking_lines, long_values

import ./when

// `section` has its brackets, and is empty above the first section.
pub data Key { section: List<u8>, name: List<u8> }

pub fn Key.label(self) -> Text { "{@section.utf8_lossy()} {@name.utf8_lossy()}".trim() }

pub data Span { start: Size, end: Size } where start <= end

pub data Setting {
  key: Key,
  value: List<u8>,
  text: List<u8>,         // the value and its comment
  expiry: Span?,          // where the time is in `text`, if its comment says that it expires
  misplaced: Misplaced?,  // where it says so instead, if that's somewhere that doesn't count
  then: Span?,            // where VALUE is in `text`, if `then VALUE` follows the time
  text_span: Span,
  line_span: Span,  // with its line ending
}

pub type Misplaced =
  | unmarked       // in its value, with no # or ; to make that a comment
  | in_long_value  // on any line of a value that has several
  | above          // on a comment line straight above it

pub fn Setting.is_permanent(self) -> Bool { @expiry is none and @misplaced is none }

// Whether its value is on several lines. `text` and the spans then cover them all.
pub fn Setting.is_long(self) -> Bool { @text.has('\n') }

// Whether its comment has an expiry word. On a permanent setting, that's a denial like
// `# no expiry`.
fn Setting.mentions_expiry(self) -> Bool {
  find_expiry_word(@text.trim_start(), @value.size) is not none
}

pub fn Setting.then_value(self) -> [u8]? { @then.map(span => @text[span.start..span.end]) }

pub data Parsed {
  settings: List<Setting> = [],
  bookings: List<BookingLine> = [],
  // Where each heading like `[[zone]]` starts. In TOML, each is another table of the same name.
  tables: List<Size> = [],
  // The lines that have an expiry comment and no setting for it to apply to.
  strays: List<Text> = [],
  // The lines that aren't settings, headings, comments or blank. Each may be a mistyped setting.
  others: List<List<u8>> = [],
  // The inner lines of values that look like settings. Each may be one that a slip has taken in.
  lookalikes: List<Setting> = [],
}

// Counts the `[[tables]]` that start above a line.
pub fn Parsed.table_at(self, line: Span) -> Size {
  @tables.partition_point(start => start < line.start)
}

// Raise this when a line comes to be read differently, so that remembered files are parsed again.
pub const edition = 4

const byte_order_mark: [u8; 3] = [0xef, 0xbb, 0xbf]
const blanks = ascii_set(" \t")
const comment_marks = ascii_set("#;")
const before_items = ascii_set(" \t[\{,=:")

// `text` is without the line ending, and `next` is where the next line starts.
data Line { text: Span, next: Size }

fn line_at(contents: [u8], start: Size) -> Line {
  newline = start + contents[start..].find_or_end('\n')
  text = contents[start..newline].strip_suffix("\r") else contents[start..newline]
  Line { text: Span { start, end: start + text.size }, next: min(newline + 1, contents.size) }
}

fn Line.of(self, contents: [u8]) -> [u8] { contents[@text.start..@text.end] }

spec fn starts_line(contents: [u8], at: Int) -> Bool {
  at == 0 or contents.get(at - 1) == '\n' or (at == 3 and contents.starts_with(byte_order_mark))
}

// The setting's `line_span` is whole lines, and its `text` is the rest of them from a point on the
// first, less the last line ending. So there's only one line unless the setting is long.
spec fn is_whole_lines(setting: Setting, contents: [u8]) -> Bool {
  (line, text) = (setting.line_span, setting.text_span)
  line.start < text.start
    and text.end <= line.end <= contents.size
    and starts_line(contents, line.start)
    and (line.end == contents.size or contents[line.end - 1] == '\n')
    and contents[text.start..text.end] == setting.text
    and (every at in line.start..text.start { contents[at] != '\n' })
    and (every at in text.end..line.end - 1 { contents[at] == '\r' })
    and every at in text.end..line.end { contents[at] is '\r' | '\n' }
}

pub fn parse(contents: [u8]) -> Parsed {
  // So a splice at a setting's span can't touch another's lines.
  claim every setting in result.settings { is_whole_lines(setting, contents) }
  claim every index in 1..result.settings.size {
    result.settings[index - 1].line_span.end <= result.settings[index].line_span.start
  }

  // A value on several lines is never an override.
  claim every setting in result.settings {
    if setting.text.has('\n') { setting.expiry is none }
  }

  var parsed = Parsed {}, section = List<u8>(), reaches = List<Reach>()
  var start: Size = if contents.starts_with(byte_order_mark) { 3 } else { 0 }
  var last_stray_end: Size? = none
  while start < contents.size {
    invariant start >= contents.size or starts_line(contents, start)
    invariant every setting in parsed.settings {
      is_whole_lines(setting, contents)
        and setting.line_span.end <= start
        and if setting.text.has('\n') { setting.expiry is none }
    }

    found = line_at(contents, start)
    line = found.of(contents)
    var line_span = Span { start, end: found.next }
    trimmed = line.trim()
    if trimmed.first() is some('#' | ';') {
      if starts_with_expiry_word(trimmed[1..]) {
        parsed.strays.push(trimmed.utf8_lossy())
        last_stray_end = line_span.end
      }

      if parse_booking(trimmed, section, line_span) is some(booking) {
        parsed.bookings.push(booking)
      }
    } else if parse_setting(line, section, line_span) is some(first) {
      var setting = first
      rows = rows_of(setting, contents, edit reaches)
      if not rows.is_empty() {
        setting = with_rows(setting, rows, contents)
        parsed.lookalikes.append(lookalikes_among(rows, contents))
        parsed.bookings.append(bookings_among(rows, contents))
      }

      if last_stray_end == start and setting.is_permanent() and not setting.mentions_expiry() {
        setting.misplaced = :above
      }

      line_span = setting.line_span
      parsed.settings.push(setting)
    } else {
      has_bracket = trimmed.starts_with("[")
      comment = if has_bracket { find_heading_comment(trimmed) } else { find_comment(trimmed) }

      // A row of a list that's never closed is no heading.
      if has_bracket and not trimmed[..comment].trim().ends_with(",") {
        section = trimmed[..comment].trim()
        if section.starts_with("[[") { parsed.tables.push(start) }
      } else if not trimmed.is_empty() {
        parsed.others.push(trimmed)
      }

      if find_expiry(trimmed, comment) is not none { parsed.strays.push(trimmed.utf8_lossy()) }
    }

    start = line_span.end
  }

  parsed
}

fn parse_setting(line: [u8], section: [u8], line_span: Span) -> Setting? {
  claim if result is some(setting) {
    setting.line_span == line_span
      and line_span.start < setting.text_span.start
      and setting.text_span.end == line_span.start + line.size
      and setting.text == line[setting.text_span.start - line_span.start..]
  }

  (name, text_start) = try split_setting(line)
  text = line[text_start..]
  reading = read_text(text)
  Setting {
    key: Key { section, name },
    value: text[..reading.comment].trim(),
    text,
    expiry: reading.expiry,
    misplaced: if reading.is_unmarked { :unmarked } else { none },
    then: reading.then,
    text_span: Span { start: line_span.start + text_start, end: line_span.start + line.size },
    line_span,
  }
}

// Returns the name in `name = text`, and where the text starts.
fn split_setting(line: [u8]) -> ([u8], Size)? {
  equals = try line.find('=')
  name = line[..equals].trim()
  if name.is_empty() or name.starts_with("[") or name.find_in(comment_marks) is not none {
    return none
  }

  (name, line.skip(equals + 1, blanks))
}
