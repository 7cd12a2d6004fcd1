// Reads a comment line that books an override.
part of lines

// What a line like `# book 18:00 to 22:00: temp = 24 # board meeting` asks for.
pub data Request {
  key: Key,
  start: Text,  // The times are as they were written, but for case and spacing.
  end: Text,
  value: List<u8>,
  note: List<u8>,
  mark: u8,
}

// A comment line that's meant as a booking. `request` is none if it doesn't have the form of one.
pub data BookingLine { text: List<u8>, request: Request?, line_span: Span }

const after_book = ascii_set(" \t:=,")

// `comment` is a whole line, from its mark.
fn parse_booking(comment: [u8], section: [u8], line_span: Span) -> BookingLine? {
  body = comment[1..].trim_start()
  word_end = body.find_in(after_book) else body.size
  if not body[..word_end].equals_no_case_ascii("book") { return none }
  if not body.has('=') and not body.has(':') { return none }
  request = parse_request(body[word_end..], section, comment[0])
  BookingLine { text: comment, request, line_span }
}

// Reads `START to END: name = value # note`.
fn parse_request(text: [u8], section: [u8], mark: u8) -> Request? {
  colon = try find_end_of_times(text)
  times = text[..colon].utf8_lossy().lower_ascii().words().list().join(" ")
  (start, some(end)) = times.cut_text(" to ") else return none
  setting = text[colon + 1..]
  (name, text_start) = try split_setting(setting)
  booked = setting[text_start..]
  reading = read_text(booked)
  if reading.expiry is not none or reading.is_unmarked { return none }

  (value, comment) = (booked[..reading.comment].trim(), booked[reading.comment..])
  note = if comment.is_empty() { comment } else { comment[1..].trim() }
  request = Request { key: Key { section, name }, start, end, value, note, mark }
  if request.reads_back() { request } else { none }
}

// That's the first colon that isn't between two digits.
fn find_end_of_times(text: [u8]) -> Size? {
  for at, byte in text {
    is_in_time = text.get(at - 1) is some('0'..='9') and text.get(at + 1) is some('0'..='9')
    if byte == ':' and not is_in_time { return at }
  }

  none
}

// What follows the setting's `=` once the booking has started.
pub fn Request.override_text(self, dated_end: Str) -> List<u8> {
  comma = if @note.is_empty() { "" } else { ", " }
  concat([@value, " ", [@mark], " expires {dated_end}{comma}", @note]).trim_start()
}

// Whether the override would be read as it's meant. A quote mark in the note can close one in the
// value, for instance, and the line would then be permanent.
fn Request.reads_back(self) -> Bool {
  dated_end = "2027-01-08 22:00"
  text = @override_text(dated_end)
  comment = find_comment(text)
  text[..comment].trim() == @value
    and find_expiry(text, comment) is some(span)
    and text[span.start..span.end] == dated_end.bytes
}
